#!/bin/sh
# Checks the time and memory that large stocks take. Each check runs in a process of its own.
set -e
folder=$(mktemp -d)
trap 'rm -rf "$folder"' EXIT

stet build bench/cases.stet -o "$folder/cases"
for name in varied_plan strict_varied_plan varied_clashes approved_matrix approved_clashes \
    approved_members hazards_first hazards_last many_mild_rules; do
  "$folder/cases" $name
done

stet build bench/comparisons.stet -o "$folder/comparisons"
for name in tag_order stock_size mild_rules variety; do
  for seed in 1 2; do
    echo "$name, seed $seed"
    "$folder/comparisons" $name $seed
  done
done
