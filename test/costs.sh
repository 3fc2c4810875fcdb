#!/bin/sh
# Checks the time and memory that large stocks take. Each check runs in a process of its own.
set -e
folder=$(mktemp -d)
trap 'rm -rf "$folder"' EXIT

stet build bench/cases.stet -o "$folder/cases"
cases=$("$folder/cases")
[ -n "$cases" ]
for name in $cases; do
  "$folder/cases" $name
done

stet build bench/comparisons.stet -o "$folder/comparisons"
comparisons=$("$folder/comparisons")
[ -n "$comparisons" ]
for name in $comparisons; do
  for seed in 1 2; do
    echo "$name, seed $seed"
    "$folder/comparisons" $name $seed
  done
done
