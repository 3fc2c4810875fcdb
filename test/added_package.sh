#!/bin/sh
# Proves strict_importer.stet in a project of its own. A project that adds the package proves only
# some of its claims, and without proofs/found, so a proof that passes here can still fail there.
#
# Unless it's given --whole, this leaves out two things, to stay under a minute: the call of
# `clashes`, and the package's own `must` line, which takes `stet add` over a minute to prove again.
set -e
folder=$(mktemp -d)
trap 'rm -rf "$folder"' EXIT

stet new "$folder/importer" tool empty
package=$PWD
edits='s|^import interactions|import local/interactions|'
if [ "$1" != --whole ]; then
  package=$folder/package
  edits="$edits; /rules\.clashes(/d"
  mkdir -p "$package/proofs"
  cp ./*.stet "$package"
  cp proofs/*.stet "$package/proofs"
  sed '/^must only panic explicitly/d' interactions.stet > "$package/interactions.stet"
fi

sed "$edits" test/strict_importer.stet > "$folder/importer/src/main.stet"
cd "$folder/importer"
stet add "$package" local/interactions
stet prove
