#!/bin/sh
# Proves strict_importer.stet in a project of its own. A project that adds the package proves only
# some of its claims, and without proofs/found, so a proof that passes here can still fail there.
# To stay under a minute, this leaves out the call of `clashes`, unless it's given --whole.
set -e
package=$PWD
folder=$(mktemp -d)
trap 'rm -rf "$folder"' EXIT

edits='s|^import interactions|import local/interactions|'
[ "$1" = --whole ] || edits="$edits; /rules\.clashes(/d"

stet new "$folder/importer" tool empty
cd "$folder/importer"
stet add "$package" local/interactions
sed "$edits" "$package/test/strict_importer.stet" > src/main.stet
stet prove
