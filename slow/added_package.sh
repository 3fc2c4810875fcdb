#!/bin/sh
# Proves strict_importer.stet in a project of its own. A project that adds the package proves only
# some of its claims, and without proofs/found, so a proof that passes here can still fail there.
# It takes minutes, so the gate leaves it out. Run it from the top folder after changing a proof.
set -e
package=$PWD
folder=$(mktemp -d)
trap 'rm -rf "$folder"' EXIT

stet new "$folder/importer" tool empty
cd "$folder/importer"
stet add "$package" local/interactions
sed 's|^import interactions|import local/interactions|' "$package/test/strict_importer.stet" > src/main.stet
stet prove
