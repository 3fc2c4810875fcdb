#!/bin/sh
# Proves every call in a project that has added the package. With an empty cache that takes over a
# minute, so the gate only runs most of it. Run it from the top folder after changing a proof.
exec test/added_package.sh --whole
