#!/bin/sh
# Proves every call in a project that has added the package. With an empty cache that takes about
# two minutes, so the gate only runs part of it. Run it from the top folder after changing a proof.
exec test/added_package.sh --whole
