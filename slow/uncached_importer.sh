#!/bin/sh
# Runs test/importer.sh with nothing cached, as a new user would. Run it from the package's top.
#
# `stet add` proves the package without proofs/found, so a proof that's near its limit can pass the
# gate and still fail there.
set -eu
cache=$(mktemp -d)
trap 'rm -rf "$cache"' EXIT
STET_CACHE=$cache test/importer.sh
