#!/bin/sh
# Releases README.md's first example as a user's own program, and runs it.
#
# A `proved require` on a `pub` function would have every user's release prove this package again,
# which takes minutes. So such functions are `internal`, and this checks that nothing is proved.
set -eu
package=$PWD
project=$(mktemp -d)
trap 'rm -rf "$project"' EXIT
cd "$project"

mkdir src
cp "$package/package.stet" .
awk '/^```$/ { exit } inside { print } /^```stet$/ { inside = 1 }' "$package/README.md" >src/main.stet
stet add "$package" laser/triglink
stet release >report 2>&1 || { cat report; exit 1; }
if grep '^Proved' report; then exit 1; fi

out/main >printed
diff - printed <<END
calibrated(Branch { path: 6, pad: 225 })
calibrated(Branch { path: 214, pad: 17 })
true true
lens clean
END
