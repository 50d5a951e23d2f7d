#!/bin/sh
# Releases each of README.md's examples as a user's own program, and runs it.
#
# A `proved require` on a `pub` function would have every user's release prove this package again,
# which takes minutes. So such functions are `internal`, and this checks that nothing is proved.
set -eu
package=$PWD
project=$(mktemp -d)
trap 'rm -rf "$project"' EXIT
cd "$project"

write_example() {
  awk -v wanted="$1" '/^```$/ { inside = 0 } inside { print } /^```stet$/ { inside = ++seen == wanted }' \
    "$package/README.md" >src/main.stet
}

# Standard input has what the example should print.
check_example() {
  write_example "$1"
  stet release </dev/null >report 2>&1 || { cat report; exit 1; }
  if grep '^Proved' report; then exit 1; fi
  out/main </dev/null >printed
  diff - printed
}

mkdir src
cp "$package/package.stet" .
write_example 1
stet add "$package" laser/triglink

check_example 1 <<END
calibrated(Branch { path: 6, pad: 225 })
calibrated(Branch { path: 214, pad: 17 })
true true
lens clean
END

check_example 2 <<END
true calibrated(Branch { path: 120, pad: 111 }): fired 1 of 1, lost 0
false no_answer: fired 1 of 1, lost 0
true calibrated(Branch { path: 100, pad: 131 }): fired 2 of 3, lost 1
END

check_example 3 <<END
143 padded by 81
292 fired 7
END

check_example 4 <<END
1
1 next job
END

check_example 5 <<END
cant_tell
whole
pulse_lost
cant_tell
END

# The check that README.md shows is the one that demo/pulse_check.tests tries.
sed 's|^import laser/|import |' src/main.stet | diff - "$package/demo/pulse_check.stet"
