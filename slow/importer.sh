#!/bin/sh
# Adds the package to a new program, and runs the README's example there. Its proof mustn't have to
# prove the package's claims too. It would, for a minute, if a `pub fn` had a `proved require`.
# Run it from the project's top. With an empty cache, `stet add` alone takes about two minutes.
set -e
package=$(pwd)
program=$(mktemp -d)
trap 'rm -rf "$program"' EXIT
cd "$program"
stet new . tool empty > /dev/null
stet add "$package" sea/seachart
rm -f src/*.tests
sed -n '/^```stet$/,/^```$/{/^```/!p}' "$package/README.md" > src/main.stet
sed -i 's/^  may run nothing$/&\n  may edit bay.chart/' package.stet
stet prove -v > proved.out 2>&1 || { cat proved.out; exit 1; }
if grep 'seachart/.*: proved' proved.out; then exit 1; fi
stet run src/main.stet > run.out
sed -n '/^```text$/,/^```$/{/^```/!p}' "$package/README.md" | diff - run.out
