#!/bin/sh
# Runs the README's example, and compares what it prints with what the README says. It imports the
# package from inside the project, which saves the two minutes of `stet add`. slow/importer.sh runs
# the same example in a new program.
set -e
mkdir -p tmp/readme
block() { sed -n "/^\`\`\`$1\$/,/^\`\`\`\$/{/^\`\`\`/!p}" README.md; }
block stet | sed 's|^import sea/seachart |import seachart |' > tmp/readme/example.stet
block text > tmp/readme/expected.out
test -s tmp/readme/expected.out
stet build tmp/readme/example.stet --dev -o tmp/readme/example
cd tmp/readme
./example > actual.out
diff expected.out actual.out
