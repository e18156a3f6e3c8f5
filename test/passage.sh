#!/bin/sh
# Runs the long passage on all cores. Every result, in order, has to be the same as before the
# package was tuned. The file's size and CRC change only with the format.
set -e
mkdir -p tmp
stet build bench/passage.stet -o tmp/passage
tmp/passage > tmp/passage.out
diff - tmp/passage.out <<END
332,012,367 bytes, CRC baef17df
2,000,000 features
harbour: 177724 views of 286 features, digest -6827583719331779872
open_sea: 20077 views of 40 features, digest -696835910792405500
coast: 2199 views of 29300 features, digest -2915610157835045515
END
