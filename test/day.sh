#!/bin/sh
# Runs a builder's whole day, on the range of 200 frames too. The digests are of the answers that the
# package gave when it planned every edit afresh.
set -eu
mkdir -p tmp
stet build bench/day.stet -o tmp/day
tmp/day 1 > tmp/day.out
diff - tmp/day.out <<END
single: 18062044 changes, 0 wide drags, 747 drags and 140 edits refused, sum 7717910829179841149, digest 3283348433620278896
range: 20548201 changes, 131 wide drags, 9 drags and 1 edits refused, sum 8038620454220583666, digest 8799566222082584450
END
