#!/bin/sh
# Runs a builder's whole day, on the range of 200 frames too. The digests are those that the package
# gave when it planned every edit afresh.
set -eu
mkdir -p tmp
stet build bench/day.stet -o tmp/day
tmp/day 1 > tmp/day.out
diff - tmp/day.out <<END
single: 18062044 changes, 0 wide drags, 747 drags and 140 edits refused, sum 7677076502.023306, digest 4085148144424869638
range: 20548201 changes, 131 wide drags, 9 drags and 1 edits refused, sum 9597223428.625257, digest 9228723906936225798
END
