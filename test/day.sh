#!/bin/sh
# Runs a builder's whole day, on the range of 200 frames too. The digests are of its answers, so they
# only change when a rule does.
set -eu
mkdir -p tmp
stet build bench/day.stet -o tmp/day
tmp/day 1 > tmp/day.out
diff - tmp/day.out <<END
single: 18003467 changes, 0 wide drags, 715 drags and 69 edits refused, sum 17676208893951684331, digest 12568793608921878852
range: 20548201 changes, 131 wide drags, 9 drags and 1 edits refused, sum 8038620454220583666, digest 8799566222082584450
END
