#!/bin/sh
# Fills every free number on the lathe, and refreshes every program.
set -eu

export LATHE_JOBS=jobs LATHE_TRANSFER=card
mkdir -p jobs/big card

# A main and 8,998 helpers. The first 1,000 have reserved numbers at home, so they're renumbered.
awk 'BEGIN {
  print "O9999\nF0.2"
  for (i = 9998; i > 1000; i--) printf "M98 P%d\n", i
  print "M30"
  for (i = 9998; i > 1000; i--) printf "O%d\nF0.2\nM99\n", i
}' > jobs/big/all.nc
"$PROGRAM" load big > out
cat card/O* | sed 's/F0.2/F0.1/' > expected

sed -i 's/F0.2/F0.1/' jobs/big/all.nc
"$PROGRAM" refresh big > out
[ "$(grep -c 'is refreshed' out)" = 8999 ]
cat card/O* | cmp - expected
[ "$("$PROGRAM" refresh big)" = 'big is up to date.' ]
