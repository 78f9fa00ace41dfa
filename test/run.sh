#!/bin/sh
# Runs the built program, $PROGRAM, on a real disk.
set -eu

export LATHE_JOBS=jobs LATHE_TRANSFER=card
mkdir -p jobs/shaft jobs/bush card
printf 'O0001\nM98 P1000\nM30\n' > jobs/shaft/main.nc
printf 'O1000\nG01 X20.\nM99\n' > jobs/shaft/groove.nc
printf 'O0001\nM98 P2000\nM30\n' > jobs/bush/main.nc
printf 'O2000\nG01 X20.\nM99\n' > jobs/bush/groove.nc

"$PROGRAM" load shaft bush > out
grep -q 'shared with bush' out
printf '%%\nO0002\nM98 P1000\nM30\n%%\n' | cmp - card/O0002
