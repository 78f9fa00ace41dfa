#!/bin/sh
# Fills every free number on the lathe, receives an edit to every program, and unloads it all.
set -eu

export LATHE_JOBS=jobs LATHE_TRANSFER=card
mkdir -p jobs/first jobs/second jobs/extra card

# A main and 8,997 helpers, of which every second one calls the next.
write_job() {
  awk -v main="$1" -v shift="$2" 'BEGIN {
    printf "O%04d\n", main
    for (i = 1; i <= 8997; i += 2) printf "M98 P%04d\n", i + shift
    print "M30"
    for (i = 1; i <= 8997; i++) {
      printf "O%04d\nG01 X%d.\n", i + shift, i
      if (i % 2 == 1 && i < 8997) printf "M98 P%04d\n", i + 1 + shift
      print "M99"
    }
  }'
}
write_job 1 1 > jobs/first/all.nc
write_job 1 500 > jobs/second/all.nc
printf 'O0001\nM30\n' > jobs/extra/main.nc
cp jobs/first/all.nc first.before
cp jobs/second/all.nc second.before
sed 's/^G01 X/G01Z/' jobs/second/all.nc > second.after

"$PROGRAM" load first second > out
[ "$(ls card | wc -l)" = 8999 ]
if "$PROGRAM" load extra 2> err; then exit 1; fi
grep -q 'too few free numbers' err

{ echo %; cat card/O* | sed '/^%/d; s/ //g; s/^G01X/G01Z/'; echo %; } > card/ALL-PROG.TXT
"$PROGRAM" receive card/ALL-PROG.TXT > out
[ "$(grep -c 'is updated' out)" = 8997 ]
grep -qx 'Unchanged: O0001 O8999' out
"$PROGRAM" unload second $(seq -f '--accept=%g' 2 8998) > out
cmp jobs/second/all.nc second.after
cmp jobs/second/all.nc.1.bak second.before
"$PROGRAM" unload first $(seq -f '--decline=%g' 2 8998) > out
cmp jobs/first/all.nc first.before
[ -z "$(ls card)" ]
[ "$(ls card/.slots/set-aside | wc -l)" = 8997 ]
