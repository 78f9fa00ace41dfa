#!/bin/sh
# Runs the built program, $PROGRAM, against what only a real system has: links, pipes, modes, open
# files, locks, and names that aren't UTF-8.
set -eu
umask 022

# Runs the program, saves what it prints in the files out and err, and checks its exit code.
expect_exit() {
  expected_code=$1
  shift
  code=0
  "$PROGRAM" "$@" > out 2> err < /dev/null || code=$?
  if [ "$code" != "$expected_code" ]; then
    echo "$*: expected exit code $expected_code, but got $code: $(cat err)"
    exit 1
  fi
}

expect_text() {
  grep -qF -- "$2" "$1" || { echo "expected '$2' in $1, but got: $(cat "$1")"; exit 1; }
}

export LATHE_JOBS=jobs LATHE_TRANSFER=card
groove=$(printf '\215\141')  # 溝 in Shift JIS
mkdir -p jobs/田中/shaft jobs/bush card
printf 'O0001\nM98 P1000\nM30\n' > jobs/田中/shaft/main.nc
printf 'O1000 (%s)\nG01 X20.\nM99\n' "$groove" > jobs/田中/shaft/groove.nc
printf 'O0001\nM98 P2000\nM30\n' > jobs/bush/main.nc
printf 'O2000 (%s)\nG01 X20.\nM99\n' "$groove" > "jobs/bush/$groove.nc"
chmod 640 "jobs/bush/$groove.nc"

# None of these is read as a program, and the link keeps its number.
mkfifo jobs/bush/pipe
truncate -s 64M jobs/bush/video.mp4
ln -s nowhere card/O0002

# A hard link mustn't carry an edit to a job that wasn't asked.
mkdir jobs/twin
ln "jobs/bush/$groove.nc" jobs/twin/groove.nc

expect_exit 0 load 田中/shaft bush
expect_text out 'shared with 田中/shaft'
printf '%%\nO0003\nM98 P1000\nM30\n%%\n' | cmp - card/O0003

# A file that's still open for writing holds the unload up, on a disk where Linux can tell.
printf '%%\nO1000 (%s)\nG01 X19.5\nM99\n%%\n' "$groove" > card/O1000
exec 3>> card/O1000
expect_exit 1 unload bush --accept 1000
expect_text err 'O1000 is still being written'
exec 3>&-

# So does one at home, where an editor may be about to save it.
exec 3>> "jobs/bush/$groove.nc"
expect_exit 3 unload bush --accept 1000
exec 3>&-
expect_text "jobs/bush/$groove.nc" 'X20.'

expect_exit 1 unload bush
expect_text err 'no answer'

# None of those made a copy. A link has taken the first name, and the copy is no more public
# than its original.
cp "jobs/bush/$groove.nc" earlier
ln -s nowhere "jobs/bush/$groove.nc.1.bak"
expect_exit 0 unload bush --accept 1000
cmp earlier "jobs/bush/$groove.nc.2.bak"
[ ! -e "jobs/bush/$groove.nc.3.bak" ]
[ "$(stat -c %a "jobs/bush/$groove.nc.2.bak")" = 640 ]
printf 'O2000 (%s)\nG01 X19.5\nM99\n' "$groove" | cmp - "jobs/bush/$groove.nc"
[ "$(stat -c %a "jobs/bush/$groove.nc")" = 640 ]
expect_text jobs/twin/groove.nc 'X20.'

# A job that takes no edits home can be unloaded after its folder has gone.
rm -r jobs/田中
expect_exit 0 unload 田中/shaft --decline 1000
expect_text card/.slots/set-aside/O1000.1 'X19.5'
[ "$(ls card)" = O0002 ]

# Eight runs at once take turns, so each job gets a number of its own.
for job in 1 2 3 4 5 6 7 8; do
  mkdir "jobs/$job"
  printf 'O0001\nG01 X%s.\nM30\n' "$job" > "jobs/$job/main.nc"
  "$PROGRAM" load "$job" > /dev/null &
done
wait
[ "$(cat card/O000[13-9] | grep G01 | sort -u | wc -l)" = 8 ]

# Two names in Shift JIS are two files, even if they're printed alike.
mkdir jobs/names
printf 'O0100\nM30\n' > "jobs/names/$(printf '\215\141')"
printf 'O0200\nM30\n' > "jobs/names/$(printf '\216\141')"
expect_exit 0 load names
expect_text out 'Send to the lathe: O0100 O0200'

# A link or a pipe in a program's place is left, wherever it leads, and nothing is set aside.
rm card/O0100 card/O0200
ln -s ../earlier card/O0100
mkfifo card/O0200
expect_exit 0 unload names --decline 100 --decline 200
for number in O0100 O0200; do
  echo "$number isn't an ordinary file, so it's left in the transfer folder."
done > expected
echo 'names is unloaded.' >> expected
cmp expected out
[ -L card/O0100 ]
[ -p card/O0200 ]
[ "$(ls card/.slots/set-aside)" = O1000.1 ]

# A receive waits for a named file, or one that it would replace, that's still open for writing.
mkdir usb
ln -s card mounted
printf '%%\nO0500(%s)\nX1\nM99\n%%\n' "$groove" > usb/O0500.NC
expect_exit 0 receive usb/O0500.NC
chmod 640 card/O0500
sed 's/X1/X2/' usb/O0500.NC | tee sent > "card/$groove.NC"
for open_file in "card/$groove.NC" card/O0500; do
  exec 3>> "$open_file"
  expect_exit 1 receive "card/$groove.NC"
  expect_text err 'is still being written'
  exec 3>&-
  cmp usb/O0500.NC card/O0500
done

# A hard link elsewhere is another file, so the one on the card is somebody else's, and stays.
ln "card/$groove.NC" "usb/$groove.NC"
expect_exit 0 receive "usb/$groove.NC"
expect_text out 'O0500 is updated.'
cmp sent card/O0500
cmp sent "card/$groove.NC"

# The card may be reached by another path, and a file that's updated keeps its permissions.
sed 's/X1/X3/' usb/O0500.NC | tee sent > "card/$groove.NC"
expect_exit 0 receive "$PWD/mounted/$groove.NC"
cmp sent card/O0500
cmp sent "card/.slots/received/$groove.NC.1"
[ ! -e "card/$groove.NC" ]
[ "$(stat -c %a card/O0500)" = 640 ]

# A refresh waits for a file that's open for writing, keeps its permissions, and doesn't write
# through a hard link into the job's folder.
mkdir jobs/nut
printf 'O0700 (%s)\nF0.2\nM30\n' "$groove" > "jobs/nut/$groove.nc"
expect_exit 0 load nut
chmod 640 card/O0700
ln card/O0700 jobs/nut/sent.bak
sed -i 's/F0.2/F0.1/' "jobs/nut/$groove.nc"
exec 3>> card/O0700
expect_exit 1 refresh nut
expect_text err 'O0700 is still being written'
exec 3>&-
expect_exit 0 refresh nut
printf '%%\nO0700 (%s)\nF0.1\nM30\n%%\n' "$groove" | cmp - card/O0700
[ "$(stat -c %a card/O0700)" = 640 ]
expect_text jobs/nut/sent.bak 'F0.2'

# Neither a refresh nor a load takes a job's file that's only half saved.
mkdir jobs/pin
exec 3> "jobs/nut/$groove.nc" 4> jobs/pin/pin.nc
printf '%%\nO0700\nM30\nN10 G01 X3' >&3
printf '%%\nO0800\nG01 X3' >&4
cp -R card card.before
expect_exit 1 load pin
expect_text err 'pin/pin.nc is still being written'
expect_exit 1 refresh nut
expect_text err '.nc is still being written'
diff -r --no-dereference -x O0200 card.before card  # That one is a pipe.
printf '0.\nM99\n%%\n' >&3
printf '0.\nM30\n%%\n' >&4
exec 3>&- 4>&-

# Notes and an editor's own files may be open.
exec 3> jobs/pin/notes.txt 4> jobs/nut/.swap
printf 'Soft jaws for\nO0800\n' >&3
printf 'O0700\nG01 X3' >&4
expect_exit 0 load pin
expect_exit 0 refresh nut
exec 3>&- 4>&-
expect_text card/O0700 'G01 X30.'
expect_text card/O0800 'G01 X30.'

# A transfer folder that's missing may be a card that isn't mounted, so it isn't made.
expect_exit 3 --transfer unmounted load bush
[ ! -e unmounted ]
