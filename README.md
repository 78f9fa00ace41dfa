# slots
A lathe knows its programs only by number, but old job folders often use the same numbers for
different things. `slots` lets several such jobs be on the lathe at once. It runs on Linux, and reads
Fanuc-style programs.

When you **load** a job, `slots` copies its programs, and the helper programs that they call, to the
lathe's transfer folder. It gives a free number to any that clash, changes the calls to match, shares
identical helpers between jobs, and prints a sheet of the numbers for the operator. When you
**unload** the job, it brings the operator's edits home under the job's own numbers, and removes the
programs that nothing else in the transfer folder calls.

## Try it
Build it with `stet build`, and put tmp/main on your PATH as `slots`.

`LATHE_JOBS` names the folder that holds the job folders, and `LATHE_TRANSFER` names the one that the
lathe reads and writes, such as its memory card. The options `--jobs` and `--transfer` do the same.

Run this in an empty folder. It makes two jobs that both have an O0001, and loads them.
```sh
export LATHE_JOBS=jobs LATHE_TRANSFER=card
mkdir -p jobs/shaft jobs/bush card
printf 'O0001 (SHAFT)\nM98 P1000\nM30\nO1000 (GROOVE)\nG01 X20.\nM99\n' > jobs/shaft/shaft.nc
printf 'O0001 (BUSH)\nM98 P2000\nM30\nO2000 (GROOVE)\nG01 X20.\nM99\n' > jobs/bush/bush.nc
slots load shaft bush
```
```text
shaft
          LATHE  HOME   FILE      TITLE   NOTES
  run     O0001  O0001  shaft.nc  SHAFT
  helper  O1000  O1000  shaft.nc  GROOVE  shared with bush

bush
          LATHE  HOME   FILE     TITLE   NOTES
  run     O0002  O0001  bush.nc  BUSH
  helper  O1000  O2000  bush.nc  GROOVE  shared with shaft

Send to the lathe: O0001 O0002 O1000
```
The operator runs the bush as O0002, and both jobs use one groove, O1000. Now the operator changes
the groove, and sends it back to the same file. The bush should keep that edit, so accept it.
```sh
sed -i 's/X20\./X19.5/' card/O1000
slots unload bush --accept 1000
```
```text
O1000 came home as O2000, in bush/bush.nc.
The earlier bush/bush.nc is kept as bush/bush.nc.1.bak.
O1000 stays on the lathe with its edit, since others need it.
bush is unloaded.
Delete from the lathe: O0002
```
The shaft should keep its own groove, so decline the edit there.
```sh
slots unload shaft --decline 1000
```
```text
The edit to O1000 is set aside in card/.slots/set-aside/O1000.1.
shaft is unloaded.
Delete from the lathe: O0001 O1000
```
Without `--accept` or `--decline`, `slots` would have shown you the edit and asked.

## The commands
**`slots load JOB...`** loads all of the jobs that you name, or none of them. It starts from the
programs that nothing calls, or from each one that you give with `--main NUMBER`.

**`slots sheet`** prints the sheet again, and shows which programs have been edited.

**`slots unload JOB`** brings the job's edits home, so send them back to the transfer folder first. It
asks about an edit to a shared helper or a refreshed program, and about one with a different title,
which is the comment on the O line. `--accept NUMBER` and `--decline NUMBER` answer beforehand, by the
lathe's numbers. A control's own changes to spacing, line endings or a program number's leading zeros
are called *respelling*, and don't count as an edit.

**`slots receive FILE...`** is for a control that sends its whole memory in one file, or names files in
its own way. It puts each program into its own file in the transfer folder, where an unload will find
it, and needs no jobs folder. `--decline NUMBER` passes a program over. An update with a different
title, or an edit to a refreshed program, needs `--accept NUMBER`, and the unload will still ask.

**`slots refresh JOB`** is for a correction that the office makes while a job is loaded. It writes the
changed programs under the numbers that they already have, and says which to send. The lathe may still
send back the old version, so any later edit to those programs needs a yes. If a changed program is
used by another job too, or calls a helper that isn't loaded, unload the job and load it again instead.

**`slots reserve [RANGE...]`** shows or replaces the numbers of the programs that stay in the lathe's
memory, as in `slots reserve 1-20 9000-9999`. Those numbers are never given out, and a job may call
them. At first they're 9000-9999, and `--nothing` clears them.

NOTES.md has the finer rules, including the reasons that a command may be refused.

## What it keeps
Before an unload replaces a job's file, it keeps the whole earlier file beside it, as `shaft.nc.1.bak`,
with the lowest number that's free. It never replaces or removes these copies.

The record of what's loaded is in `.slots/` in the transfer folder, so don't delete that. If an edit in
a number's own file goes home to nobody, or a receive replaces it, it's kept in `.slots/set-aside/`.

## If a command fails
The exit code is 1 if `slots` refused and changed nothing, 2 for a wrong command line, 3 if a file
couldn't be read or written, and 4 if the work was done but couldn't be reported.

After a failure or a power cut, `slots sheet` shows whether the job is loaded, and you can run the
command again. Give a receive just the files that it hasn't moved. If a refresh now says that the job
is up to date, it had finished, so send all of that job's programs.

## What's proved and what's only tested
A proof covers every possible input, and a test covers only the cases that were tried. `slots` hasn't
met a real lathe yet.

Each command reads the folders, makes a plan, and carries it out. The proofs are mostly about the
plans, and **they take the reading on trust.** Finding the programs, calls, titles, ends and edits in a
file is only tested. So are reading the command line and the operator's replies, changing the transfer
folder's files, and what's printed.

### Proved
- **Renumbering** changes only the digits that were found as a program's number or its calls, and they
  then spell the new number. The number that's found in a line's call is always a P's, and never an X,
  a Z or a feed.
- **Two lines count as the same** only if they differ just in spaces and tabs outside comments, or in
  leading zeros after a P or the opening O. So no digit of an X, a Z or a feed is overlooked.
- **A load** gives each of a job's programs a different number. It only fills numbers that aren't
  reserved or loaded, and that no file in the transfer folder has or calls. Any other number that the
  job gets is marked as shared.
- **An edit to a loaded program goes home without a yes** only if the program is this job's, is leaving
  the lathe, has the same title, and isn't marked as shared or refreshed. A declined edit never goes
  home.
- **An unload** plans to take home every edit to the job's programs that wasn't declined. What it puts
  in a job's file is the lathe's program, apart from program numbers and respelling, and the rest of
  that file is kept. It doesn't change a file until a copy is safely on the disk.
- **An unload never removes** another job's program, a file that wasn't loaded, or a program that's
  called from a file that it plans to keep. If such a file has a computed call, such as `M98 P#1`, it
  removes no helper. It plans to remove every loaded program that nobody else can reach. An edit in a
  file that it removes is first set aside, unless it's planned to go home.
- **A refresh** writes the folder's programs with the sheet's numbers, and leaves out no loaded one
  that has changed beyond respelling. It replaces no different edit, and no program that another loaded
  job has or calls by number. It sends no program in which an M30, M02 or M99 was found before and none
  is found now. Each program that it writes is marked as refreshed.
- **A receive** passes over just the reserved and declined numbers. Every other program that reaches
  its plan is written unaltered, unless the transfer folder has it already. It only replaces a loaded
  number's file or one that a receive wrote, and sets any edit there aside first. It needs a yes to give
  a loaded program a different title, or to let in an edit to a refreshed one.
- **A refusal** comes before an unload saves anything at home, and before a refresh or a receive writes
  any program.

### Checked on every run, but not proved
Before a load, a refresh or an unload writes any program, it reads back the files that it has planned.
It stops unless each program is there with the right numbers, and each call reaches the program that it
should. An unload also checks that the job's other programs are unchanged, and that each `.bak` copy
has the right bytes. The checks of programs use the same reader as the rest of `slots`, so they can't
see a mistake in that reader.

### Only tested
Nothing else is promised by a proof. These are the main things that only the tests cover.
- Tests check which programs a job needs, that identical helpers do get shared, and which new helpers
  go home with an edit, under which numbers.
- They check that just the right digits are marked for renumbering in a whole program, that two
  programs are compared line for line, and that an edit's unchanged lines keep their bytes at home.
- They check that a command notices a file that's still being written, an edit that was made at home
  too, or a clash with somebody else's file, and that a fair command isn't refused.
- They check that all of a received file's programs reach the plan, and that a refresh records its new
  text and leaves unchanged programs alone.
- They check what's on the disk after kills, power cuts, disk failures and runs at the same time.

The tests include generated files, generated sessions that are compared with a model of the shop, and a
lathe with every number filled. `stet prove --thorough` runs the proofs, and
`stet test --thorough --scripts` runs the tests. Each command's tests are in src/end_to_end/.

## Known limits
**Half a program can pass for a whole one.**
- A load sends half a program if the job's file was cut short, or has a `%` line within a program.
- A slip such as `O01` for `G01` splits a program in two, and a load doesn't refuse that. A refresh
  notices a split or cut program only if it had an M30, M02 or M99, and now has none.
- An edit that has lost its end goes home unasked. The whole program is then in the `.bak` copy.
- A job's file that's still being saved isn't noticed on a network share, or if it's another user's and
  you aren't root. Nor is it if the editor closes it between parts of the save, or hasn't yet written
  its first O line. Let the save finish first.

**An unload can miss an edit.** Let the control finish sending, and receive what it sent, before you
unload.
- If the edit is in a second file, such as O0002.NC or ALL-PROG.TXT, the unload's refusal doesn't tell
  you to receive it. `--decline` then says that the edit is set aside, but it's only in that file.
- An unload doesn't wait for a memory that's still arriving, and the edits in it then don't go home.
- An unload drops a remark on a `%` line.

**Numbers are reused, so one program can be taken for another.**
- A wrong program that's sent back goes home unasked if it has the same title, or if neither has one.
- A memory that's sent before the operator deletes an unloaded job brings that job's programs back as
  the operator's own, and they keep their helpers loaded.
- A refresh doesn't know which jobs folder a job came from. With another `--jobs`, it sends a different
  job of the same name and numbers.

**Some callers aren't protected.**
- `slots` knows the lathe only by its transfer folder. It can't protect an edit that hasn't been sent
  back, or a helper whose only caller is in the lathe's memory.
- A program that a receive passes over protects neither its helpers nor, if it's declined, its number.
- A refresh doesn't warn that the operator's own program calls a helper that it changes, or that a
  computed call, such as `M98 P#1`, may reach it.

**Some text is misread.**
- `M30O0002` isn't seen as a new program, nor `G72.1 P1000` as a call, so neither is renumbered.
- A UTF-16 file isn't read, and nor is a link. If that's a job's main, the sheet may show a helper as
  the program to run.
- A plain note on the card can count as a call, and keep programs loaded.
- A refresh says nothing of a second copy of a program that it skips because text is above it.
- Padding between programs is refused if it's just before an O number, on the same line. That's NUL,
  DC2, DC4 or Ctrl-Z. If your control pads in that way, its memory can't be received as it is.

**A few losses depend on timing or the disk.**
- An editor loses its save if that comes in the instant before an unload replaces the file.
- On FAT, a power cut during a save can lose that file. Its `.bak` copy has the earlier text, but a file
  that had its edit already is saved again without a copy.
- On a disk that can't swap two files, such as exFAT, a receive or a refresh loses an edit that the lathe
  writes to a number's own file in the instant before that's replaced.

**These are smaller.**
- An edit of over 500 lines may take some unchanged lines home as the lathe spells them.
- Matching helpers is slow if look-alikes are nested hundreds deep, which no lathe can run.
- Versions of `slots` that don't mark refreshed programs can't read this version's record.
