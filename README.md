# slots
Loads job folders into a lathe that knows programs only by number. It follows each job's calls,
shares identical helpers, gives free numbers to programs that clash, and prints a sheet for the
operator. Unloading a job brings the operator's edits home under the job's own numbers, and removes
the helpers that nobody still needs. It's for Linux, and for Fanuc-style programs.

Build it with `stet build`, and put tmp/main on your PATH as `slots`.

## Try it
`LATHE_JOBS` is the folder that holds the job folders, and `LATHE_TRANSFER` is the one that the lathe
reads and writes. `--jobs` and `--transfer` do the same. In an empty folder:

```sh
export LATHE_JOBS=jobs LATHE_TRANSFER=card
mkdir -p jobs/shaft jobs/bush card
printf 'O0001 (SHAFT)\nM98 P1000\nM30\nO1000 (GROOVE)\nG01 X20.\nM99\n' > jobs/shaft/shaft.nc
printf 'O0001 (BUSH)\nM98 P2000\nM30\nO2000 (GROOVE)\nG01 X20.\nM99\n' > jobs/bush/bush.nc
slots load shaft bush
```
```text
shaft
          LATHE  HOME   FILE      TITLE   NOTES
  run     O0001  O0001  shaft.nc  SHAFT
  helper  O1000  O1000  shaft.nc  GROOVE  shared with bush

bush
          LATHE  HOME   FILE     TITLE   NOTES
  run     O0002  O0001  bush.nc  BUSH
  helper  O1000  O2000  bush.nc  GROOVE  shared with shaft

Send to the lathe: O0001 O0002 O1000
```
The operator changes the groove, and sends it back to the same file:
```sh
sed -i 's/X20\./X19.5/' card/O1000
slots unload bush                  # Shows the edit, and asks. After y, it's the bush's O2000.
slots unload shaft --decline 1000  # The shaft keeps its groove, and the edit is set aside.
```

| Command | What it does |
|-|-|
| `load JOB...` | Loads all of the jobs, or none. It starts from the programs that nothing calls, or from each `--main NUMBER`. |
| `refresh JOB` | Writes each of a loaded job's programs that has changed in its folder, under the sheet's number, and says what to send. |
| `unload JOB` | Brings the job's edits home, and asks about each one that's to a shared helper or has a different title. `--accept NUMBER` and `--decline NUMBER` answer beforehand, by the lathe's numbers. |
| `receive FILE...` | Puts each program in these files from the control into its own file in the transfer folder. `--decline NUMBER` passes one over, and `--accept NUMBER` lets in an update with a different title. It needs no jobs folder. |
| `sheet` | Prints the sheet again, with what's been edited. |
| `reserve [RANGE...]` | Shows or replaces the numbers of programs that stay in the lathe's memory, as in `slots reserve 1-20 9000-9999`. They're never given out, and a job may call them. At first they're 9000-9999, and `--nothing` clears them. |

Send edits back to the transfer folder before you unload. If the control sends its whole memory, or
names the file its own way, receive that first:
```sh
slots load shaft > /dev/null
printf '%%\nO0001(SHAFT)\nM98P1000\nM30\nO1000(GROOVE)\nG01X19.4\nM99\n%%\n' > card/ALL-PROG.TXT
slots receive card/ALL-PROG.TXT
```
```text
O1000 is updated.
Unchanged: O0001
ALL-PROG.TXT is moved to card/.slots/received/ALL-PROG.TXT.1.
```
Respelling isn't an edit. That's a difference only in line endings, empty lines, spaces and tabs
outside comments, or leading zeros of program numbers and called numbers. When an edit goes home, its
unchanged lines keep their bytes there.

After a correction in the office, refresh the job, and its numbers stay as they are:
```sh
sed -i 's/M30/G04 P500\nM30/' jobs/shaft/shaft.nc
slots refresh shaft
```
```text
O0001 is refreshed from shaft/shaft.nc.
Send to the lathe: O0001
```
Send those before the lathe next sends its memory, or its old versions will count as edits. A refresh
is refused if a changed program has a different edit from the lathe, is used by another job too, or
calls a helper that isn't loaded. For the last two, unload the job and load it again.

The record of what's loaded is in `.slots/` in the transfer folder, so keep that. Edits that went home
to nobody, and those that a receive replaced, are in `.slots/set-aside/`. A receive or a refresh
that's cut short may leave a version of a program in `.slots/swapped/`.

Before an unload replaces a file at home, it keeps the whole earlier file beside it, as
`shaft.nc.1.bak`, with the lowest number that's free. It never replaces or removes these copies.

Numbers are reused, and no rule can always tell an edit from another program that was sent back by
mistake. So an unload asks if the comment on the O line has been changed, added or removed. A wrong
program with the same title, or with none where the job's had none, still goes home unasked. The
job's own is then in the copy.

It exits with 1 if it refuses, having changed nothing, 2 for a wrong command line, 3 if a file can't
be read or written, and 4 if the work was done but couldn't be reported. After a failure or a power
cut, `slots sheet` shows whether the job is loaded, and the command can be run again. Give a
receive just the files that it hasn't moved. If a refresh then says that the job is up to date, it
had finished, so send all of that job's programs. NOTES.md has the finer rules.

## How sure it is
**Proved.** Below, a program or a call is what's recognized as one, and so is an edit. Recognizing
them is only tested.
- *Numbers.* Each program that's read is exactly the bytes at its place in the file. A call's number
  is taken from the value of a P, so never from an X, a Z or a feed. Renumbering changes only the
  digits of the O number and the calls, and the new digits spell the new number, with all four after
  a repeat count. Telling a call's P from one in a dwell, a comment or a name is only tested.
- *Respelling.* Two lines only count as the same if they differ in nothing but spaces and tabs outside
  parentheses, and zeros that lead the digits after a P or the line's opening O. So no digit of an X,
  a Z, a feed or a G code is overlooked. That the P is a call's, and that two programs are compared
  line for line, are only tested.
- *Loading.* No two of a job's programs get the same number. A load only plans to fill a number that
  isn't reserved or filled, that no file in the transfer folder has or calls, and whose file name is
  free. Any other number that the job gets is marked as shared, and the mark lasts as long as the
  slot. Reading the folder from the disk is only tested.
- *Refreshing.* Each program in the plan is the one that the job's folder has, with the sheet's numbers
  for the job's and no other change. Any other number that it calls is no loaded program's. No loaded
  program that has changed there beyond respelling is left out. The plan replaces nothing that another
  loaded job has or can reach by a numbered call, no damaged file, and no edit but one that's the same
  as what's written. No job's numbers change, nor any mark that a helper is shared. A refresh hands
  just that plan to be written, and none of it if it's refused. That unchanged programs aren't
  written, that those other calls are to the lathe's own, calls from helpers that unloaded jobs left,
  that the record gets the new text, and the writing and undoing themselves are only tested.
- *Receiving.* A named file is only accepted if it has nothing outside its programs but `%` marks,
  spaces, control codes and a byte-order mark, and then none of its programs is left out. In the plan,
  just the reserved and declined numbers are passed over. Each other number's copies are the same but
  for respelling, and the first is written unaltered, unless the transfer folder has it. The plan
  replaces only an ordinary file that's a loaded number's, or has bytes that the record says a receive
  wrote. It gives a loaded number a different title only with a yes. Unless a file has just what was
  loaded, but for respelling, it's set aside before it's replaced, and no named file moves until all
  of the plan is written. A receive that's refused does none of that. Passing the files' programs to
  the plan, that an unchanged program's file isn't one that's replaced, clashes with other people's
  files, and the writing and moving themselves are only tested.
- *Consent.* An edit to a loaded program only goes home without a yes if it's this job's, isn't
  marked as shared, has the title that it was loaded with, and is being removed from the lathe. A
  declined edit never does. Each yes came from the command line, or from asking about that number. No
  unload goes ahead with an answer about a program that the job can't run. An unload marks all that
  the job could run and that stays. Finding the title, and reading the command line and the
  operator's reply, are only tested.
- *Going home.* If an unload goes ahead, every edit to the job's programs that wasn't declined is in
  its plan. Besides copies, all that it saves in the job's folder is a new file for each helper that
  the plan borrows, and the job's files with the plan's edits in place of their originals' lines and
  every other byte kept. Each of those programs is the lathe's, line for line, apart from program
  numbers and respelling. No other command saves there, nor does an unload that's refused. Which
  helpers an edit needs to borrow, and that unchanged lines keep their bytes, are only tested.
- *Copies.* A file at home isn't changed until a copy of it has been synced under a name that was
  free. That the copy has the very bytes that are replaced is checked each time, by reading it back.
  The copy's name, and that later unloads leave it alone, are only tested.
- *Removing.* An unload only releases numbers that this program filled, never another loaded job's,
  and never one that's called from a file that it plans to keep. If such a file has a computed call,
  such as `M98 P#1`, it releases no helper. It releases all of them that can't be reached in those
  ways from another job or from somebody else's file. If a released file was edited, it goes home or
  is set aside before the job is taken off the record. Only released files are then handed over for
  removal. What's been read as a link or a folder is neither set aside nor handed over. What the
  set-aside copy holds, and the removal itself, are only tested.

**Checked on every load and unload,** by reading back the planned files before they're written: each
program that's loaded, or that goes home, is the same as its original apart from renumbering (and
respelling, if it goes home), its calls follow the programs that they reached, and the job's other
programs at home are unchanged. Every refresh checks that its files read back as the planned programs,
with the same calls. These checks use the same reader and the same test for respelling, so they can't
see a slip in those.

**Only tested,** besides what's named above: which programs a job needs, that identical helpers do get
shared, the number that a borrowed helper gets at home, conflicts with edits made at home, that a fair
command isn't refused, and what happens on the disk. The reader is tested on generated files whose
calls are known beforehand, both sound and flawed, and on every letter with every code up to 999.
Generated sessions check the rules in NOTES.md, but for the one on titles, against a model of the
lathe, with several forms of call, layouts and line endings, an office that corrects loaded jobs, and
a control that respells programs and sends its memory. Other tests have changed titles, kills, power
cuts and disk failures, runs at the same time, and a lathe with every number filled. It hasn't met a
real lathe.

**Known limits:** an editor that saves a job's file in the instant between the last look at it and its
replacement loses that save. On FAT, a power cut during a save can lose that file. Its copy then has
the earlier text, but a file that had its edit already is saved again without a copy. Matching helpers
is slow if look-alikes are nested hundreds deep, which no lathe can run. On a disk that can't swap two
files, such as exFAT, a receive or a refresh loses an edit that the lathe writes to a number's own
file in the instant before that's replaced. An edit of over 500 lines may take some unchanged ones
home as the lathe spells them. Once this version has saved the record, older versions of `slots` can't
read it.
