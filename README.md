# slots
Loads job folders into a lathe that knows programs only by number. It follows each job's calls,
shares identical helpers, gives free numbers to programs that clash, and prints a sheet for the
operator. Unloading a job brings the operator's edits home under the job's own numbers, and removes
the helpers that nobody still needs. It's for Linux, and for Fanuc-style programs.

Build it with `stet build`, and put tmp/main on your PATH as `slots`.

## Try it
`LATHE_JOBS` is the folder that holds the job folders, and `LATHE_TRANSFER` is the one that the lathe
reads and writes. `--jobs` and `--transfer` do the same. In an empty folder:

```sh
export LATHE_JOBS=jobs LATHE_TRANSFER=card
mkdir -p jobs/shaft jobs/bush card
printf 'O0001 (SHAFT)\nM98 P1000\nM30\nO1000 (GROOVE)\nG01 X20.\nM99\n' > jobs/shaft/shaft.nc
printf 'O0001 (BUSH)\nM98 P2000\nM30\nO2000 (GROOVE)\nG01 X20.\nM99\n' > jobs/bush/bush.nc
slots load shaft bush
```
```text
shaft
          LATHE  HOME   FILE      TITLE   NOTES
  run     O0001  O0001  shaft.nc  SHAFT
  helper  O1000  O1000  shaft.nc  GROOVE  shared with bush

bush
          LATHE  HOME   FILE     TITLE   NOTES
  run     O0002  O0001  bush.nc  BUSH
  helper  O1000  O2000  bush.nc  GROOVE  shared with shaft

Send to the lathe: O0001 O0002 O1000
```
The operator changes the groove, and sends it back to the same file:
```sh
sed -i 's/X20\./X19.5/' card/O1000
slots unload bush                  # Shows the edit, and asks. After y, it's the bush's O2000.
slots unload shaft --decline 1000  # The shaft keeps its groove, and the edit is set aside.
```

| Command | What it does |
|-|-|
| `load JOB...` | Loads all of the jobs, or none. It starts from the programs that nothing calls, or from each `--main NUMBER`. |
| `refresh JOB` | Writes each of a loaded job's programs that has changed in its folder, under the sheet's number, and says what to send. |
| `unload JOB` | Brings the job's edits home, and asks about each one that's to a shared helper or a refreshed program, or has a different title. `--accept NUMBER` and `--decline NUMBER` answer beforehand, by the lathe's numbers. |
| `receive FILE...` | Puts each program in these files from the control into its own file in the transfer folder. `--decline NUMBER` passes one over, and `--accept NUMBER` lets in an update with a different title, or an edit to a refreshed program. It needs no jobs folder. |
| `sheet` | Prints the sheet again, with what's been edited. |
| `reserve [RANGE...]` | Shows or replaces the numbers of programs that stay in the lathe's memory, as in `slots reserve 1-20 9000-9999`. They're never given out, and a job may call them. At first they're 9000-9999, and `--nothing` clears them. |

Send edits back to the transfer folder before you unload. If the control sends its whole memory, or
names the file its own way, receive that first:
```sh
slots load shaft > /dev/null
printf '%%\nO0001(SHAFT)\nM98P1000\nM30\nO1000(GROOVE)\nG01X19.4\nM99\n%%\n' > card/ALL-PROG.TXT
slots receive card/ALL-PROG.TXT
```
```text
O1000 is updated.
Unchanged: O0001
ALL-PROG.TXT is moved to card/.slots/received/ALL-PROG.TXT.1.
```
A file is refused if a second program may begin at a name such as `<OP10>`, or after an unseen
character such as a serial line's XOFF. Mend the line that the refusal names.

Respelling isn't an edit. That's a difference only in line endings, empty lines, spaces and tabs
outside comments, or leading zeros of program numbers and called numbers. When an edit goes home, its
unchanged lines keep their bytes there.

After a correction in the office, refresh the job, and its numbers stay as they are:
```sh
sed -i 's/M30/G04 P500\nM30/' jobs/shaft/shaft.nc
slots refresh shaft
```
```text
O0001 is refreshed from shaft/shaft.nc.
Send to the lathe: O0001
```
The lathe may still send back the old version, or an edit that was made to it. So while that number
stays loaded, any edit to it needs a yes: a receive wants `--accept`, and an unload asks. Even a fair
edit, made to the new version, is asked about.

A refresh is refused if a changed program has a different edit from the lathe, is used by another job
too, or calls a helper that isn't loaded. For the last two, unload the job and load it again. It's also
refused if a slip such as `O00` for `G00` has left a bad program number, or a program has lost its M30,
M02 or M99.

A load or a refresh is refused while a file of that job that holds a program is open for writing.
Linux can only tell that for a file on a local disk that's your own, or anyone's if you're root. So it
isn't detected on a network share or for another user's file, nor if an editor closes the file between
parts of a save, or hasn't yet written its first O line. There, let the save finish first.

The record of what's loaded is in `.slots/` in the transfer folder, so keep that. If an edit in a number's
own file goes home to nobody, or a receive replaces it, it's kept in `.slots/set-aside/`. A receive or a refresh
that's cut short may leave a version of a program in `.slots/swapped/`.

Before an unload replaces a file at home, it keeps the whole earlier file beside it, as
`shaft.nc.1.bak`, with the lowest number that's free. It never replaces or removes these copies.

Numbers are reused, and no rule can always tell an edit from another program that was sent back by
mistake. So an unload asks if the comment on the O line has been changed, added or removed. A wrong
program with the same title, or with none where the job's had none, still goes home unasked. The
job's own is then in the copy.

It exits with 1 if it refuses, having changed nothing, 2 for a wrong command line, 3 if a file can't
be read or written, and 4 if the work was done but couldn't be reported. After a failure or a power
cut, `slots sheet` shows whether the job is loaded, and the command can be run again. Give a
receive just the files that it hasn't moved. If a refresh then says that the job is up to date, it
had finished, so send all of that job's programs. NOTES.md has the finer rules.

## How sure it is
**Proved.** Each command reads the folders, makes a plan, and carries it out. The proofs are mostly
about the plans, and they all share three gaps:
- Finding programs, calls, titles and edits in the files is only tested. That includes where a program
  ends, refusing a line where another may begin, and telling a call's P from one in a dwell, a comment
  or a name.
- Reading the folders is only tested, as is noticing that a file is being written. So is writing, moving
  and removing the transfer folder's files, and that this touches nothing in a job's folder.
- The lathe is known only by its transfer folder. Nothing protects an edit that hasn't been sent back,
  or a helper whose only caller is in the lathe's memory.

Within those, this is proved:
- *Numbers.* A program is read byte for byte. Renumbering changes only the digits that were found as
  its O number and its calls, and they then spell the new number, with all four after a repeat count.
  The number that's found in a line's call is always a P's, never an X, a Z or a feed. Marking just
  those digits in the whole program is only tested.
- *Respelling.* Two lines only count as the same if they differ in nothing but spaces and tabs outside
  parentheses, and leading zeros after a P or the line's opening O. So no digit of an X, a Z, a feed or
  a G code is overlooked. That the P is a call's, and that two programs are compared line for line,
  are only tested.
- *Loading.* No two of a job's programs get the same number. A load only fills a number that isn't
  reserved or loaded, that no file in the transfer folder has or calls, and whose file name is free.
  Any other number that the job gets is marked as shared, for as long as that number stays loaded.
- *Refreshing.* Each program that's written is the one that was read from the job's folder, with the
  sheet's numbers and no other change. Each of its calls goes to one of the job's programs, or to a
  number that isn't loaded. No loaded program that has changed there beyond respelling is left out.
  A refresh replaces no program that another loaded job has or can reach by a numbered call, no damaged
  file, and no edit that differs from the new text. No job's numbers change, nor any mark that a helper
  is shared. No program comes from a file in which a bad number was found, or has lost the last M30,
  M02 or M99 that was found in it. Each that's written is marked as refreshed, for as long as its number
  stays loaded. A refresh that's refused writes no program.

  Only tested: finding bad numbers and those ends, that unchanged programs aren't written, that a call
  to a number that isn't loaded is to the lathe's own, that a program isn't replaced if an unloaded
  job's leftover helper calls it, that the record gets the new text, and undoing a refresh that's cut
  short.
- *Receiving.* A file is only accepted if it has nothing outside its programs but `%` marks, spaces,
  control codes and a byte-order mark. Just the reserved and declined numbers are passed over. Every
  other program is written unaltered, unless the transfer folder has it already, and any further copies
  of it differ only by respelling. A receive replaces only an ordinary file that's a loaded number's,
  or is as an earlier receive wrote it. That file is set aside first, unless it has just what was
  loaded, but for respelling. Such a number is only called unchanged if its own file has the program. A
  loaded number only gets a different title with a yes, and a refreshed one only gets an edit with a
  yes. The files that you name move last, and a receive that's refused does none of this.

  Only tested: that all of the files' programs reach the plan, that a program isn't called unchanged
  because of a file that's about to be replaced, and clashes with other people's files.
- *Consent.* An edit to a loaded program only goes home without a yes if the program is this job's,
  isn't marked as shared or refreshed, has the title that it was loaded with, and is being removed from
  the lathe. A declined edit never goes home. Each yes came from the command line, or from asking about
  that number. An unload doesn't go ahead with an answer about a program that the job can't run.
  Whatever the job could run, and stays on the lathe, is then marked as shared. Reading the command
  line and the operator's reply is only tested.
- *Going home.* An unload plans to take home every edit to the job's programs that wasn't declined.
  Besides copies, it saves only two kinds of file at home: a new one for a helper that an edit has
  begun to call, and one of the job's own with an edit in place of its original and every other byte
  kept. What it puts there is the lathe's program, line for line, apart from program numbers and
  respelling. An unload that's refused saves nothing there.

  That each planned edit is really in those files, with the right numbers, isn't proved, but is checked
  on every unload. Only tested: which new helpers an edit needs, and that unchanged lines keep their
  bytes.
- *Copies.* A file at home isn't changed until a copy of it is safely on the disk, under a name that was
  free. That the copy has the very bytes that are replaced is checked each time, by reading it back.
  The copy's name, and that later unloads leave it alone, are only tested.
- *Removing.* An unload only removes programs that were loaded, never another loaded job's, and never
  one that's called from a file that it plans to keep. If such a file has a computed call, such as
  `M98 P#1`, it removes no helper. It plans to remove every loaded program that neither another job
  nor somebody else's file can reach. An edit in a removed file is planned to go home, or else is set
  aside, before the job is taken off the record. A link or a folder is neither set aside nor removed.

**Checked on every load and unload,** by reading back the planned files before they're written: each
program that's loaded, or that's planned to go home, is there, and is the same as its original apart
from renumbering (and respelling, if it goes home). Its calls follow the programs that they reached,
and the job's other programs at home are unchanged. Every refresh checks that its files read back as
the planned programs, with the same calls. These checks use the same reader and the same test for
respelling, so they can't see a slip in those.

**Only tested,** besides what's named above: which programs a job needs, that identical helpers do get
shared, the number that a new helper gets at home, conflicts with edits made at home, that a fair
command isn't refused, and what happens on the disk. The reader is tested on generated files whose
calls are known beforehand, both sound and flawed, and on every letter with every code up to 999.
Generated sessions check the rules in NOTES.md, but for the one on titles, against a model of the
lathe, with several forms of call, layouts and line endings, an office that corrects loaded jobs, and
a control that respells programs and sends its memory. Other tests have changed titles, kills, power
cuts and disk failures, runs at the same time, and a lathe with every number filled. It hasn't met a
real lathe.

## Known limits
**Half a program can pass for a whole one.**
- A load sends half a program if the job's file was cut short, or has a `%` line within a program.
- A slip such as `O01` for `G01` splits a program in two, and a load doesn't refuse that. A refresh
  notices any of these only if the program had an M30, M02 or M99, and now has none.
- An edit that has lost its end goes home unasked. The whole program is then in the `.bak` copy.
- A job's file that's still being saved isn't noticed on a network share, or if it's another user's and
  you aren't root. Nor is it if the editor closes it between parts of the save, or hasn't yet written
  its first O line. Let the save finish first.

**An unload can miss an edit.** Let the control finish sending, and receive what it sent, before you
unload.
- If the edit is in a second file, such as O0002.NC or ALL-PROG.TXT, the unload's refusal doesn't tell
  you to receive it. `--decline` then says that the edit is set aside, but it's only in that file.
- An unload doesn't wait for a memory that's still arriving, and the edits in it then don't go home.
- An unload drops a remark on a `%` line.

**Numbers are reused, so one program can be taken for another.**
- A wrong program that's sent back goes home unasked if it has the same title, or if neither has one.
- A memory that's sent before the operator deletes an unloaded job brings that job's programs back as
  the operator's own, and they keep their helpers loaded.
- A refresh doesn't know which jobs folder a job came from. With another `--jobs`, it sends a different
  job of the same name and numbers.

**Some callers aren't protected.**
- `slots` knows the lathe only by its transfer folder. It can't protect an edit that hasn't been sent
  back, or a helper whose only caller is in the lathe's memory.
- A program that a receive passes over protects neither its helpers nor, if it's declined, its number.
- A refresh doesn't warn that the operator's own program calls a helper that it changes, or that a
  computed call, such as `M98 P#1`, may reach it.

**Some text is misread.**
- `M30O0002` isn't seen as a new program, nor `G72.1 P1000` as a call, so neither is renumbered.
- A UTF-16 file isn't read, and nor is a link. If that's a job's main, the sheet may show a helper as
  the program to run.
- A plain note on the card can count as a call, and keep programs loaded.
- A refresh says nothing of a second copy of a program that it skips because text is above it.
- Padding between programs is refused if it's just before an O number, on the same line. That's NUL,
  DC2, DC4 or Ctrl-Z. If your control pads in that way, its memory can't be received as it is.

**A few losses depend on timing or the disk.**
- An editor loses its save if that comes in the instant before an unload replaces the file.
- On FAT, a power cut during a save can lose that file. Its `.bak` copy has the earlier text, but a file
  that had its edit already is saved again without a copy.
- On a disk that can't swap two files, such as exFAT, a receive or a refresh loses an edit that the lathe
  writes to a number's own file in the instant before that's replaced.

**These are smaller.**
- An edit of over 500 lines may take some unchanged lines home as the lathe spells them.
- Matching helpers is slow if look-alikes are nested hundreds deep, which no lathe can run.
- Versions of `slots` that don't mark refreshed programs can't read this version's record.
