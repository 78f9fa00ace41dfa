# Reviews

## 2027-01-09, at 5362c3d
Four more bugs. In the worst, one job's edit goes home to another job, unasked. The code is the same as
in the review below, so its two bugs stand, and its findings aren't repeated.

**Tried,** on the built program, where that review didn't look: what a serial line or an editor leaves
in a file; notes, Fanuc backups and second copies on the card; whether each report is true; hard links
and linked folders; a renamed job, two cards and two jobs folders; restoring a set-aside edit; and
records saved by two older versions. 3,000 random sessions had edits that call the operator's or another
job's programs, with rings of calls, spare programs, repeat counts, receives and changes of reserved
numbers. Every call reached the right text, on the lathe and at home. 8,000 new helpers went home in
3 s, and an unload with 3,000 questions took 22 s. FAT, network shares, files that another user is
writing, and a real lathe weren't tried.

### Bugs
Each starts from this, with `LATHE_JOBS=jobs` and `LATHE_TRANSFER=card`:
```sh
mkdir -p jobs/a jobs/b card
printf '%%\nO0001 (BUSH)\nG01 X30.\nM98 P1000\nM30\nO1000 (GROOVE)\nG01 X20.\nM99\n%%\n' > jobs/a/a.nc
printf '%%\nO0002 (SHAFT)\nG01 X50.\nM30\n%%\n' > jobs/b/b.nc
slots load a b
```

**1. An unseen character before an O number joins that program to the one above.** The operator edits
just the shaft, and the capture of the memory has a serial line's XOFF and XON before its O line:
```sh
printf '%%\nO0001(BUSH)\nG01X30.\nM98P1000\nM30\n\023\021O0002(SHAFT)\nG01X49.\nM30\n%%\n' > card/ALL.TXT
slots receive card/ALL.TXT
slots unload a
slots unload b
```
- *Right:* O0002 is updated and goes home to b, or else the receive refuses. The bush wasn't edited,
  so its file stays as it is. The same codes before a file's first program are refused, and
  NOTES.md keeps an edit with a second O number in it from going home.
- *Seen:* each exits 0, with no question. The receive says `O0001 is updated.`, and nothing of O0002.
  jobs/a/a.nc gains the whole shaft program. jobs/b/b.nc still has `X50.`, and the operator is told to
  delete O0002. A form feed or a DEL does the same.
- *A load has it too,* with those or with a full-width or no-break space. With
  `printf '%%\nO0003 (PIN)\nM30\n\fO0002 (PIN OP2)\nG01 X10.\nM30\n%%\n' > jobs/c/c.nc` in a new job,
  `slots load c` should renumber the second program, or refuse. It exits 0, the sheet lacks that
  program, and card/O0003 takes it to the lathe as O0002, which is the shaft's number.

**2. An unload says that an edit is set aside when it isn't.** The control names the edit its own way,
and the operator declines it, as the unload's refusal suggests:
```sh
sed 's/X50\./X49./' card/O0002 > card/O0002.NC
slots unload b --decline 2
```
- *Right:* the edit is set aside, or the report says that it's only in O0002.NC. README.md says that
  edits that went home to nobody are in `.slots/set-aside/`.
- *Seen:* exit 0, `The edit to O0002 is set aside in card/.slots/set-aside/O0002.1.` and
  `Delete from the lathe: O0002`. That file has the unedited `X50.`. An operator who trusts this, and
  tidies O0002.NC away, has lost the edit. An ALL-PROG.TXT that hasn't been received does the same.

**3. A plain note on the card counts as a call.**
```sh
echo 'Bar is 32 mm. See step 1' > card/notes.txt
slots unload a
```
- *Right:* O0001 and O1000 are removed, by rule 5. The note has no program, no call, and no G or M code.
- *Seen:* exit 0, and `Kept, since other programs call them: O0001 O1000`. No file is named, and the
  operator isn't told to delete either. With `Check the bearing. Measure top/bottom.`, it says that
  `notes.txt has a computed call, so no helper is removed.`

**4. An unload drops text that's on a `%` line.**
```sh
sed -i '$s/%/% use X49. next time/' card/O0002
slots unload b
```
- *Right:* it refuses, as NOTES.md says for a file that holds other text, and as it does if the remark
  is on the next line.
- *Seen:* exit 0. The file is removed, and the remark is neither at home nor set aside.

### For the owner to decide
These follow README.md and NOTES.md, or those are silent. Each was seen, and could hurt.
1. **A receive calls an edit "Unchanged" if another file on the card has it.** Copy ALL-PROG.TXT to the
   PC, and receive the copy. O0001's own file isn't updated. Clear the original off the card, and the
   unload takes nothing home, and says to delete O0001. Should only a loaded number's own file count?
2. **A line that begins with `%` cuts a job's program short.** With `% feed was 0.3` in the middle, a
   load or a refresh sends the half above it, with no M30 and no note.
3. **A program can go home without its end.** A received file in which a `%` follows `G01X3`, or an O1000
   that's only its O line, replaces the job's program unasked, with a `.bak` copy. Should an unload ask
   when an edit loses its M30 or M99?
4. **An unload doesn't wait for a memory that's still arriving.** With ALL-PROG.TXT open for writing, and
   only its `%` there so far, the job is unloaded. Its edits are then received as the operator's own
   programs, and don't go home.
5. **Two other ways of beginning a program join it to the one above.** One is a name, such as
   `<FLANGE>`, in a received memory: it goes home unasked as the tail of the job's helper. The other is
   `M30O0002`, as when a job's files are joined with no line break: it's loaded under its old number.
6. **A declined number is given out.** After `receive --decline 1000` passes over the operator's own
   O1000, the next load fills O1000 and says to send it, though the lathe was just seen to have one.
7. **A memory that's sent before the operator deletes a job brings that job back,** as the operator's
   own programs. Its old main then keeps a shared helper on the lathe after the last job is unloaded.
8. **A refresh doesn't know which jobs folder a job came from.** With another `--jobs`, a different
   job of the same name and numbers replaces the loaded programs, titles and all, unasked.

## 2027-01-09, at 546ba56
Two bugs, both of which hand the operator half a program without a warning.

**Tried,** on the built program: typos in a job's file; files that are cut short, still being written,
linked, in UTF-16 or named in Shift JIS; odd job names; the same program twice; the sheet saved into
either folder; a receive from a pipe; four refreshes at once; and a load, a refresh and an unload each
killed halfway. About 4,000 random sessions of three jobs, with odd layouts, line endings, calls and
edits on both sides, had no panic, no wrong call, and no refusal that changed a file. A 200,000-line
helper, 1,500 jobs, and 8,998 edits in one job each took under 8 s a command. FAT, power cuts and a
real lathe weren't tried.

### Bugs
Each starts from this, with `LATHE_JOBS=jobs` and `LATHE_TRANSFER=card`:
```sh
mkdir -p jobs/a card
printf '%%\nO0001 (BUSH)\nG01 X30. F0.2\nG00 X100.\nM30\n%%\n' > jobs/a/a.nc
slots load a
```

**1. A refresh drops the rest of a program after a line with a bad program number.** The office
corrects the feed, and types `O00` for `G00`:
```sh
printf '%%\nO0001 (BUSH)\nG01 X30. F0.15\nO00 X100.\nM30\n%%\n' > jobs/a/a.nc
slots refresh a
```
- *Right:* it refuses and changes nothing. A load of the same folder does, with `a/a.nc, line 4: the
  program's number isn't from 1 to 9999`. The ticket, and rule 13 in NOTES.md, say that a refreshed
  program is the folder's, apart from renumbering.
- *Seen:* exit 0, `O0001 is refreshed from a/a.nc.` and `Send to the lathe: O0001`. card/O0001 now
  ends after `G01 X30. F0.15`, with a closing `%` but no retract and no M30. The sheet has no note,
  and a second refresh says `a is up to date.` A helper loses its M99 in the same way.

**2. A refresh or a load takes a job's file that's still being written.** The office's editor, or a
copy, is partway through saving:
```sh
exec 3> jobs/a/a.nc
printf '%%\nO0001 (BUSH)\nG01 X3' >&3
slots refresh a
```
- *Right:* it stops and changes nothing, since this is neither the folder's old program nor its new
  one. An unload won't take an edit to a file that's open for writing, nor will a receive read one.
- *Seen:* exit 0, and `Send to the lathe: O0001`. The good card/O0001 is replaced by one that ends
  with `G01 X3`, for `X30.`, and has a closing `%`, so it looks whole. A load writes the same file.

### For the owner to decide
These follow README.md and NOTES.md, or those are silent. Each was seen, and could hurt.
1. **The lathe's old version undoes a refresh.** Correct a feed, refresh, and receive a memory that
   was sent before the operator took the new version. The receive says `O0001 is updated.`, another
   refresh says `a is up to date.`, and the unload puts the old feed back in the job's file, unasked.
   The correction is then only in the `.bak` copy. Should a version that a refresh replaced need a yes?
2. **A job's file that was cut short goes to the lathe.** This is bug 2's file once nothing has it
   open: it begins with `%`, and has no closing `%` and no M30. From the lathe, such a file is
   refused. Should it be from a job too?
3. **A typo that makes a valid number splits a program.** With `O01 X30.` for `G01 X30.` on the second
   line of O0010, a refresh sends just the O line, and says nothing of it. A load at least says that
   O0010 stays at home. Should a refresh ask when a program loses its M30 or M99?
4. **Another job's program can go home unasked if the titles match,** or if neither has one. Load and
   unload one job, load a second under the same number, and receive the first's program. The unload
   replaces the second job's main with it, and keeps a `.bak` copy.
5. **A helper goes though one of the lathe's own programs calls it.** After `reserve 20`, receive a
   memory in which O0020 calls the job's O1000. O0020 is passed over, and the unload then says to
   delete O1000 from the lathe. Does rule 5 cover such a caller?
6. **A refresh changes a helper under other callers, without naming them:** the operator's own
   program, and another job whose edit reaches the helper by `M98 P#1`.
7. **A main that isn't read leaves its helper as the one to run.** If the main's file is a link, or
   was saved as UTF-16, the sheet has `run O1000 BORE`, and no note.
8. **A refresh is silent about a second copy that it passes over.** With a revised O1000 in a new
   file, under a heading and with no `%`, it says `a is up to date.` A load names that file.
9. **The advice for a memory that hasn't been received is wrong.** With ALL-PROG.TXT on the card, an
   unload says to rename it to O0001, move it away or decline. Only `slots receive`, which it doesn't
   mention, would bring its edits home.
