# Reviews

## 2027-01-09, at 546ba56
Two bugs, both of which hand the operator half a program without a warning.

**Tried,** on the built program: typos in a job's file; files that are cut short, still being written,
linked, in UTF-16 or named in Shift JIS; odd job names; the same program twice; the sheet saved into
either folder; a receive from a pipe; four refreshes at once; and a load, a refresh and an unload each
killed halfway. About 4,000 random sessions of three jobs, with odd layouts, line endings, calls and
edits on both sides, had no panic, no wrong call, and no refusal that changed a file. A 200,000-line
helper, 1,500 jobs, and 8,998 edits in one job each took under 8 s a command. FAT, power cuts and a
real lathe weren't tried.

### Bugs
Each starts from this, with `LATHE_JOBS=jobs` and `LATHE_TRANSFER=card`:
```sh
mkdir -p jobs/a card
printf '%%\nO0001 (BUSH)\nG01 X30. F0.2\nG00 X100.\nM30\n%%\n' > jobs/a/a.nc
slots load a
```

**1. A refresh drops the rest of a program after a line with a bad program number.** The office
corrects the feed, and types `O00` for `G00`:
```sh
printf '%%\nO0001 (BUSH)\nG01 X30. F0.15\nO00 X100.\nM30\n%%\n' > jobs/a/a.nc
slots refresh a
```
- *Right:* it refuses and changes nothing. A load of the same folder does, with `a/a.nc, line 4: the
  program's number isn't from 1 to 9999`. The ticket, and rule 13 in NOTES.md, say that a refreshed
  program is the folder's, apart from renumbering.
- *Seen:* exit 0, `O0001 is refreshed from a/a.nc.` and `Send to the lathe: O0001`. card/O0001 now
  ends after `G01 X30. F0.15`, with a closing `%` but no retract and no M30. The sheet has no note,
  and a second refresh says `a is up to date.` A helper loses its M99 in the same way.

**2. A refresh or a load takes a job's file that's still being written.** The office's editor, or a
copy, is partway through saving:
```sh
exec 3> jobs/a/a.nc
printf '%%\nO0001 (BUSH)\nG01 X3' >&3
slots refresh a
```
- *Right:* it stops and changes nothing, since this is neither the folder's old program nor its new
  one. An unload won't take an edit to a file that's open for writing, nor will a receive read one.
- *Seen:* exit 0, and `Send to the lathe: O0001`. The good card/O0001 is replaced by one that ends
  with `G01 X3`, for `X30.`, and has a closing `%`, so it looks whole. A load writes the same file.

### For the owner to decide
These follow README.md and NOTES.md, or those are silent. Each was seen, and could hurt.
1. **The lathe's old version undoes a refresh.** Correct a feed, refresh, and receive a memory that
   was sent before the operator took the new version. The receive says `O0001 is updated.`, another
   refresh says `a is up to date.`, and the unload puts the old feed back in the job's file, unasked.
   The correction is then only in the `.bak` copy. Should a version that a refresh replaced need a yes?
2. **A job's file that was cut short goes to the lathe.** This is bug 2's file once nothing has it
   open: it begins with `%`, and has no closing `%` and no M30. From the lathe, such a file is
   refused. Should it be from a job too?
3. **A typo that makes a valid number splits a program.** With `O01 X30.` for `G01 X30.` on the second
   line of O0010, a refresh sends just the O line, and says nothing of it. A load at least says that
   O0010 stays at home. Should a refresh ask when a program loses its M30 or M99?
4. **Another job's program can go home unasked if the titles match,** or if neither has one. Load and
   unload one job, load a second under the same number, and receive the first's program. The unload
   replaces the second job's main with it, and keeps a `.bak` copy.
5. **A helper goes though one of the lathe's own programs calls it.** After `reserve 20`, receive a
   memory in which O0020 calls the job's O1000. O0020 is passed over, and the unload then says to
   delete O1000 from the lathe. Does rule 5 cover such a caller?
6. **A refresh changes a helper under other callers, without naming them:** the operator's own
   program, and another job whose edit reaches the helper by `M98 P#1`.
7. **A main that isn't read leaves its helper as the one to run.** If the main's file is a link, or
   was saved as UTF-16, the sheet has `run O1000 BORE`, and no note.
8. **A refresh is silent about a second copy that it passes over.** With a revised O1000 in a new
   file, under a heading and with no `%`, it says `a is up to date.` A load names that file.
9. **The advice for a memory that hasn't been received is wrong.** With ALL-PROG.TXT on the card, an
   unload says to rename it to O0001, move it away or decline. Only `slots receive`, which it doesn't
   mention, would bring its edits home.
