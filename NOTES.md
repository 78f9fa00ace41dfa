# Notes

## Rules that must always hold
The program falls short of 1, 4 and 5 in a few cases, which are among README.md's known limits.

1. Every call reaches the same program text as it did in its own job, apart from renumbering.
2. Dimensions and other numbers in a program are never altered. What's loaded or refreshed is the
   folder's program, apart from renumbering. What goes home is the lathe's, apart from renumbering and
   respelling, and a real change is never taken for respelling.
3. An edit to a shared helper or a refreshed program, or one with a different title, goes home only to
   a job for which the operator says yes.
4. No edit is lost, whether it was made at the lathe or in the job's folder, and nor is anything that
   a receive is given. Whatever an unload replaces at home can still be had, byte for byte. All of this
   holds even if the power fails partway.
5. A helper stays on the lathe while anybody needs it, or a computed call in a file that stays could
   reach it, and goes when nobody does. One that a refresh leaves uncalled stays until its job is
   unloaded.
6. A file that somebody else put in the transfer folder is never replaced or removed, except that a
   receive moves the files that it's given, and may update one that an earlier receive wrote.
7. A refresh never changes the job's folder, and one that refuses changes nothing.
8. A refresh never sends a program that has lost its end.
9. A loaded number that's reported as unchanged has the received program in its own file.

## Other rules
### Reading a job
- Programs are numbered O0001 to O9999.
- A job is named by its path below the jobs folder. Its subfolders, hidden files, and files ending in
  `~` or `.bak` aren't read.
- A program is known by its `O1234` or `:1234` line, whatever its file is called. A file may hold
  several. A line that begins with `%` ends a program, and the rest of that line isn't read.
- Text above the first `%` line of a job's file is skipped if it has no program. It never goes to
  the lathe, and stays in the file when an edit comes home. Below its first line, a remark such as
  `O1000 is the groove` doesn't count as a program.
- Any other text outside a program, but for comments in parentheses, ends the reading, and a load
  names the O numbers that it passes over after that. In the transfer folder, so does text above the
  first `%`.
- A file in either folder is ignored if its first 64 KiB have no sign of a program or a call, unless
  its whole name is a number, such as `O1234`.
- Calls are M98, M198, M96, G65, G66 and G66.1, with a P. In `M98 P51234`, the 5 is a repeat count.
  Comments are never renumbered.
- A job is refused if a program that it needs is missing or is read twice, if any of its programs
  has a number outside 1 to 9999 or with a space in it, or if a call is unclear: `P#100`, a name such
  as `<OP10>`, a computed G or M code with a P, a second use of P on the line, G65 with H before P,
  or a call after `;` or a nested parenthesis. So is one with an O number by itself in the middle of
  a line, as in `M30;O1000;`. An edit with an unclear call or such a number can't go home.
- An odd header counts as such a number. That's a line within a program that begins with a name such as
  `<OP10>`, or whose O number follows only blanks that include a control code other than tab, or a
  full-width or no-break space. Those are known in UTF-8, Shift JIS and Latin-1, and include a
  byte-order mark.
- A load or a refresh is refused while a file of the job's is open for writing, or if it changes as it's
  read, even if the job doesn't need it. That's only for files in which a program was read.
- Of the programs that nothing calls, those with M30 or M02 are the mains. If none has one, all are.

### Numbers and sharing
- A program keeps its number if that's free, and otherwise gets the next free one. A number isn't
  free if a file in the transfer folder is named for it, or is read and has it or calls it. An O number
  that's alone on its line or between semicolons counts, whatever text is above it or unseen characters
  are before it.
- A job's own program with a reserved number is renumbered. A number that's in use can't be reserved.
  A loaded job's calls to the lathe's own programs stay as they are, whatever is reserved later.
- Helpers are identical if their bytes are, comments and line endings included, apart from program
  numbers, and all that they call is identical too.
- Mains, twins within one job, edited helpers and other people's files aren't shared. A helper that's
  been respelled at the lathe is, going by its bytes as loaded.
- Each program is written between `%` lines to a file named like `O1234`, with no extension.
- A title that isn't UTF-8 is left off the sheet.

### Respelling
- Respelling is a difference only in line endings, empty lines, spaces and tabs outside comments, or
  leading zeros of program numbers and called numbers. It's no edit at home either.
- `G1` for `G01` is an edit. So are `:1` for `O1`, and a change to the zeros of a repeat count, or of
  a P that isn't a call's.
- A comment lasts until all of its parentheses are closed, or else to the end of its line. Text after
  a `;` isn't one.
- When an edit goes home, unchanged lines keep their bytes there, as do the empty lines between two of
  them. A line that's added there goes above those empty lines, unless the lathe has it below one.
- Other lines keep the lathe's spacing, and end as that program's first line does at home. The empty
  lines beside a changed or removed line are as the lathe has them.
- The question about an edit marks only real changes, and shows other lines as loaded. It leaves out
  empty lines.

### Refreshing
- Each of the job's loaded programs is looked up in its folder by its home number. Only one that differs
  from how it was loaded, beyond respelling, is written, even if its file in the transfer folder is
  missing.
- It then counts as loaded that way, with its new title and file. A program that has only moved keeps
  its old file on the sheet.
- A program counts as refreshed for as long as its number stays loaded, even for a job that shares it
  later. One that was refreshed by a version of `slots` that kept no such mark doesn't.
- A refresh is refused if the job isn't loaded, or if one of its loaded programs is missing from the
  folder, is read twice or has an unclear call. The folder's other programs aren't checked.
- So it is if a file that holds one of them has a number outside 1 to 9999, as after a slip of `O00` for
  `G00`, or else if one had an M30, M02 or M99 and now has none. One in a comment or a macro call's
  arguments doesn't count. One after `;` or a nested parenthesis may be a comment, so it only counts if
  the program had no surer one.
- So it is if a changed program calls one that's neither loaded for this job nor the lathe's own. The
  lathe's own are those that are reserved, or that the job calls in the lathe's memory already, unless
  the folder now has a program of that number.
- So it is if another job has a changed program too, or can reach it through an edit's numbered call, or
  if a helper that an unloaded job left can reach it. That holds even if the other job's folder has the
  same change.
- So it is if a changed program's file in the transfer folder is being written, is damaged, isn't an
  ordinary file or has a second copy, or has an edit other than the folder's very change. Moving that
  file away clears the way.
- A refresh that's cut short is undone, by the next run if need be. A file that somebody has changed
  in the meantime is left.

### Receiving
- Of copies that differ only in spelling, the first is used.
- A number that's loaded, or whose file is still as a receive wrote it, is unchanged only if that file
  has the program, but for respelling. Any other is unchanged if the transfer folder has the program
  outside the named files.
- Otherwise a loaded number's file is replaced or restored, and an edited or damaged one is set aside
  first. What's in a damaged file that's being replaced doesn't count as being there already.
- Putting back a refreshed program's own text, over an edit or a missing file, needs no `--accept`.
- Any other number is the operator's own, and its file counts as somebody else's. While that has the
  bytes that a receive wrote, a later one may update it, whatever its title, and sets it aside first.
  Any changed byte ends that, even a respelling.
- Last, each named file that's directly in the transfer folder moves to `.slots/received/`, under the
  lowest free number. A link stands for the file that it leads to, and a file that's named twice
  moves once. One that changes at the last moment is left, and the receive says so.
- A receive is refused if a named file has no program, no closing `%`, text outside its programs or a
  number outside 1 to 9999. A comment above its first program is such text, as is any on a `%` line.
- So it is if a named file has an odd header, even in a program that would be passed over.
- So it is if a named file is in the transfer folder under a name like `O0001`, if that or a file to
  be replaced is being written, or if an answer is about a number that the files lack.
- Unless the number is passed over, it's also refused if two copies differ beyond respelling, if
  somebody else's file would be replaced, if another file has a different or unreadable program of
  that number, or if a link or a folder is in the way.
- A number's file that changes at the last moment is left, and the receive fails there.
- A receive that's cut short may have updated some numbers, and set aside files that it doesn't
  report. No named file has moved unless all the numbers are done.

### Unloading
- Each job is asked about a shared edit when it's itself unloaded. Until then it runs the edited
  helper, and the sheet says so.
- A helper that has ever been shared needs a yes from each job, even the last. So does one that
  somebody else's file calls, or that another job's edit calls, or called when that job was unloaded.
  With no answer, nothing is unloaded.
- An edit has a different title if any byte of any comment in parentheses on its O line differs from
  when it was loaded, or if such a comment has been added or removed.
- An edit is asked about once: for its title, or else as shared, or else as refreshed.
- An unload is refused if an edited program has also changed at home, if a file has lost its closing
  `%` or holds other text that isn't on a `%` line, or if a second file has the same number. `--decline`
  goes on without it, and only ever sets aside the number's own file.
- A link, a folder or a pipe in place of a job's file in the transfer folder needs `--decline` too.
  It's left there, even if the helper is shared. Nothing is set aside, and the operator isn't told to
  delete that number.
- An answer is refused if its number has no edit, or is one that the job doesn't use.
- An unload is refused while the file of a number that it takes home or removes is being written.
- If an edit calls a program that isn't the job's, that goes home too, as a new file with a free
  number, unless the job has one that's identical but for respelling. If it's another job's and is
  edited, it needs a yes. A file that the operator added stays in the transfer folder as well.
- A call keeps its helper on the lathe from any file that stays and is read, even a damaged one, or one
  that a job would pass over. On a line that's unclear, each P with a number counts as a call.
- While a file that stays has a call whose P is a variable or an expression, an unload removes no
  helper, and each counts as called by somebody else. On a line that's unclear, any such P counts.
  If this keeps a helper that would otherwise go, the unload names each such file.
- A helper that stays, and whose file is missing or damaged, keeps all that it called when loaded.
- A helper that's kept only because another program calls it goes at the first unload after that ends.
- A `.bak` copy has its original's permissions and date. If it can't be saved, the file isn't replaced
  and the job stays loaded. A new or unchanged file gets no copy.
- An unload that's cut short may have taken some edits home, and made copies that it doesn't report.
  The job is then still loaded.

### More than one command
- A run waits up to 10 seconds for another to finish, and then refuses.
- A receive or a refresh that's cut short may leave a version of a program in `.slots/swapped/`.
