# slots
Loads job folders into a lathe that knows programs only by number. It follows each job's calls,
shares identical helpers, gives free numbers to programs that clash, and prints a sheet for the
operator. Unloading a job brings the operator's edits home under the job's own numbers, and removes
the helpers that nobody still needs. It's for Linux, and for Fanuc-style programs.

Build it with `stet build`, and put tmp/main on your PATH as `slots`.

## Try it
`LATHE_JOBS` is the folder that holds the job folders, and `LATHE_TRANSFER` is the one that the lathe
reads and writes. `--jobs` and `--transfer` do the same. In an empty folder:

```sh
export LATHE_JOBS=jobs LATHE_TRANSFER=card
mkdir -p jobs/shaft jobs/bush card
printf 'O0001 (SHAFT)\nM98 P1000\nM30\nO1000 (GROOVE)\nG01 X20.\nM99\n' > jobs/shaft/shaft.nc
printf 'O0001 (BUSH)\nM98 P2000\nM30\nO2000 (GROOVE)\nG01 X20.\nM99\n' > jobs/bush/bush.nc
slots load shaft bush
```
```text
shaft
          LATHE  HOME   FILE      TITLE   NOTES
  run     O0001  O0001  shaft.nc  SHAFT
  helper  O1000  O1000  shaft.nc  GROOVE  shared with bush

bush
          LATHE  HOME   FILE     TITLE   NOTES
  run     O0002  O0001  bush.nc  BUSH
  helper  O1000  O2000  bush.nc  GROOVE  shared with shaft

Send to the lathe: O0001 O0002 O1000
```
The operator changes the groove, and sends it back to the same file:
```sh
sed -i 's/X20\./X19.5/' card/O1000
slots unload bush                  # Shows the edit, and asks. After y, it's the bush's O2000.
slots unload shaft --decline 1000  # The shaft keeps its groove, and the edit is set aside.
```

| Command | What it does |
|-|-|
| `load JOB...` | Loads all of the jobs, or none. It starts from the programs that nothing calls, or from each `--main NUMBER`. |
| `unload JOB` | Brings the job's edits home, and asks about each edit to a shared helper. `--accept NUMBER` and `--decline NUMBER` answer beforehand, by the lathe's numbers. |
| `sheet` | Prints the sheet again, with what's been edited. |
| `reserve [RANGE...]` | Shows or replaces the numbers of programs that stay in the lathe's memory, as in `slots reserve 1-20 9000-9999`. They're never given out, and a job may call them. At first they're 9000-9999, and `--nothing` clears them. |

Send edits back to the transfer folder before you unload. The record of what's loaded is in
`.slots/` there, so keep that folder. Edits that went home to nobody are in `.slots/set-aside/`.

It exits with 1 if it refuses, having changed nothing, 2 for a wrong command line, 3 if a file can't
be read or written, and 4 if the work was done but couldn't be reported. After a failure or a power
cut, `slots sheet` shows whether the job is loaded, and the command can be run again. NOTES.md has
the finer rules.

## How sure it is
**Proved,** of the plans that are made before any file is touched:
- Renumbering changes only the digits that were picked out as program numbers, and cutting a program
  at those loses no byte. Telling a call from a dimension or a dwell is only tested.
- No two of a job's programs get the same number. A number that's listed as taken is only given to a
  helper with the same wording as the program that has it. Making that list is only tested.
- A helper that a load reuses is marked as shared. An edit to a marked helper is only chosen to go
  home if the answer for it is yes, and a declined edit never is. If an unload goes ahead, every
  edit to the job's programs that wasn't declined is chosen. Noticing an edit, and reading the
  operator's answer, are only tested.
- Only numbers that this program filled are chosen for removal, and never another loaded job's. If
  such a file was edited, it's also chosen to go home or to be set aside.

It's also proved that `unload` only takes a job off the record after the step that saves its edits at
home has succeeded.

**Checked on every load and unload,** by reading back the planned files before they're written: each
program that's loaded, or that goes home, is the same as its original apart from renumbering, and
its calls follow the programs that they reached.

**Only tested:** which programs a job needs, that identical helpers do get shared, that a helper stays
while an edit or somebody else's file calls it, conflicts with edits made at home, and all work with
files. The tests include generated sessions against a model of the lathe, kills, power cuts and disk
failures, runs at the same time, and a lathe with every number filled. It hasn't met a real lathe.

**Known limits:** an editor that saves a job's file in the instant between the last look at it and
its replacement loses that save. On FAT, a power cut during a save can lose that file. Matching
helpers is slow if look-alikes are nested hundreds deep, which no lathe can run.
