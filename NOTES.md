# Notes

## Open questions
- **Which control does the lathe have?** SPEC.md doesn't say. This assumes Fanuc-style programs,
  numbered O0001 to O9999. An Okuma's `CALL O…`, or five-digit numbers, would need src/lines.stet
  and src/numbers.stet changed.
- **What's in the lathe's memory besides the transfer folder?** The program can't see it. It assumes
  that O9000 to O9999 are the maker's, and that the family lists any others with `reserve`.
- **When is a job that stays loaded asked about a shared edit?** Here, when it's unloaded itself.
  Until then it runs the edited helper, and the sheet says so.

## Rules that must always hold
1. Every call reaches the same program text as it did in its own job, apart from renumbering.
2. Dimensions and other numbers in a program are never altered.
3. An edit to a shared helper goes home only to the jobs that the operator confirms.
4. No edit is lost, whether it was made at the lathe or in the job's folder, even if the power fails.
5. A helper stays on the lathe while anybody needs it, and goes when nobody does.
6. A file that somebody else put in the transfer folder is never replaced or removed.
