# Notes

## Open questions
- **Does a deletion stay over an omitted file even when a newer entry has replaced it?** No retained snapshot could tell if it went, but SPEC.md says that it stays "whenever" an omitted file might hold an older value. So it stays, at some cost in space.
- **Which wins when a range deletion and a value have the same version?** SPEC.md doesn't say. The value does: a deletion hides only what's older.

## Rules that must always hold
1. Every key reads the same after a merge as before it, at each retained snapshot and in the latest state.
2. Deleted data never comes back: a deletion stays whenever an omitted file might hold an older value beneath it.
3. All versions of one key, and the range deletions over it, go into the same output file.
4. My input files are never changed, and the output appears whole or not at all.
5. A damaged file, or two files that contradict each other, stop the merge. Nothing is guessed.
6. The explanation of an entry says what the merge really does with it.
