# Notes

## Open questions
None.

## Rules that must always hold
1. Every key reads the same after a merge as before it, at each retained snapshot and in the latest state.
2. Deleted data never comes back: a deletion stays whenever an omitted file might hold an older value beneath it.
3. All versions of one key, and the range deletions over it, go into the same output file.
4. My input files are never changed, and the output appears whole or not at all.
5. A damaged file, or two files that contradict each other, stop the merge. Nothing is guessed.
6. The explanation of an entry says what the merge really does with it.
7. If `dump` reports that it couldn't read a table, packing what it printed makes no table.
8. A table that `dump` reads to the end packs back to the same entries.
9. No other user can read a table that this program writes, finished or not, until I allow it.

## Other rules
- A version is a whole number from 0 to 2^64 - 1, and keys are ordered byte by byte. The order of the inputs doesn't change what's written.
- An omitted file might hold any version of any key in its range.
- A deletion stays over an omitted file even when a newer entry has replaced it, and even at version 0, where `explain` gives the usual reason.
- A value wins a tie with a range deletion of the same version: a deletion hides only what's older.
- If two inputs hold the same entry, it's kept at most once. If they hold different things for one version of a key, that's a contradiction. A listing can't name one version of a key twice.
- A range deletion is kept whole if any of its keys needs it, and is split only where an output table ends. Kept ones that have the same version and overlap are written as one, though `explain` and the report count each. Those that only touch, as the pieces of a split do, aren't joined.
- A table ends before the first new key after it reaches the target size, so one key's versions can make it larger. It also grows past the target while the range deletions that a cut would repeat outweigh its own contents.
- The units of a size are powers of 1,024.
- Output tables are named 000001.sst and so on, in the order of their keys. If nothing survives, the folder is empty.
- The output must not exist, even as an empty folder, and the folder above it must. Swapping the new tables in for the old is left to the user.
- A `compact` or `pack` that's killed leaves a hidden folder or file beside its output, which the next run into that name removes. So both refuse an input that is such a file or is inside such a folder, until it's moved.
- `pack` reports a listing's first `incomplete-listing` line ahead of any other fault in it. As on any line, spaces around the word don't matter.
- `info` reads only a table's directory, and `get` and `explain --key` only the blocks that may hold the key, so they don't notice damage or a contradiction elsewhere. To judge a range deletion over the key, `explain --key` may also read all the keys beneath it. `dump` and `explain` may print some lines before they meet damage.
