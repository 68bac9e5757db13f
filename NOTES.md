# Notes

## Open questions
None.

## Rules that must always hold
1. Every key reads the same after a merge as before it, at each retained snapshot and in the latest state. With `--store`, that goes for the whole store, once the new tables are in place of the inputs.
2. Deleted data never comes back: a deletion stays whenever an omitted file might hold an older value beneath it. `--store` keeps an extra deletion only if an older value really is beneath it.
3. All versions of one key, and the range deletions over it, go into the same output file.
4. My input files are never changed, and the output appears whole or not at all. A merge that exits with 0 left every table that it reports, and after `--replace` its folder holds nothing else. One that can't be finished leaves the old folder as it was, and not even a killed one leaves a mix of old and new tables there.
5. A damaged input, or two inputs that contradict each other, stop the merge. So does any damage or contradiction that `--store` notices in a left-out table. Nothing is guessed.
6. The explanation of an entry says what the merge really does with it.
7. A table that `dump` reads to the end packs back to the same entries. If `dump` reports that it couldn't read a table, packing what it printed makes no table.
8. No other user can read a table that this program writes, finished or not, until I allow it.
9. Moving a `--store` merge's new tables into the store replaces no table that was there when it ran.
10. `--replace` never removes a table that came while the new ones were being chosen or written.
11. If a failed run's own output is in place, or it can't tell, its message says which. A merge that put nothing there never claims that it did.

## Other rules
### What a merge keeps
- A version is a whole number from 0 to 2^64 - 1, and keys are ordered byte by byte. The order of the inputs doesn't change what's written.
- A file that's given by `--omit` might hold any version of any key in its range, including both ends. So a deletion stays over it even when a newer entry has replaced it, and even at version 0.
- A value wins a tie with a range deletion of the same version: a deletion hides only what's older.
- If two inputs hold the same entry, it's kept at most once. If they hold different things for one version of a key, that's a contradiction.
- A range deletion is kept whole if any of its keys needs it, and is split only where an output table ends. Kept ones that have the same version and overlap are written as one, though `explain` and the report count each. Those that only touch aren't joined.
- A table ends before the first new key after it reaches the target size, whose units are powers of 1,024. So one key's versions can make it larger. It also grows past the target while the range deletions that a cut would repeat outweigh its own contents.
- Output tables are numbered in the order of their keys, from 000001.sst unless `--store` finds a higher number. If nothing survives, the folder is empty.

### Command lines and listings
- An `--omit` key that ends in `.sst` is reported ahead of any other fault in the command line, except with `--help`. Write `%2Esst` for a key that really ends so.
- If an option that takes one value is given twice, the last wins. With `--store` that's refused, since ignoring a store could bring its deleted data back.
- A listing can't name one version of a key twice.
- `pack` reports a listing's first `incomplete-listing` line, wherever it is and whatever spaces are around it, ahead of any other fault. As a key, a value or a comment, the word is ordinary.
- `info` reads only a table's directory, and `get` and `explain --key` only the blocks that may hold the key, so they don't notice damage or a contradiction elsewhere. To judge a range deletion over the key, `explain --key` may also read all the keys beneath it. `dump` and `explain` may print some lines before they meet damage.
- The exit code is 101 if standard output can't be written or a check of the merge fails, 102 if memory runs out, and 141 for a closed pipe. A merge that loses only its report says that its folder is in place.

### The output
- Without `--replace`, the output must not exist, even as an empty folder. The folder above it always must.
- A merge's folder has the usual mode of a new folder, less the umask. One that replaces another takes that one's mode, less the umask, apart from the limits that README.md lists.
- A merge checks that each new table is still there, with its size, once all are written and again once the folder has appeared. It exits with 3, and names the table, if one isn't. It also exits with 3 if another folder has the output's name by then, even a later merge's.
- If the disk fails just after the output has got its name, that isn't undone, and nor is a swap. The exit code is 3, even if all that failed was the last check of the new tables.
- A failed `pack` knows its table by its bytes, so it also says that it's in place if another run has just put the same table there.
- A killed `pack` leaves a hidden file, which the next `pack` into that name removes. `compact` and `pack` refuse an input that is, or is inside, what any killed run left, until it's moved.

### `--replace`
- It exits with 3, and changes nothing, if the output is a file or a symbolic link, or is given as `merged/.`. Damaged old tables are replaced like any others.
- A bad input is reported first. Next is the first thing in byte order that isn't a plain DIGITS.sst, then an input in the old folder, and then a left-out table in it. Those are known however they're named, but a copy or a hard link is another file.
- The merge stops if, since it began, the old folder has appeared or been replaced, or the folder above has been renamed. An old table counts as new if its time of change has moved, since that's all that shows a rewrite by `cp -p`. So a `chmod`, a `chown` or a new hard link stops the merge too.
- The old tables are counted once the new ones are written, so one that's removed meanwhile doesn't stop the merge.

### `--store`
- A deletion stays if a left-out table holds an older value of one of its keys, even if the deletion was replaced or something else hides that value. A left-out deletion doesn't count, nor does a value that ties with a range deletion.
- If that's all that keeps a deletion, its reason names the lowest key with an older value, then its newest older version, then the first file name in byte order.
- Links are followed even out of FOLDER. A table that's reached twice counts once, but a copy or a hard link is another table.
- A table is named by FOLDER as typed, less any slashes at its end, then one slash and the path below. If links give it several names, the first in byte order that passes through no folder twice is used.
- What a killed run left isn't one of the store's tables, even if a link in the store leads to it. Anything else that ends in `.sst` and isn't a folder is taken for a table, so a pipe with such a name stops the merge.
- The output folder may be inside the store, and its tables are then part of the store for the next merge.
- Every name of the form DIGITS.sst in the store's folders counts for the numbering, however long, and even if it's a folder or a second link to a table.
- Every left-out table's directory is needed, and so is every block that may hold a key beneath an input's deletion, even if that deletion stays anyway. For `explain --key`, that's just the deletions that it prints.
- The exit code is 2 if something that's needed is unreadable or damaged, or has a value at the very key and version of an input's `delete`. So it is if FOLDER isn't a folder, a folder in it can't be listed, or a link in it leads nowhere.
