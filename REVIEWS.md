# Reviews

## 2027-01-09, of ad4d550

### What was tried
- 14,000 random merges, each with `--replace` into the last one's folder, against a separate decoder and model. They mixed `--store`, `--omit`, ties, odd keys and versions up to 2^64 - 1. Reads, `explain`'s verdicts, `get` and the report's counts all agreed.
- A kill or a failure at each file call of a `--replace`, a disk that can't swap, and 57,000 races of two or three merges. No folder ever held a mix.
- Every cut and flipped bit of a small table, pipes as inputs, odd names in the store and the old folder, and other owners, groups and modes.
- A million versions of one key, 200,000 nested range deletions, 40,000 snapshots, 25,000 `--omit` ranges, 15,000 inputs or outputs, and a 400 MB value. None took over 3 seconds.

### Bugs, worst first
**1. `--replace` removes a table of the store, or an input, that comes into the folder during the merge.**
```sh
mkdir st
seq -f 'put k%07.0f 1 v' 3000000 | sst pack - --out st/1.sst
seq -f 'delete k%07.0f 2' 3000000 | sst pack - --out st/2.sst
sst compact st/2.sst --store st --out st/new --replace &    # takes about a second
sleep 0.3; mkdir st/new; echo 'put y 1 only' | sst pack - --out st/new/7.sst; wait
sst get y st/*.sst st/new/*.sst
```
- Right: exit 3, and `y` reads `only`. NOTES.md says that a folder that only appears during the merge isn't replaced, and that a folder that holds one of the store's tables is refused. A merge without `--store` does stop here, with `it already exists`.
- Seen: exit 0 and `replaced 1 old table`. 7.sst is gone, and `y has no value`.
- The table is lost in the same way if `st/new` was there and empty, and 7.sst comes once `st/.partial-tree-of-new` exists.
- So is an input, against rule 4. With an earlier merge in `m`, and `in.sst` a copy of `st/1.sst`, start `sst compact in.sst st/2.sst --out m --replace`, and 0.1 s later run `mv in.sst m/9.sst`. It exits with 0, and the input is gone.

**2. If the disk fails for good at the swap, the message doesn't say that the old folder was replaced.** With an earlier merge of two tables in `m`:
```sh
strace -f -o trace -e inject=newfstatat:error=EIO:when=38+ sst compact f.sst --out m --replace
```
Here 38 is the first such call after the trace's `RENAME_EXCHANGE`.
- Right: the old folder as it was (rule 14), or else the message that README.md and NOTES.md promise.
- Seen: exit 3 and just `sst: m: the system reported an error`, with the new tables in `m`. The same fault a few calls earlier gives the same code and words with the old tables there, so the user can't tell which they have. If only the sync fails, the message is right.

**3. `--replace` refuses a folder of plain tables that was handed to the system's user or group.** README.md says that new tables may need `chown` or `chmod`. As root, with an earlier merge in `m`, run `chown -R 1234:1234 m`, or `chgrp 1234 m; chmod 750 m`, and then `sst compact f.sst --out m --replace`.
- Right: the new merge takes its place. The ticket says so of any folder of plain DIGITS.sst files, and neither README.md nor NOTES.md has such an exception.
- Seen: exit 3, with `it belongs to another user` for the first and `access is denied` for the second. Nothing is lost, but the user is back to removing the folder by hand.
- `cd m; sst compact ../f.sst --out ../m --replace` is refused too, with `access is denied`.

**4. A merge that loses a race can say that the old folder was replaced, though it wrote nothing there.** Start two merges of different three-key tables at the same moment, each with `-t 1 --out m --replace`, over an earlier merge. It showed in 55 of 28,363 tries.
- Right: the loser says that `m` is busy, as it usually does. README.md gives the other message for a disk that failed after this merge's own swap.
- Seen: `it's busy, as something else is using or has changed it. The old folder was replaced, but that may not survive a power cut`, or `it timed out, and nothing was created. The old folder was replaced, ...`. No disk had failed, and `m` held the other merge's tables.

### Gaps for the owner to decide
Each was tried. README.md or NOTES.md names all but the last three.
- A file such as `notes.txt` that's put in the old folder while the new tables are being synced is removed, with exit 0 and no word of it.
- A table in the old folder that was described by `--omit` is removed, though the merge counted on it staying.
- If the sync after the swap fails, the exit code is 3 with the new tables in place, which falls short of rule 14.
- On a disk that can't swap, a kill between the renames leaves the name missing, with the old tables in a hidden folder until the next merge. So does a disk that fails there, which README.md doesn't say, and nor does the message.
- `pack` takes a listing that's cut within a value: `put a 1 abcdef`, cut after `abc`, is stored as `abc` with exit 0.
- With `--store`, an input's `put k 5 a` and a left-out `put k 5 b` merge with exit 0, though they contradict each other.
- If the old tables can't be removed after the swap, the merge exits with 0 and no warning. They stay in `.partial-tree-of-m` until the next merge into `m`.
- A replaced folder doesn't keep its group or its setgid bit. One of group 1234 and mode 755 came back in root's group.
- Two `--store` merges into folders outside the store, run before either is moved in, both write 000003.sst. Moving both in would replace a table (rule 12).
