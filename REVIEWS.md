# Reviews

## 2027-01-09, of ad4d550

### What was tried
- 14,000 random merges, each with `--replace` into the last one's folder, against a separate decoder and model. They mixed `--store`, `--omit`, ties, odd keys and versions up to 2^64 - 1. Reads, `explain`'s verdicts, `get` and the report's counts all agreed.
- A kill or a failure at each file call of a `--replace`, a disk that can't swap, and 57,000 races of two or three merges. No folder ever held a mix.
- Every cut and flipped bit of a small table, pipes as inputs, odd names in the store and the old folder, and other owners, groups and modes.
- A million versions of one key, 200,000 nested range deletions, 40,000 snapshots, 25,000 `--omit` ranges, 15,000 inputs or outputs, and a 400 MB value. None took over 3 seconds.

### Bugs, worst first
**1. `--replace` removes a table of the store, or an input, that comes into the folder during the merge.**
```sh
mkdir st
seq -f 'put k%07.0f 1 v' 3000000 | sst pack - --out st/1.sst
seq -f 'delete k%07.0f 2' 3000000 | sst pack - --out st/2.sst
sst compact st/2.sst --store st --out st/new --replace &    # takes about a second
sleep 0.3; mkdir st/new; echo 'put y 1 only' | sst pack - --out st/new/7.sst; wait
sst get y st/*.sst st/new/*.sst
```
- Right: exit 3, and `y` reads `only`. NOTES.md says that a folder that only appears during the merge isn't replaced, and that a folder that holds one of the store's tables is refused. A merge without `--store` does stop here, with `it already exists`.
- Seen: exit 0 and `replaced 1 old table`. 7.sst is gone, and `y has no value`.
- The table is lost in the same way if `st/new` was there and empty, and 7.sst comes once `st/.partial-tree-of-new` exists.
- So is an input, against rule 4. With an earlier merge in `m`, and `in.sst` a copy of `st/1.sst`, start `sst compact in.sst st/2.sst --out m --replace`, and 0.1 s later run `mv in.sst m/9.sst`. It exits with 0, and the input is gone.

**2. If the disk fails for good at the swap, the message doesn't say that the old folder was replaced.** With an earlier merge of two tables in `m`:
```sh
strace -f -o trace -e inject=newfstatat:error=EIO:when=38+ sst compact f.sst --out m --replace
```
Here 38 is the first such call after the trace's `RENAME_EXCHANGE`.
- Right: the old folder as it was (rule 14), or else the message that README.md and NOTES.md promise.
- Seen: exit 3 and just `sst: m: the system reported an error`, with the new tables in `m`. The same fault a few calls earlier gives the same code and words with the old tables there, so the user can't tell which they have. If only the sync fails, the message is right.

**3. `--replace` refuses a folder of plain tables that was handed to the system's user or group.** README.md says that new tables may need `chown` or `chmod`. As root, with an earlier merge in `m`, run `chown -R 1234:1234 m`, or `chgrp 1234 m; chmod 750 m`, and then `sst compact f.sst --out m --replace`.
- Right: the new merge takes its place. The ticket says so of any folder of plain DIGITS.sst files, and neither README.md nor NOTES.md has such an exception.
- Seen: exit 3, with `it belongs to another user` for the first and `access is denied` for the second. Nothing is lost, but the user is back to removing the folder by hand.
- `cd m; sst compact ../f.sst --out ../m --replace` is refused too, with `access is denied`.

**4. A merge that loses a race can say that the old folder was replaced, though it wrote nothing there.** Start two merges of different three-key tables at the same moment, each with `-t 1 --out m --replace`, over an earlier merge. It showed in 55 of 28,363 tries.
- Right: the loser says that `m` is busy, as it usually does. README.md gives the other message for a disk that failed after this merge's own swap.
- Seen: `it's busy, as something else is using or has changed it. The old folder was replaced, but that may not survive a power cut`, or `it timed out, and nothing was created. The old folder was replaced, ...`. No disk had failed, and `m` held the other merge's tables.

### Gaps for the owner to decide
Each was tried. README.md or NOTES.md names all but the last three.
- A file such as `notes.txt` that's put in the old folder while the new tables are being synced is removed, with exit 0 and no word of it.
- A table in the old folder that was described by `--omit` is removed, though the merge counted on it staying.
- If the sync after the swap fails, the exit code is 3 with the new tables in place, which falls short of rule 14.
- On a disk that can't swap, a kill between the renames leaves the name missing, with the old tables in a hidden folder until the next merge. So does a disk that fails there, which README.md doesn't say, and nor does the message.
- `pack` takes a listing that's cut within a value: `put a 1 abcdef`, cut after `abc`, is stored as `abc` with exit 0.
- With `--store`, an input's `put k 5 a` and a left-out `put k 5 b` merge with exit 0, though they contradict each other.
- If the old tables can't be removed after the swap, the merge exits with 0 and no warning. They stay in `.partial-tree-of-m` until the next merge into `m`.
- A replaced folder doesn't keep its group or its setgid bit. One of group 1234 and mode 755 came back in root's group.
- Two `--store` merges into folders outside the store, run before either is moved in, both write 000003.sst. Moving both in would replace a table (rule 12).

## 2027-01-09, a second review, of 60f2100
The code hasn't changed since the review above, so its bugs still stand. This one looked elsewhere.

### What was tried
- 6,000 merges, in stores that went through 20 rounds each of new writes, released snapshots and new tables moved in. They used `--store`, or `--omit` with what `info` printed, and had tables of several blocks and keys of up to 17,000 bytes. Every read agreed with a model of all the writes.
- 6,000 tables from a separate encoder, many with wrong or overlong numbers under good checksums. None caused a panic, and `dump` and the store's search refused the same ones.
- 3,588 single failures of a file call, in `pack`, `dump`, `get`, and `compact` and `explain` with `--store`. None gave a wrong answer with exit 0.
- Ctrl-C and other signals, closed and non-blocking pipes, limits on memory, descriptors and file size, and an input that's overwritten or replaced during a merge.
- Keys that look like options, odd numbers and listings, `link/..` in paths, long and non-UTF-8 names, names that resemble leftovers, and a table inside another.
- A table of 5 GB, a value of 2.2 GB, and 100,000 tables as output, as a store and as an old folder. The slowest took 15 seconds.

### Bugs, worst first
**1. If `dump` runs out of memory, `pack` makes a table of the part that was printed.** One flipped bit in a table's footer is enough, under a limit that the sound table is far within.
```sh
seq -f "put k%07.0f 1 $(printf 'v%.0s' $(seq 100))" 3000000 | sst pack - --out t.sst
cp t.sst bad.sst
printf '\2' | dd of=bad.sst bs=1 seek=$(($(wc -c < t.sst) - 17)) conv=notrunc    # was 0x12
ulimit -d 200000
sst dump t.sst | wc -l    # 3000000, in 13 MB
sst dump bad.sst | sst pack - --out new.sst
```
- Right: `dump` says that bad.sst is damaged and ends with `incomplete-listing`, as it does with no limit, and there's no new.sst (rule 7). README.md promises that line whenever `dump` can't read its table to the end, and running out of memory isn't among its exceptions.
- Seen: `dump` exits with 102 and `The program ran out of memory`, and prints no such line. `pack` exits with 0, and new.sst is a sound table with no keys. With no limit, that `dump` takes 257 MB.
- A sound table does it too. One with 20,000 small values and then one of 100 MB was packed back, under that limit, as a table that stops at the 19,266th.
- Both were seen only under `ulimit -d`. `set -o pipefail` shows the failure, but new.sst is still made.

**2. What a killed merge left can stop every later merge into that name, or stay for good.** README.md says that new tables may need `chown` or `chmod`. As root, with t.sst from above and any small f.sst:
```sh
mkdir st
timeout -s KILL 0.15 sst compact t.sst --out st/m
chown -R 1234:1234 st
sst compact f.sst --out st/m
```
- Right: the merge succeeds and `st/.partial-tree-of-m` goes, since NOTES.md says that the next run into that name removes it. `pack` does remove its own leftover after the same `chown`.
- Seen: exit 3 and `sst: m: it's busy`, with or without `--replace`, though nothing is running. The message doesn't name the hidden folder that's in the way.
- After `chmod -R g+rX st` instead, or in a copy made by `cp -a`, later merges succeed, but the hidden folder stays with no word of it. It held 80 to 100 MB here.

### Gaps for the owner to decide
Each was tried, and neither README.md nor NOTES.md names it.
- If a finished table is removed from the hidden folder during a merge, as a clean-up job might do, the merge exits with 0. It reported 77 tables and left 76, and `--replace` had removed the old folder.
- If the folder above the output is renamed during a `--replace`, the old folder is still replaced, but the second look misses it. A `notes.txt` that was put there well before the end was removed, with exit 0 and no `replaced` line.
- If the last sync of a `pack` or a plain `compact` fails, the exit code is 3 though the whole output is there, and the message doesn't say that it is.
- A read-only old folder comes back writable: 555 became 755, and 500 became 700. README.md says that it keeps its mode, less the umask.
- Keys with a long shared prefix take far more memory than their files. Merging 200 tables, 14 MB in all, whose keys shared 4,000 bytes, took 892 MB.
