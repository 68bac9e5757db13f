# The table file format

A table is its blocks, then its directory, then a footer. `n` is an unsigned LEB128 number, and `bytes` is an `n` followed by that many bytes. Fixed-width numbers are little-endian, and checksums are CRC-32C.

## Blocks
A block is one or more rows, in ascending order of their keys. A row has every version of its key in this table.

| Field | Meaning |
|-|-|
| `n` | how many bytes the key shares with the start of the previous key, which is 0 in a block's first row |
| `bytes` | the rest of the key |
| `n` | how many versions follow, at least 1, oldest first |
| for each: `n` | the version |
| and `n` | 0 for a deletion, or else the value's size plus 1, followed by the value |

A block ends with the row that takes it to 16,384 bytes or more. Only a table's last block is usually shorter.

## The directory
It begins with an `n`, the number of blocks, and the index, which has this for each block in order:

| Field | Meaning |
|-|-|
| `n` | the block's size. The first block is at offset 0, and there are no gaps |
| 4 bytes | the block's checksum |
| `bytes`, `bytes` | its first key and its last. The first is above the previous block's last |

The rest of the directory is the range deletions, with no repeats, in ascending order of these fields:

| Field | Meaning |
|-|-|
| `bytes` | the first key that's deleted |
| `bytes` | the key at which the deletion stops, which is greater, and isn't deleted |
| `n` | the version |

## The footer
| Field | Meaning |
|-|-|
| 8 bytes | the directory's offset |
| 4 bytes | the directory's checksum |
| 8 bytes | `SSTABLE1` |
