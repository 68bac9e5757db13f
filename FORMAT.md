# The table file format

A table is its blocks, then its directory, then a footer. `n` is an unsigned LEB128 number, and `bytes` is an `n` followed by that many bytes. Fixed-width numbers are little-endian, and checksums are CRC-32C.

## Blocks
A block is one or more rows, in ascending order of their keys. A row has every version of its key in this table.

| Field | Meaning |
|-|-|
| `n` | how many bytes the key shares with the start of the previous key, which is 0 in a block's first row |
| `bytes` | the rest of the key |
| `n` | how many versions follow, at least 1, oldest first |
| for each: `n` | the version |
| and `n` | 0 for a deletion, or else the value's size plus 1, followed by the value |

A block ends with the row that takes it to 16,384 bytes or more. Only a table's last block is usually shorter.
