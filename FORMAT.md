# File formats

A *varint* is an unsigned LEB128 number. A *u32* or a *u64* is little-endian. A checksum is a
CRC-32C, as a u32. Keys are any bytes, and compare byte by byte, with a prefix first.

## A row

| Field | Encoding |
|-|-|
| size of the key | varint |
| 0 for a deletion, or else 1 + the size of the value | varint |
| sequence number: write 0, since a load's own number takes its place | varint |
| key, and then value | bytes |

## A sorted file

Any program may write one. It has blocks, an index and a footer, with nothing between them.

- A **block** is one or more rows. Keys rise strictly through the whole file. A read fetches a
  whole block, so about 16 KiB is a good size.
- The **index** has an entry for each block, in order: its size (varint), its number of rows
  (varint), its checksum, the size of its last key (varint), and that key.
- The **footer** is 20 bytes: the offset of the index (u64), the checksum of the index, and the
  letters `STRATA01`.

A file with no rows is just a footer.

## The write log

A log has a record for each batch of writes: a header of 24 bytes, and then the batch's rows in the
order that they were written.

| Field of the header | Encoding |
|-|-|
| size of the rows | u64 |
| the batch's sequence number | u64 |
| checksum of the rows | u32 |
| checksum of the log's name, the record's offset as a u64, and the 20 bytes above | u32 |

## A store's folder

| Subfolder | What's in it |
|-|-|
| manifests/ | The highest number is the current manifest. An older one stays, with its tables, while a reader has it locked. Each is the record in src/manifest.stet, and then a checksum. |
| logs/ | The write log. A flush starts a new one. It may have the extended attribute user.stet.log, which only saves a running `write` from reading it again. |
| tables/ | Sorted files, whether they were flushed, compacted, trimmed or loaded. They never change. |
| staging/ | A folder for each load, compaction or trim that's under way. |

The manifest lists *pieces*. A piece is a table's rows from one key to another, and has the load's
sequence number if the table was loaded. Clipping a table only changes its pieces.

It also lists the open rebuilds, each with its number, its range and the pieces that reached into
that range when it began. Their tables stay until it's closed, or a trim moves those pieces to a new
one. A manifest from before there were rebuilds can still be read, but a program from then can't
read one that's saved now.
