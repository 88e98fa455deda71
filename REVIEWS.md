# Reviews

## 2027-01-07, at a3ea785
I called the pool from a separate project, added with `stet add` and built with `stet build`.

- README.md's two examples and the demo run as described.
- I compared the pool with a new model in 21,500 random runs of 300 steps: writes, discards, resizes, reservations, added chunks, seals, clones and deletions, mostly in pools that run dry. Chunks had 1 byte to 1 GiB. Offsets and sizes were at the edges of pages and chunks, around chunk 2^31, and up to 2^63 - 1. There was no wrong answer and no panic.
- I timed resizing and deleting 200,000 volumes, resizing a clone with 200,000 partial discards, shrinking 3,000 sparse chunks of 1 GiB, and the same appends with and without free space. Only the last showed a bug.

### Bugs
**1. Growing a volume is slow while small writes wait for its last chunk. Appending 64 MiB takes over 3 minutes.**

```stet
var pool = Pool.new(1 << 30, 0)
log = pool.create_volume(0)
block = List.filled(4096, u8(7))
for i in 0..16_384 {
  pool.resize(log, (i + 1) * 4096)
  _ = pool.write(log, i * 4096, block)
}
```

This should take well under a second, as it does with one free chunk (0.12 s), or if the volume has its final size from the start (0.06 s). The ticket and rule 14 let a resize's time depend on the volume's chunks and not on its size, and this volume never has or wants more than one. It took 196 s, and twice the appends take about four times as long. A pool has one owner, so every other tenant is held up too. The bytes were right afterwards.

| Chunk | Appends | With no free chunk | With enough |
|-|-|-|-|
| 1 GiB | 16,384 of 4,096 bytes | 196 s | 0.12 s |
| 1 MiB | 100,000 of 100 bytes | 29 s | 0.04 s |
| 64 KiB | 1,000,000 of 16 bytes | 33 s | 0.16 s |

One resize shows it too. With 262,143 such blocks waiting in a chunk of 1 GiB, growing by one byte took 0.55 s, and raised the peak memory from 1,079 to 2,127 MiB. README.md does say that a resize "goes over" tiny waiting writes, but also that "no data is copied", and these are whole pages.

**2. With large chunks, waiting data can take far more memory than README.md says.** In `Pool.new(1 << 24, 0)`, write the same 4,096 bytes at offset 0 of a 16 MiB volume 262,144 times. README.md says that waiting data is kept in whole pages, as it will be once it's stored, unless the writes are less than about a quarter of a page. So this should take one page and the tickets, as it does with chunks of 64 KiB, where the peak was 31 MiB. The peak was 1,082 MiB. `waiting_bytes` is 1 GiB in both, so a host that watches it is warned.

### For the owner to decide
README.md or NOTES.md allows each of these, but they could hurt a user. Chunks have 4 bytes in the first four.
- **A write that a shrink drops is reported as `written`.** In a pool with no chunks, write "WXYZ" at 4 in a volume of 8 bytes, and resize it to 4. The ticket finishes as `written`, though no byte was ever stored. This is the open question in NOTES.md.
- **A write that's wholly past the new end can still take a chunk.** Write "YZ" at 6 instead, and resize to 5. The write goes on waiting, `seal` fails with `writes_waiting`, and the next free chunk goes to this volume, to hold only zeros.
- **Discarding all that was written may free nothing.** Write "AB" at 0 and discard those 2 bytes, and the volume keeps the chunk. A tenant that discards only what it wrote never gives such a chunk back.
- **A read doesn't say that it's stale.** While a clone's write of "x" at 0 waits, it still reads its image's "ABCD". A backup taken then misses the write.
- **Waiting data has no limit,** so one tenant can use up the host's memory unless the host holds it back.
- **One tenant's small discard can pay for another's writes.** With chunks of 1 GiB, 262,144 writes of one byte, 4,096 bytes apart, wait with `waiting_bytes` at 256 KiB. Another volume's discard of one byte then frees a chunk. That call took 0.37 s, and raised the peak memory from 47 to 1,078 MiB. Rule 8 holds here only on average.
