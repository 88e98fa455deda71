# Reviews

## 2027-01-07, at a3ea785
I called the pool from a separate project, added with `stet add` and built with `stet build`.

- README.md's two examples and the demo run as described.
- I compared the pool with a new model in 21,500 random runs of 300 steps: writes, discards, resizes, reservations, added chunks, seals, clones and deletions, mostly in pools that run dry. Chunks had 1 byte to 1 GiB. Offsets and sizes were at the edges of pages and chunks, around chunk 2^31, and up to 2^63 - 1. There was no wrong answer and no panic.
- I timed resizing and deleting 200,000 volumes, resizing a clone with 200,000 partial discards, shrinking 3,000 sparse chunks of 1 GiB, and the same appends with and without free space. Only the last showed a bug.

### Bugs
**1. Growing a volume is slow while small writes wait for its last chunk. Appending 64 MiB takes over 3 minutes.**

```stet
var pool = Pool.new(1 << 30, 0)
log = pool.create_volume(0)
block = List.filled(4096, u8(7))
for i in 0..16_384 {
  pool.resize(log, (i + 1) * 4096)
  _ = pool.write(log, i * 4096, block)
}
```

This should take well under a second, as it does with one free chunk (0.12 s), or if the volume has its final size from the start (0.06 s). The ticket and rule 14 let a resize's time depend on the volume's chunks and not on its size, and this volume never has or wants more than one. It took 196 s, and twice the appends take about four times as long. A pool has one owner, so every other tenant is held up too. The bytes were right afterwards.

| Chunk | Appends | With no free chunk | With enough |
|-|-|-|-|
| 1 GiB | 16,384 of 4,096 bytes | 196 s | 0.12 s |
| 1 MiB | 100,000 of 100 bytes | 29 s | 0.04 s |
| 64 KiB | 1,000,000 of 16 bytes | 33 s | 0.16 s |

One resize shows it too. With 262,143 such blocks waiting in a chunk of 1 GiB, growing by one byte took 0.55 s, and raised the peak memory from 1,079 to 2,127 MiB. README.md does say that a resize "goes over" tiny waiting writes, but also that "no data is copied", and these are whole pages.

**2. With large chunks, waiting data can take far more memory than README.md says.** In `Pool.new(1 << 24, 0)`, write the same 4,096 bytes at offset 0 of a 16 MiB volume 262,144 times. README.md says that waiting data is kept in whole pages, as it will be once it's stored, unless the writes are less than about a quarter of a page. So this should take one page and the tickets, as it does with chunks of 64 KiB, where the peak was 31 MiB. The peak was 1,082 MiB. `waiting_bytes` is 1 GiB in both, so a host that watches it is warned.

### For the owner to decide
README.md or NOTES.md allows each of these, but they could hurt a user. Chunks have 4 bytes in the first four.
- **A write that a shrink drops is reported as `written`.** In a pool with no chunks, write "WXYZ" at 4 in a volume of 8 bytes, and resize it to 4. The ticket finishes as `written`, though no byte was ever stored. This is the open question in NOTES.md.
- **A write that's wholly past the new end can still take a chunk.** Write "YZ" at 6 instead, and resize to 5. The write goes on waiting, `seal` fails with `writes_waiting`, and the next free chunk goes to this volume, to hold only zeros.
- **Discarding all that was written may free nothing.** Write "AB" at 0 and discard those 2 bytes, and the volume keeps the chunk. A tenant that discards only what it wrote never gives such a chunk back.
- **A read doesn't say that it's stale.** While a clone's write of "x" at 0 waits, it still reads its image's "ABCD". A backup taken then misses the write.
- **Waiting data has no limit,** so one tenant can use up the host's memory unless the host holds it back.
- **One tenant's small discard can pay for another's writes.** With chunks of 1 GiB, 262,144 writes of one byte, 4,096 bytes apart, wait with `waiting_bytes` at 256 KiB. Another volume's discard of one byte then frees a chunk. That call took 0.37 s, and raised the peak memory from 47 to 1,078 MiB. Rule 8 holds here only on average.

## 2027-01-07, second review, at f600627
The code is the same as at a3ea785, so both bugs above are still open. I called the pool from a separate project too, and looked where the first review didn't.

- **Long runs with deep trees.** I compared the pool with another new model in 72 runs of 100,000 steps. They had up to 24 volumes at once, up to 387,000 chunks in one, and sizes on both sides of chunk 2^31 and near 2^63. I checked bytes, sources, chunk numbers, tickets, their outcomes and order, and the counts of waiting writes. There was no wrong answer and no panic.
- **Extreme arguments.** 307,200 calls with offsets, lengths, counts and ids from -2^63 to 2^63 - 1 didn't panic.
- **Several cores.** Four tenants shared two free chunks through a `locked port`, for 80,000 clones. Each read back its own bytes, and as many tickets were reported as had waited.
- **Shipping.** `stet release` passes for the package, and for a program that uses it. slow/hosting_day.stet still gives its checksums, in 12 s and 10 s.
- **Time and memory.** I tried offsets at every power-of-two stride from 2^12 to 2^42, 8 million discarded stretches in one clone, 4 million waiting writes, and 4 million clones made and deleted, which leaked nothing. I also tried long discards, deletions and shrinks in large chunks that hold little. Only those showed a new bug.

### Bugs
**3. With large chunks, a discard's time goes by its length, even where there's nothing left to discard. Trimming a log of 1 GiB as it's written takes 98 s.**

```stet
var pool = Pool.new(1 << 30, 2)
log = pool.create_volume(1 << 40)
block = List.filled(4096, u8(7))
for i in 0..262_144 {
  _ = pool.write(log, i * 4096, block)
  pool.discard(log, 0, i * 4096)  // All that's before the newest block.
}
```

This should take well under a second, as it does if each discard names only the block before (0.05 s), which leaves the same bytes and chunks. The comment on `discard` says that its time "depends on the chunks that the range has, and not on its length", and this range never has more than one. Half the rounds take a quarter of the time. No write waits here, unlike in bugs 1 and 2. The same loop took 0.05 s with chunks of 64 KiB, 1.7 s with 16 MiB and 28 s with 256 MiB. The last block and the count of chunks were right afterwards.

Deleting and shrinking show it too. Here chunks have 1 GiB, and the volume has one chunk, with 4,096 bytes written at 0.

| Calls | If the size is 1 GiB | If it's 1 MiB |
|-|-|-|
| Create a volume of that size, write it and delete it, 100,000 times | 106 s | 0.15 s |
| Grow from 4,096 bytes to that size and shrink back, 50,000 times | 188 s | 0.17 s |

The ticket and rule 14 say that a resize's time may not depend on either size, though README.md does give about 5 ms for such a shrink. No single call here costs more than a few milliseconds, and small chunks avoid it, so this is less serious than bug 1.

**More on bug 2.** README.md says that giving a waiting write space "moves no data, unless it was tiny". With a chunk of 1 GiB that waits with 4,096 writes of 256 KiB, `add_chunks(1)` took 0.26 s and raised the peak memory from 1,030 to 2,061 MiB. With writes of 512 KiB, it took 4 ms and no more memory.

### For the owner to decide
Chunks have 4 bytes in the first four.
- **A backup that asks `source` once for each chunk can lose data.** Clone an image that has "ABCD", and discard the clone's byte 0. Its source is now `hole`, though the chunk reads ".BCD". README.md's rule for `source` allows this, but NOTES.md says that a source "goes by chunks", and no call says how far a hole reaches. So a safe backup of a clone has to ask about every byte.
- **Discarding more can free less.** Write "ABCD", discard all 4 bytes, write "x" at 0 and discard that byte. The volume keeps its chunk, and in a pool of one, the next tenant waits. If the first discard leaves out byte 0, the chunk is freed. Either way, every byte "has been discarded, and not written since", which README.md's proved rule 3 says frees it. NOTES.md only excepts a discard where there was no chunk, and neither says that freeing a chunk forgets its discards.
- **An id from another pool reaches a stranger's volume.** Each pool numbers its volumes from 0. With two pools, the first's id read "BOBO" from the second's volume, and then deleted it, with no `no_such_volume`. Only a comment in thinpool.stet warns of this.
- **A read can show half of a write.** In a full pool, a volume has chunks at 0 and 8, and writes "xxxxyyyyzzzz" at 0. It reads "xxxx....zzzz" until there's space, so the end of a record can be stored before its middle.
- **A clone's discards take memory that no call reports.** A clone of an image of 256 MiB discarded every other byte of its first 64 MiB, in 6 s. The peak memory rose from 260 to 1,310 MiB, while the clone used no chunk, its `mapping_bytes` stayed at 384 and nothing waited. Unlike with waiting data, the host has no figure to watch.
