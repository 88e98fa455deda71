# thinpool
A storage pool that promises its volumes more room than it has. A volume gets a chunk of the simulated, in-memory device when that part of it is first written, and gives it back when all of it is discarded. Volumes can reserve chunks, and can grow and shrink. When the pool runs dry, writes wait in order until there's space. Many volumes can start as clones of one shared image.

Add it to your project with `stet add PATH/TO/THIS/FOLDER local/thinpool`.

```stet
import local/thinpool { Pool }

fn main() {
  var pool = Pool.new(chunk_size: 65_536, chunks: 1)
  database = pool.create_volume(1 << 40, reserved_chunks: 1)
  scratch = pool.create_volume(1 << 40)

  // The only chunk is reserved for the database.
  if pool.write(scratch, 0, "hello") is :waiting(ticket) {
    Console.print("ticket {Int(ticket)} waits")
  }

  if pool.write(database, 1 << 30, "rows") is :done { Console.print("the database didn't wait") }

  pool.add_chunks(1)
  for finished in pool.take_finished() {
    Console.print("ticket {Int(finished.ticket)}: {finished.outcome.name}")
  }

  Console.print(pool.read(scratch, 0, 5).utf8_lossy())  // hello
}
```

demo/main.stet is a longer example. Build and run it with `stet build demo/main.stet -o tmp/demo && tmp/demo`.

## Calls
Offsets, lengths and sizes are in bytes, and needn't be aligned. Capacity and reservations are in chunks. A call that's refused fails with a `Problem`, and changes nothing.

| Call | What it does |
|-|-|
| `Pool.new(chunk_size, chunks)` | Makes a pool of up to 2^32 chunks. A chunk has from 1 to 4,096 bytes, or a multiple of 4,096 up to 2^30 (1 GiB), and any other size fails with `bad_chunk_size`. The pool takes memory only as chunks are written (see Pages, below). |
| `add_chunks(chunks)` | Makes the pool larger. |
| `create_volume(size, reserved_chunks)` | Makes a volume of any size, which reads as zeros. A reservation needs that many free, unreserved chunks. |
| `seal(volume)` | Makes a volume an image, for good, and ends its reservation. It fails with `is_a_clone`, or with `writes_waiting` while a write to it waits. |
| `create_clone(image, size, reserved_chunks)` | Makes a volume that starts with an image's bytes, and zeros after them. It fails with `not_an_image` or `smaller_than_image`, and then as `create_volume` can. |
| `set_reservation(volume, chunks)` | Changes a reservation. The chunks that the volume has count toward it. |
| `resize(volume, size)` | Gives a volume any new size, and keeps its id, its reservation and its image. Growing takes no chunk, and adds zeros. Shrinking gives up what's past the new end, as a discard of it would. It fails with `read_only`, `negative_size`, `smaller_than_image` or `reservation_exceeds_volume`, in that order. |
| `delete_volume(volume)` | Frees its chunks and its reservation. Its waiting writes finish as `:volume_deleted`. An image that has a clone fails with `image_in_use`. |
| `write(volume, offset, data)` | Returns `:done`, or `:waiting(ticket)`. |
| `take_finished()`, `is_waiting(ticket)` | Say which writes have stopped waiting. |
| `read(volume, offset, length)`, `read_into(volume, offset, edit buffer)` | Read what's stored. They never wait. `read` takes memory for the whole length, even where there's no chunk, so a length of more than 2^30 bytes (1 GiB) fails with `read_too_long`, before it takes any. `read_into`, `write` and `discard` have no limit on length. |
| `discard(volume, offset, length)` | Makes a range read as zeros, and frees each chunk whose bytes have all been discarded, in one call or in several. Freeing a chunk forgets its discards, so if it's written again, all of it has to be discarded again. |
| `lookup(volume, offset)` | Returns the number of the device's chunk that holds a byte, or none if the volume has no chunk of its own there. |
| `source(volume, offset)` | Returns `:own(chunk)` where a lookup finds one, `:image(chunk)` for a byte in one of the image's chunks that the clone has never discarded, and otherwise `:hole`, which reads as zero. In a clone, `:hole` and `:image` speak for that byte alone (see Backups, below). |
| `usage()`, `volume_usage(volume)` | Report the space that's used, reserved and waited for. A volume's also has `is_image`, its number of `clones`, and the image that it's a `clone_of`. |

## Images and clones
```stet
import local/thinpool { Pool }

fn main() {
  var pool = Pool.new(chunk_size: 65_536, chunks: 10)
  image = pool.create_volume(2 << 30)
  _ = pool.write(image, 0, "host=none")
  pool.seal(image)

  ann = pool.create_clone(image, 100 << 30, reserved_chunks: 2)
  bo = pool.create_clone(image, 100 << 30)
  _ = pool.write(ann, 5, "anna")

  Console.print(pool.read(ann, 0, 9).utf8_lossy())  // host=anna
  Console.print(pool.read(bo, 0, 9).utf8_lossy())   // host=none
  Console.print("{pool.usage().used} chunks")       // 2 chunks
}
```

- Any write, discard, resize or change of reservation on an image fails with `read_only`.
- A clone takes, waits for and frees its own chunks just as any volume does, and only those count toward its reservation.
- A discard in a clone takes no chunk and never waits. The image's bytes never come back there.

## Backups
In a clone, `source`'s `:hole` and `:image` speak for that byte alone, and not for its chunk. If the image has "ABCD" and the clone has discarded byte 0, that byte is a hole, and the chunk still reads "BCD" after it. So don't skip a chunk of a clone because one byte is a hole. Skip it only if `lookup` finds no chunk there in the clone or in its image, and read the others from the clone:

```stet
import local/thinpool { Pool, VolumeId }

// Saves each stretch of a volume that may have data. The rest is zeros.
fn back_up(pool: Pool, volume: VolumeId, save: fn(Int, [u8])) {
  usage = pool.volume_usage(volume)
  for offset in 0..usage.size by pool.chunk_size {
    in_image = usage.clone_of is some(image)
      and offset < pool.volume_usage(image).size
      and pool.lookup(image, offset) is not none
    if in_image or pool.lookup(volume, offset) is not none {
      save(offset, pool.read(volume, offset, min(pool.chunk_size, usage.size - offset)))
    }
  }
}
```

This works for any volume, as long as the pool doesn't change while it runs. **Writes that still wait aren't in the backup,** since no read shows them. To include them, first give the pool space until their tickets have finished.

## Resizing
- Growing works however full the pool is. What a shrink gave up never comes back, and the added bytes don't count as discarded.
- A shrink frees each chunk that's wholly past the new end, and the one that the end falls in if all that's left of it has been discarded.
- A shrink wins over a write that still waits past the new end, as a later discard does. The write keeps its bytes before the end, and finishes as `:written` once it lacks no chunk.

## When the pool runs dry
- No call blocks. A write stores at once each part that has a chunk or may take one, and the pool keeps a copy of the rest. Until those parts are stored, they read as zeros, or in a clone as the image's bytes that it hasn't discarded.
- Space that's added, or freed by a discard, a shrink, a deletion or a lower reservation, goes to the oldest waiting write during that same call. A chunk that's freed within a reservation stays with its volume.
- Later writes and discards win over a write that's still waiting. If a chunk that it waits for is wholly discarded, it no longer needs that chunk, and can finish as `:written` without it.
- Nothing limits the data that waits, so watch `usage().waiting_bytes` and `waiting_writes`, and slow your writers down. Each write that waits takes about 150 bytes for its ticket, and finished tickets are kept until you take them.
- Apart from its tickets, a chunk that waits takes no more memory than it will once it's stored, and giving it space moves no data, except for **an allowance of 4 KiB and 1/4096 of the chunk.** That's 4,112 bytes for a chunk of 64 KiB, and 260 KiB for the largest. Writing the same bytes again while they wait takes only a ticket.
- The allowance lets a few small writes wait without taking pages or a table. If a chunk's first write has less than about 1 KiB and 1/4096 of the chunk, its bytes are kept apart, as are the writes and discards that follow. Once those fill the allowance, or the written bytes are in more than 128 pieces, they're moved to pages, and wait there.

A `Pool` has one owner. To use it from several tasks, put it behind a `shared port`, as tests/tenants.tests does.

## Speed
slow/hosting_day.stet makes 20 million calls on 200 volumes, in a pool that grows from 1 to 2 GiB with up to 25,000 writes waiting. These times are from a shared machine, where they varied by a factor of two. Run one after the other, the tuned pool was about 2.3 times as fast as the first one.

| Chunks | Time in the pool | Before tuning | Peak memory | Before tuning |
|-|-|-|-|-|
| 4 KiB | 12 to 29 s | 43 to 71 s | 2,795 MiB | 2,930 MiB |
| 64 KiB | 10 to 28 s | 32 to 60 s | 1,126 MiB | 2,664 MiB |

More than half of that time goes to moving the data to and from main memory, and nearly all of the memory is the data, stored or waiting.

- **Pages.** A chunk of up to 4 KiB is one page. A larger one is kept as pages of that size, and only those that have data take memory. So a first write of one byte takes at most a page and a table of 1/1024 of the chunk, which for the largest is 1 MiB and took about 0.3 ms. Memory that's freed is reused by the pool, and isn't given back to the system. The device has room for 2^32 - 2 pages, stored or waiting, which is 16 TiB of the usual ones. Beyond that it panics, as it would if memory ran out.
- **The mapping.** Each volume has its own B-tree, which takes about 15 bytes a chunk, or 20 if the volume has ever had room for 2^31 chunks or more. Discards can leave it at nearly twice that. A chunk of several pages also has 4 bytes for each, which `mapping_bytes` leaves out. Chunks that wait are in the tree too. With a million chunks assigned, a random lookup took 200 to 400 ns, and usually as long with 250,000 writes waiting. test/scale.stet prints such times.
- **Waiting.** A write that waits is copied once, unless it's within its chunk's allowance. Those are copied again, by the call that gives the chunk space, even if that's a small discard, or by the request that outgrows the allowance. That happens once for a chunk, and took at most 6 ms, with a chunk of 1 GiB and 16,000 separate discards. test/waiting_memory.stet measures the peaks with large chunks.
- **Small discards.** A discard of part of a page, or a write after one, takes time in proportion to the separate discarded stretches in that page. Discarding every other byte of a 64 KiB chunk, and then the rest, took about 0.4 µs a byte. A larger chunk costs no more once it's assigned, wherever its volume ends. One that waits with only tiny writes has a single record of up to about 16,000 stretches, and the worst order then took about 9 µs a call, with chunks of 1 GiB.
- **Long discards and deletions.** They pay for the chunks and data that they reach. In a chunk, one step covers each 2 MiB that was never written or is already discarded. They go page by page only through the 2 MiB at either end of the range, and any that has had a write or part of a discard since it was last covered whole. Discarding or deleting all of a nearly empty chunk of 1 GiB took about 6 µs. test/empty_stretches.stet prints such times.
- **Clones.** Nothing is copied from an image, even by a chunk's first write. A clone keeps a sorted record of the stretches that it has written or discarded where its image has chunks, and a read takes the rest from the image, with one search for each stretch in its range. Each separate stretch takes 16 to 32 bytes, or twice that if it was discarded, which `mapping_bytes` leaves out. Stretches merge when they touch, so a request that covers many pays once to remove each. With 131,072 of them, a request of one byte took 0.3 to 1.2 µs. test/clones.stet prints such times.
- **Resizing.** A shrink costs up to twice what a discard of the rest would, and giving up nearly all of an empty chunk of 1 GiB took about 11 µs. No data is copied, except the rest of one small waiting write that the end cuts through. It doesn't go over the waiting writes that it leaves whole. The first time that a volume grows to 2^31 chunks or more, its B-tree is rebuilt, which took 0.3 s for a million chunks. test/resizing.stet and test/waiting_time.stet print such times.

## What's proved
These are proved of the pool's public calls, for every pool and all arguments. Each is the proved part of the rule with that number in NOTES.md. No rule's promise about time, or about the memory that a call takes, is proved.

In these rules, a volume's bytes include the writes that still wait. A read shows such a write only once it has a chunk, so any call that adds or frees space can change what a read returns there.

1. **Your bytes.** A write changes just its own bytes, and a discard zeros just its own. No other call changes a byte that's still in a volume, and a new volume is all zeros, unless it's a clone. A read returns those bytes, or zeros where there's no assigned chunk, except where a clone's image shows. No two chunks share any storage. A deleted volume's id is never given out again.
   - A clone starts with its image's bytes and no chunk. After any series of calls on any volumes, resizes included, it reads as a full private copy of the image would, except in a chunk that waits. There it reads the image's bytes that it has never discarded, and otherwise zeros. `source` gives the answer described under Calls, and a byte that's a hole reads as zero. A chunk that a backup skips, as described under Backups, reads as all zeros. The loop that copies the others is only tested.
   - A resize changes one volume's size, and no reservation. Every byte that any volume keeps is as it was, and those that are added are zeros. A shrink takes just the chunks that a discard of the rest would.
2. **Reservations.** The free chunks always cover every unused reservation at once, so no volume gets a chunk that's reserved for another. Only `add_chunks` changes the pool's size. A write never waits if its volume's unused reservation covers every chunk that it reaches.
3. **Freeing.** A discard takes away a chunk that it reaches exactly when every byte of the volume in that chunk has then been discarded, and not written since. Only the discards since the volume last took that chunk, or began to wait for it, count: freeing a chunk forgets its discards. Only shrinking or deleting the volume takes one otherwise. In each case, the pool then counts it as free.
4. **Overwrites.** Except on an image, a write to chunks that are all assigned returns `:done`.
5. **Order.** After every call, a write waits only if there's no free chunk that its volume may use. Waiting chunks get space in the order of the writes that first wanted them, except that a volume that discards or shrinks may pass other volumes within its own reservation.
6. **Waiting writes.** A write that waited never undoes a later write or discard. Its ticket waits exactly until each chunk that it lacks is assigned, wholly discarded, freed by a shrink or deleted. `take_finished` then returns it exactly once. So a finished write's bytes may have been discarded or cut off without ever being stored.
7. **The mapping.** Each volume's B-tree finds exactly what was put in it, stays balanced and never loses a node. Every node but its root has a minimum of its slots in use. The code sets that minimum itself, at 15 of 32, so it's only tested that the tree is compact.
8. **Small requests.** No pool has a page of more than 4 KiB, or a table of pages of more than 1 MiB. How many of them a request takes is only tested.
9. **Long reads.** `read` never returns more than 1 GiB.
10. **Images.** An image refuses every write, discard and resize, no write waits for one, and it's there for as long as it has a clone. Until it's deleted, it reads the same after any series of calls.
11. **Clones.** A clone starts with no chunk, and all that 2 to 9 above say holds for clones too.
12. **Room to resize.** Whether a resize is refused doesn't depend on the pool's free chunks, and growing takes no chunk.

Making a pool, creating, sealing, cloning, resizing or deleting a volume, reserving, adding chunks, writing, discarding, reading and looking up are each refused exactly when their arguments call for it, and a refusal changes nothing. `usage` and `volume_usage` report the true counts of chunks that are used, reserved and available.

The claims are at the top of each call in thinpool.stet, and terms.stet defines their words. proved.stet has twelve rules about harm that make the real calls, such as that a write reads back and never shows up in another volume. The rest of the proof is in core/, core/proofs/ and proofs/.

**Where the proofs stop.** They're about calls that return. It isn't proved that a call ends or that it doesn't panic, so that part of "overwriting always works" is only tested. Indexes and arithmetic that the compiler can't prove safe are checked at run time, as is the limit on pages.

These are only tested:
- Time, and the mapping's size in bytes. test/scale.stet runs pools of a million chunks. It fails if a lookup costs more than 12 binary searches of a sorted list, whether or not writes wait, or if the mapping takes more than 21 bytes a chunk after random writes. test/small_requests.stet checks that small requests stay cheap in large chunks, in six orders, and in 2,000 random pools and volumes, and as many clones. test/clones.stet measures 10,000 clones, first writes to chunks of 1 GiB, and scattered small requests. test/resizing.stet resizes between one byte and 2^63 - 1, and with a million chunks.
- That resizing, discarding and deleting don't stall the pool (rule 12 in NOTES.md). test/waiting_time.stet compares random calls past waiting writes with the same calls past stored ones, and test/empty_stretches.stet compares random long calls in chunks of 1 GiB and of 4 MiB.
- That a waiting chunk stays within its allowance, and that writing its bytes again takes no more (rule 13). thinpool.tests counts that after random requests.
- That `read` takes no memory but its answer, and none if it's refused. test/long_reads.stet measures that at the longest read.
- That the pages and tables of waiting chunks are in proportion to the requests, and that otherwise a request of one byte takes at most a page and a table.
- That every page, table and record of discards that's no longer needed is given back.
- A finished ticket's outcome, and the order in which `take_finished` lists them.
- Which `Problem` a refusal has, and what `usage` says of the writes that wait.
- Which free chunk is assigned next, and the order of the chunks within one write.

tests/byte_model.tests compares the whole pool with a model of every byte after each of many random steps by three volumes, or by five with images and clones, where the model's clone is a full copy, both with and without resizes. tests/chunk_model.tests compares it with a model of each chunk at real chunk sizes, down to the numbers of chunks and tickets. Both also audit the pool's insides, for anything that has leaked or has two owners. slow/hosting_day.stet checks a checksum of the day's answers against the first pool's.
