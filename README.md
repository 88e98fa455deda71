# thinpool
Most virtual disks are never filled, so this package lets many of them share one smaller device, which is simulated in memory. A volume gets a chunk of the device when that part of it is first written, and gives the chunk back when all of it has been discarded. A volume can reserve chunks, grow, shrink, or start as a clone of a shared image. When the pool runs dry, writes wait in order until there's space.

## Getting started
Add the package to your project with `stet add PATH/TO/THIS/FOLDER local/thinpool`. This program promises two volumes a tebibyte each, in a pool of one chunk.

```stet
import local/thinpool { Pool }

fn main() {
  var pool = Pool.new(chunk_size: 65_536, chunks: 1)
  database = pool.create_volume(1 << 40, reserved_chunks: 1)
  scratch = pool.create_volume(1 << 40)

  // The only chunk is reserved for the database.
  if pool.write(scratch, 0, "hello") is :waiting(ticket) {
    Console.print("ticket {Int(ticket)} waits")  // ticket 1 waits
  }

  if pool.write(database, 1 << 30, "rows") is :done { Console.print("the database didn't wait") }

  pool.add_chunks(1)
  for finished in pool.take_finished() {
    Console.print("ticket {Int(finished.ticket)}: {finished.outcome.name}")  // ticket 1: written
  }

  Console.print(pool.read(scratch, 0, 5).utf8_lossy())  // hello
}
```

**A volume's id works only with the pool that it came from.** Every pool numbers its volumes from 0, so another pool's id can read, change or delete a stranger's volume, and the call won't be refused.

A `Pool` has one owner. To use it from several tasks, put it behind a `shared port`, as tests/tenants.tests does.

## Calls
Offsets, lengths and sizes are in bytes, and needn't be aligned. Capacity and reservations are in chunks. A call that's refused fails with a `Problem`, and changes nothing.

| Call | What it does |
|-|-|
| `Pool.new(chunk_size, chunks)` | Makes a pool. |
| `add_chunks(chunks)` | Makes the pool larger. |
| `create_volume(size, reserved_chunks)` | Makes a volume that reads as zeros. A reservation needs that many free, unreserved chunks. |
| `write(volume, offset, data)` | Returns `:done`, or `:waiting(ticket)`. |
| `take_finished()`, `is_waiting(ticket)` | Say which writes have stopped waiting. |
| `read(volume, offset, length)`, `read_into(volume, offset, edit buffer)` | Read what's stored. |
| `discard(volume, offset, length)` | Makes a range read as zeros, and frees each chunk whose bytes have all been discarded, in one call or in several. |
| `set_reservation(volume, chunks)` | Changes a reservation. The chunks that the volume has count toward it. |
| `resize(volume, size)` | Grows or shrinks a volume. It fails with `read_only`, `negative_size`, `smaller_than_image` or `reservation_exceeds_volume`, in that order. |
| `delete_volume(volume)` | Frees its chunks and its reservation. Its waiting writes finish as `:volume_deleted`. An image that has a clone fails with `image_in_use`. |
| `seal(volume)` | Makes a volume an image, for good, and ends its reservation. It fails with `is_a_clone`, or with `writes_waiting` while a write to it waits. |
| `create_clone(image, size, reserved_chunks)` | Makes a volume that starts with an image's bytes, and zeros after them. It fails with `not_an_image` or `smaller_than_image`, and then as `create_volume` can. |
| `lookup(volume, offset)` | Returns the number of the device's chunk that holds a byte, or none if the volume has no chunk of its own there. |
| `source(volume, offset)` | Returns `:own(chunk)` where a lookup finds one, `:image(chunk)` for a byte in the image's chunks that the clone has never discarded, and otherwise `:hole`. |
| `usage()`, `volume_usage(volume)` | Report the space that's used, reserved and waited for. |

### When the pool runs dry
No call blocks. A write stores at once each part that has a chunk or may take one, and the pool keeps a copy of the rest. Reads don't show that rest until it has its chunks.

Space that's added or freed goes to the oldest waiting write during that same call. A waiting chunk keeps the place in line of the first write that wanted it. Reserved space stays with its volume, so a write within a reservation passes those that wait.

Later writes, discards and shrinks win over a write that still waits. A write can therefore finish as `:written` though its bytes were discarded or cut off before they were stored.

**Nothing limits the data that waits,** so watch `usage().waiting_bytes` and `waiting_writes`, and slow your writers down.

### Resizing
Growing works however full the pool is, and adds zeros that don't count as discarded. Shrinking discards all that's past the new end, and that never comes back. It frees the chunk that the new end falls in only if all that's left of it has been discarded. A volume keeps its id, its reservation and its image.

### Images and clones
To share a volume's bytes, write them, `seal` the volume, and call `create_clone` for each user. The image then refuses any write, discard, resize or change of reservation with `read_only`. A clone takes, waits for and frees chunks as any volume does, and only its own count toward its reservation. A discard in a clone hides the image's bytes for good.

### Backups
In a clone, `:hole` and `:image` speak for one byte, and not for its chunk. If the image has "ABCD" and the clone has discarded byte 0, that byte is a hole, but the chunk still reads "BCD" after it. So skip a chunk only if `lookup` finds none there in the clone or in its image:

```stet
import local/thinpool { Pool, VolumeId }

// Saves each stretch of a volume that may have data. The rest is zeros.
fn back_up(pool: Pool, volume: VolumeId, save: fn(Int, [u8])) {
  usage = pool.volume_usage(volume)
  for offset in 0..usage.size by pool.chunk_size {
    in_image = usage.clone_of is some(image)
      and offset < pool.volume_usage(image).size
      and pool.lookup(image, offset) is not none
    if in_image or pool.lookup(volume, offset) is not none {
      save(offset, pool.read(volume, offset, min(pool.chunk_size, usage.size - offset)))
    }
  }
}
```

This works for any volume, as long as the pool doesn't change while it runs. **Writes that still wait aren't in the backup.** To include them, first give the pool space until their tickets have finished.

## Limits
- A chunk has from 1 to 4,096 bytes, or a multiple of 4,096 up to 1 GiB. Any other size fails with `bad_chunk_size`.
- A pool has up to 2^32 chunks, and a volume up to 2^63 - 1 bytes.
- A `read` of more than 1 GiB fails with `read_too_long`. `read_into`, `write` and `discard` have no limit on length.
- The device has room for 2^32 - 2 pages, stored or waiting, which is 16 TiB of the usual ones. Beyond that it panics, as it would if memory ran out.

## Costs to plan for
### Memory
- **Data.** A chunk of up to 4 KiB is one page, and a larger one is kept as pages of that size. Only the pages that have data take memory. A first write of one byte takes at most a page and a table of 1/1024 of the chunk. The pool reuses the memory that it frees, and doesn't give it back to the system.
- **The mapping.** Each volume's B-tree takes about 15 bytes for each chunk that's assigned or waiting, or 20 if the volume has ever had room for 2^31 chunks. Discards can leave it at nearly twice that. `mapping_bytes` reports this, and leaves out the tables.
- **Tickets.** Each write that waits takes about 150 bytes, and finished tickets are kept until you take them.
- **Waiting data.** Apart from its tickets, a chunk that waits takes no more memory than it will once it's stored, except for **an allowance of 4 KiB and 1/4096 of the chunk.** That's 4,112 bytes for a chunk of 64 KiB, and 260 KiB for the largest. Writing the same bytes again while they wait takes only a ticket. Scattered tiny writes can each take a page, so `waiting_bytes` can be far below their memory.
- **Clones.** Nothing is copied from an image. But a clone records each separate stretch that it has written or discarded where its image has chunks. Each takes 16 to 32 bytes, or twice that if it was discarded, and no call reports them.
- **Reads.** `read` takes memory for its whole length, even where there's no chunk.

### Time
These times are from a shared machine, where they varied by a factor of two.

- **Usual calls.** With a million chunks assigned, a lookup takes 200 to 400 ns, whether or not writes wait. A first write to a chunk of 1 GiB takes about 0.3 ms. slow/hosting_day.stet makes 20 million mixed calls in 10 to 30 s.
- **Outgrowing the allowance.** If a waiting chunk's first write has less than about 1 KiB and 1/4096 of the chunk, it's kept apart from the pages, as are the writes and discards that follow. They're stored when they fill the allowance or are in more than 128 pieces, or when the chunk gets space. The call that causes this pays for it, even if it's a small discard. That happens once for a chunk, and took at most 6 ms. Giving a chunk space moves no other data.
- **Small discards.** A discard of part of a page takes longer the more separate stretches that page has had discarded. The worst orders took about 0.4 µs a call, or 9 µs in a waiting chunk of 1 GiB.
- **Long discards, shrinks and deletions.** They pay for the chunks and data that they reach, and one step for each empty 2 MiB of those chunks. Giving up a nearly empty chunk of 1 GiB takes about 10 µs.
- **Growing.** The first time that a volume grows to 2^31 chunks or more, its B-tree is rebuilt, including the chunks that wait. That took 0.3 s for a million chunks.

## What's proved
These are proved of the public calls, for every pool and all arguments. Each is the proved part of the rule with that number in NOTES.md, and holds for clones too. Here a volume's bytes include its waiting writes, which a read shows only once they have chunks.

1. **Your bytes.** A write changes just its own bytes, a discard zeros just its own, and no other call changes a byte that's still in a volume. A new volume is all zeros unless it's a clone, and growing adds zeros. A read returns those bytes where there's an assigned chunk, and elsewhere zeros, or the image's bytes that a clone has never discarded. After any series of calls, a clone reads as a full private copy of its image would, except in a chunk that waits. No two chunks share any storage, and a deleted volume's id is never given out again.
2. **Reservations.** The free chunks always cover every unused reservation at once. A write never waits if its volume's unused reservation covers every chunk that it reaches. Only `add_chunks` changes the pool's size.
3. **Freeing.** A discard frees a chunk that it reaches exactly when every byte of the volume in that chunk has then been discarded, and not written since. Only the discards since the volume last took that chunk, or began to wait for it, count. A shrink frees just the chunks that a discard of the rest would, and only deleting the volume frees one otherwise.
4. **Overwrites.** Except on an image, a write to chunks that are all assigned returns `:done`.
5. **Order.** A write waits only if there's no free chunk that its volume may use. Waiting chunks get space in the order of the writes that first wanted them, except that a volume that discards or shrinks may pass others within its own reservation.
6. **Waiting writes.** A write that waited never undoes a later write or discard. Its ticket waits exactly until each chunk that it lacks is assigned or freed, and `take_finished` then returns it exactly once.
7. **The mapping.** Each B-tree finds exactly what was put in it, stays balanced and never loses a node. Every node but its root has the minimum of entries that the code sets.
8. **Small requests.** No page has more than 4 KiB, and no table more than 1 MiB.
9. **Long reads.** `read` never returns more than 1 GiB.
10. **Images.** An image refuses every write, discard and resize, and is there for as long as it has a clone. Until it's deleted, it reads the same after any series of calls.
11. **Clones.** A new clone has no chunk, and a discard never gives a volume a chunk that it wasn't waiting for.
12. **Resizing.** A resize changes one volume's size, and no reservation. Whether it's refused doesn't depend on the free chunks, and growing takes no chunk.

It's also proved that each call is refused exactly when its arguments call for it, and that a refusal changes nothing. The counts of used, reserved and available chunks are true. `lookup` and `source` answer as described, a hole reads as zero, and the backup above skips only zeros.

## What's only tested
The proofs are about calls that return. It's only tested that a call ends and doesn't panic, and the indexes and arithmetic that the compiler can't prove safe are checked at run time. These are only tested too:

- Every promise about time is only tested, including those in rules 7, 8 and 12. So are the mapping's size in bytes and the memory that a call takes.
- Tests check that a waiting chunk stays within its allowance (rule 13), and that every page, table and record that's no longer needed is given back.
- Tests check which `Problem` a refusal has, which free chunk is assigned next, the outcomes and order of finished tickets, and what `usage` says of the writes that wait.
- The backup's loop, which copies the chunks that it doesn't skip, is only tested.

## The files
| Where | What's there |
|-|-|
| thinpool.stet | The public calls, each with its claims at the top. terms.stet defines the words that those use. |
| proved.stet | Proved rules about harm, which make the real calls, such as that a write never shows up in another volume. |
| core/ | The private code. A request goes through pool.stet, volume.stet, chunks.stet and store.stet, in that order. The B-trees are in forest.stet, and the waiting writes in backlog.stet. |
| proofs/ | The lemmas about the whole pool. `stet prove` saves its long searches in proofs/found/. |
| core/proofs/ | The lemmas about single modules of core/, such as the store or the B-trees. |
| tests/ | Tests of the calls' answers, which `stet test` runs. Two models get random calls beside the pool. byte_model.tests keeps every byte of tiny volumes, and chunk_model.tests keeps whole chunks at real sizes. Any other .tests file tests the insides of the module beside it. |
| test/ | Programs that measure time and memory at full size, which `stet test --scripts` builds and runs. |
| slow/ | A busy day's benchmark, which also checks its answers. It's run by hand, as its first lines say. |
| demo/ | A longer example. Run it with `stet build demo/main.stet -o tmp/demo && tmp/demo`. |
| SPEC.md, NOTES.md | The owner's brief, and the rules that must always hold. |
