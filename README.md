# thinpool
A storage pool that promises its volumes more room than it has. A volume gets a chunk of the simulated, in-memory device when that part of it is first written, and gives it back when all of it is discarded. Volumes can reserve chunks. When the pool runs dry, writes wait in order until there's space.

Add it to your project with `stet add PATH/TO/THIS/FOLDER local/thinpool`.

```stet
import local/thinpool { Pool }

fn main() {
  var pool = Pool.new(chunk_size: 65_536, chunks: 1)
  database = pool.create_volume(1 << 40, reserved_chunks: 1)
  scratch = pool.create_volume(1 << 40)

  // The only chunk is reserved for the database.
  if pool.write(scratch, 0, "hello") is :waiting(ticket) {
    Console.print("ticket {Int(ticket)} waits")
  }

  if pool.write(database, 1 << 30, "rows") is :done { Console.print("the database didn't wait") }

  pool.add_chunks(1)
  for finished in pool.take_finished() {
    Console.print("ticket {Int(finished.ticket)}: {finished.outcome.name}")
  }

  Console.print(pool.read(scratch, 0, 5).utf8_lossy())  // hello
}
```

demo/main.stet is a longer example. Build and run it with `stet build demo/main.stet -o tmp/demo && tmp/demo`.

## Calls
Offsets, lengths and sizes are in bytes, and needn't be aligned. Capacity and reservations are in chunks. A call that's refused fails with a `Problem`, and changes nothing.

| Call | What it does |
|-|-|
| `Pool.new(chunk_size, chunks)` | Makes a pool of up to 2^32 chunks. It takes memory only for the pages that are written. |
| `add_chunks(chunks)` | Makes the pool larger. |
| `create_volume(size, reserved_chunks)` | Makes a volume of any size, which reads as zeros. A reservation needs that many free, unreserved chunks. |
| `set_reservation(volume, chunks)` | Changes a reservation. The chunks that the volume has count toward it. |
| `delete_volume(volume)` | Frees its chunks and its reservation. Its waiting writes finish as `:volume_deleted`. |
| `write(volume, offset, data)` | Returns `:done`, or `:waiting(ticket)`. |
| `take_finished()`, `is_waiting(ticket)` | Say which writes have stopped waiting. |
| `read(volume, offset, length)`, `read_into(volume, offset, edit buffer)` | Read what's stored. They never wait. |
| `discard(volume, offset, length)` | Makes a range read as zeros, and frees each chunk whose bytes have all been discarded, in one call or in several. |
| `lookup(volume, offset)` | Returns the number of the device's chunk that holds a byte, or none. |
| `usage()`, `volume_usage(volume)` | Report the space that's used, reserved and waited for. |

## When the pool runs dry
- No call blocks. A write stores at once each part that has a chunk or may take one, and the pool keeps a copy of the rest. Until those parts are stored, they read as zeros.
- Space that's added, or freed by a discard, a deletion or a lower reservation, goes to the oldest waiting write during that same call. A chunk that's freed within a reservation stays with its volume.
- Later writes and discards win over a write that's still waiting. If a chunk that it waits for is wholly discarded, it no longer needs that chunk, and can finish as `:written` without it.
- Nothing limits the data that waits, so watch `usage().waiting_bytes` and slow your writers down. That data is kept in whole pages, as it will be once it's stored, unless a chunk has had only writes of less than about a quarter of a page. Finished tickets are kept until you take them.

A `Pool` has one owner. To use it from several tasks, put it behind a `shared port`, as tests/tenants.tests does.

## Speed
slow/hosting_day.stet makes 20 million calls on 200 volumes, in a pool that grows from 1 to 2 GiB with up to 25,000 writes waiting. These times are from a shared machine, where they varied by a factor of two. Run one after the other, the tuned pool was about 2.3 times as fast as the first one.

| Chunks | Time in the pool | Before tuning | Peak memory | Before tuning |
|-|-|-|-|-|
| 4 KiB | 12 to 29 s | 43 to 71 s | 2,795 MiB | 2,930 MiB |
| 64 KiB | 10 to 28 s | 32 to 60 s | 1,126 MiB | 2,664 MiB |

More than half of that time goes to moving the data to and from main memory, and nearly all of the memory is the data, stored or waiting.

- **Pages.** A chunk whose size is a multiple of 4 KiB is kept as pages of that size, and only those that have data take memory. Any other chunk is one page, which a first write has to clear. Memory that's freed is reused by the pool, and isn't given back to the system. The device has room for 2^32 - 2 pages, stored or waiting, which is 16 TiB of the usual ones. Beyond that it panics, as it would if memory ran out.
- **The mapping.** Each volume has its own B-tree, which takes about 15 bytes a chunk, or 20 if the volume has room for 2^31 chunks or more. A chunk of several pages also has 4 bytes for each, which `mapping_bytes` leaves out. Chunks that wait are in the tree too. With a million chunks assigned, a random lookup took 200 to 400 ns, and usually as long with 250,000 writes waiting. test/scale.stet prints such times.
- **Waiting.** A write that waits is copied once, and giving it space moves no data, unless it was tiny.
- **Small discards.** A discard of part of a page, or a write after one, takes time in proportion to the separate discarded stretches in that page. Discarding every other byte of a 64 KiB chunk, and then the rest, took about 0.4 µs a byte.

## What's proved
These are proved of the parts in core/ that make each decision:
- **Reservations.** The count of free chunks always covers every unused reservation at once. A volume has room for exactly its unused reservation plus the free chunks that nobody has reserved, and charging it for some of those leaves every other volume's counts as they were. That it's charged for no more is checked on every call.
- **Old bytes.** The routine that prepares a newly assigned page leaves only the new data and zeros in it.
- **Discards.** The record of discards within a page says that the page is all discarded exactly when every byte of it has been recorded as discarded, and not as written since. The test of a chunk's table of pages passes exactly when every page is marked as discarded. Keeping those marks is only tested.

And a range is accepted exactly when it's inside its volume.

The rest is only tested: the B-trees, the handing out of chunks and pages, the order of waiting writes, that overwrites always work, and that the pool calls those proved parts at the right times and with the right ranges. tests/model.tests compares the whole pool with a model of every byte after each of many random steps by three volumes. tests/plain.tests compares it with a plain version at real chunk sizes, down to the numbers of chunks and tickets. test/scale.stet checks pools of a million chunks, and slow/hosting_day.stet checks a checksum of the day's answers against the first pool's. Indexes and arithmetic that the compiler can't prove safe are checked at run time.
