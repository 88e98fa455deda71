# thinpool
A storage pool that promises its volumes more room than it has. A volume gets a chunk of the simulated, in-memory device when that part of it is first written, and gives it back when all of it is discarded. Volumes can reserve chunks. When the pool runs dry, writes wait in order until there's space.

Add it to your project with `stet add PATH/TO/THIS/FOLDER local/thinpool`.

```stet
import local/thinpool { Pool }

fn main() {
  var pool = Pool.new(chunk_size: 65_536, chunks: 1)
  database = pool.create_volume(1 << 40, reserved_chunks: 1)
  scratch = pool.create_volume(1 << 40)

  // The only chunk is reserved for the database.
  if pool.write(scratch, 0, "hello") is :waiting(ticket) {
    Console.print("ticket {Int(ticket)} waits")
  }

  if pool.write(database, 1 << 30, "rows") is :done { Console.print("the database didn't wait") }

  pool.add_chunks(1)
  for finished in pool.take_finished() {
    Console.print("ticket {Int(finished.ticket)}: {finished.outcome.name}")
  }

  Console.print(pool.read(scratch, 0, 5).utf8_lossy())  // hello
}
```

demo/main.stet is a longer example. Build and run it with `stet build demo/main.stet -o tmp/demo && tmp/demo`.

## Calls
Offsets, lengths and sizes are in bytes, and needn't be aligned. Capacity and reservations are in chunks. A call that's refused fails with a `Problem`, and changes nothing.

| Call | What it does |
|-|-|
| `Pool.new(chunk_size, chunks)` | Makes a pool of up to 2^32 chunks. It takes memory only as they're first used. |
| `add_chunks(chunks)` | Makes the pool larger. |
| `create_volume(size, reserved_chunks)` | Makes a volume of any size, which reads as zeros. A reservation needs that many free, unreserved chunks. |
| `set_reservation(volume, chunks)` | Changes a reservation. The chunks that the volume has count toward it. |
| `delete_volume(volume)` | Frees its chunks and its reservation. Its waiting writes finish as `:volume_deleted`. |
| `write(volume, offset, data)` | Returns `:done`, or `:waiting(ticket)`. |
| `take_finished()`, `is_waiting(ticket)` | Say which writes have stopped waiting. |
| `read(volume, offset, length)`, `read_into(volume, offset, edit buffer)` | Read what's stored. They never wait. |
| `discard(volume, offset, length)` | Makes a range read as zeros, and frees each chunk whose bytes have all been discarded, in one call or in several. |
| `lookup(volume, offset)` | Returns the number of the device's chunk that holds a byte, or none. |
| `usage()`, `volume_usage(volume)` | Report the space that's used, reserved and waited for. |

## When the pool runs dry
- No call blocks. A write stores at once each part that has a chunk or may take one, and the pool keeps a copy of the rest. Until those parts are stored, they read as zeros.
- Space that's added, or freed by a discard, a deletion or a lower reservation, goes to the oldest waiting write during that same call. A chunk that's freed within a reservation stays with its volume.
- Later writes and discards win over a write that's still waiting. If a chunk that it waits for is wholly discarded, it no longer needs that chunk, and can finish as `:written` without it.
- Nothing limits the data that waits, so watch `usage().waiting_bytes` and slow your writers down. Finished tickets are kept until you take them.

A `Pool` has one owner. To use it from several tasks, put it behind a `shared port`, as tests/tenants.tests does.

## Speed
Each volume has its own B-tree, which takes about 15 bytes a chunk after random writes. With a million chunks assigned, a random lookup took about 150 ns, with or without 250,000 writes waiting. A small first write also has to clear the rest of its chunk, which took about 10 µs for 64 KiB. test/scale.stet prints these times.

A partial discard, or a write after one, takes time in proportion to the separate discarded stretches in its chunk. That only shows with thousands of them: discarding every other byte of a 64 KiB chunk, and then the rest, took about 6 µs a byte.

## What's proved
These are proved of the parts in core/ that make each decision:
- **Reservations.** The count of free chunks always covers every unused reservation at once. A volume is granted a chunk exactly when it's within its reservation or an unreserved chunk is free, and that leaves every other volume's counts as they were.
- **Old bytes.** The routine that prepares a newly assigned chunk leaves only the new data and zeros in it.
- **Discards.** A chunk is judged free exactly when every byte of it has been recorded as discarded, and not as written since.

And a range is accepted exactly when it's inside its volume.

The rest is only tested: the B-tree, the handing out of device chunks, the order of waiting writes, that overwrites always work, and that the pool calls those proved parts at the right times and with the right ranges. tests/model.tests compares the whole pool with a plain model after each of many random steps by three volumes, and test/scale.stet checks pools of a million chunks. Indexes and arithmetic that the compiler can't prove safe are checked at run time.
