# Notes

## Rules that must always hold
They hold for every volume, including a clone.

1. I read back what I last wrote, once it has a chunk, and zeros where I discarded or where my volume grew. Elsewhere I read zeros, or my image's bytes if my volume is a clone. So apart from writes that still wait, a clone reads exactly as a full private copy of its image would. No resize changes the data that I keep, and I never see anyone else's bytes.
2. Nobody else can use the space that's reserved for me, so a write within my reservation never waits.
3. I lose a chunk only when I've discarded all of it that's inside my volume, shrunk the volume to end before it or deleted the volume, and then the pool does get it back. Freeing a chunk forgets its discards, so only those count that came since I last took it or began to wait for it.
4. Overwriting a chunk that I already have always works at once, however full the pool is, unless I've sealed my volume.
5. A write waits only while there's no space that it may use, and new space goes to whoever has waited longest.
6. A write that waited is never lost unless I delete its volume, and never undoes a write, a discard or a shrink that came after it.
7. Lookups stay quick and the mapping stays small, whatever the order of writes and discards, and however many writes wait.
8. In any pool that I was allowed to make, a small write or discard stays cheap in time and memory, whatever the order of the requests. The request that takes a waiting chunk past its allowance counts as cheap. The one exception is that a call that gives a chunk space may pay for storing the tiny writes that waited for it, even if that call is a small discard.
9. No length that a tenant asks to read makes the pool take more than 1 GiB for the answer, and a refusal changes nothing.
10. An image never changes, and is there for as long as it has a clone. Nothing done to one clone shows in another.
11. A clone pays only for its own chunks. Making a clone or discarding in one takes no chunk.
12. A volume of any size can be resized without the pool having room for a copy, in a time that may depend on its chunks, but not on either size. Resizing, discarding and deleting never stall the pool over bytes that I never wrote or have already discarded, or over waiting writes that they leave whole. But the one rebuilding of a volume's B-tree may pay for its chunks that wait.
13. Apart from its tickets and the allowance that README.md gives, a chunk that waits takes no more memory than it will once stored, and giving it space moves no data. Writing the same bytes again while they wait costs me only a ticket, beyond that allowance. A few small writes that wait take little memory.

## Other rules
- A byte that was never written doesn't count as discarded, so writing 10 bytes of a larger chunk and discarding those 10 keeps the chunk.
- A write takes a chunk even if it's all zeros, or if a clone's image has the same bytes there. An empty write takes none.
- A write that spans several chunks asks for them from its lowest offset up.
- The chunk that was freed last is the next to be assigned, and a discard frees its chunks from the lowest offset up.
- A reservation can't be more than the volume could ever use. For a clone that's its whole size, since it may come to own every chunk.
- If a call has several faults, `bad_chunk_size` comes before any Problem about the number of chunks, and `no_such_volume` comes before `read_only`. A `read` checks for `no_such_volume` first, then `outside_volume`, and then `read_too_long`.
- A source of `own` holds for the byte's whole chunk, even where a clone hasn't changed it. A byte that's `own` or `image` may still read as zero.
- A write goes on waiting for a chunk that's partly discarded, or that a new end falls in. `waiting_bytes` still counts its bytes in that chunk, even if they're all discarded or past the end.
