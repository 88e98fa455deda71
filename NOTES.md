# Notes

## Open questions
- Is the request that takes a waiting chunk past its allowance still "cheap" (rule 8)? It stores what was kept apart, once for that chunk: about a table and a page or two for each of up to 129 small writes. With a chunk of 1 GiB and 16,000 separate discards, that took up to 6 ms. It's bounded whatever came before, so it isn't listed as a second exception. A lower limit on those discards would shorten it, but then fewer of them would cost a table.
- Do chunks that wait count as a volume's chunks in rule 14? For now they do. The first time that a volume grows to 2^31 chunks or more, its B-tree is rebuilt, with the chunks that wait, though that leaves their writes whole (rule 15). It happens once for a volume, and took 0.3 s for a million chunks.

## Rules that must always hold
1. I read back what I last wrote, once it has a chunk, and zeros where I discarded or where my volume grew. Elsewhere, I read zeros, or my image's bytes if my volume is a clone. I never see anyone else's bytes.
2. Nobody else can use the space that's reserved for me, so a write within my reservation never waits.
3. I lose a chunk only when I've discarded all of it that's inside my volume, shrunk the volume to end before it or deleted the volume, and then the pool does get it back. Freeing a chunk forgets its discards, so only those count that came since I last took it or began to wait for it.
4. Overwriting a chunk that I already have always works at once, however full the pool is, unless I've sealed my volume.
5. A write waits only while there's no space that it may use, and new space goes to whoever has waited longest.
6. A write that waited is never lost unless I delete its volume, and never undoes a write, a discard or a shrink that came after it.
7. Lookups stay quick and the mapping stays small, whatever the order of writes and discards, and however many writes wait.
8. In any pool that I was allowed to make, a small write or discard stays cheap in time and memory, whatever the order of the requests. The one exception is that a call that gives a chunk space may pay for storing the tiny writes that waited for it, even if that call is a small discard.
9. No length that a tenant asks to read makes the pool take more than 1 GiB for the answer, and a refusal changes nothing.
10. An image never changes, and is there for as long as it has a clone. Nothing done to one clone shows in another.
11. Apart from writes that still wait, my clone always reads exactly as a full private copy of the image would. The image's bytes never come back where I've discarded.
12. Rules 2 to 9 hold for a clone too, and the only chunks that count as mine are its own. Making a clone or discarding in one takes no chunk.
13. Resizing never changes the data that I keep, or anyone else's.
14. A disk of any size can be resized without the pool having room for a copy. The time may depend on the chunks that it has, but not on either size.
15. Resizing, discarding and deleting never stall the pool over bytes that I never wrote or have already discarded, or over waiting writes that they leave whole.
16. Apart from its tickets and the allowance that README.md gives, a chunk that waits takes no more memory than it will once stored, and giving it space moves no data. Writing the same bytes again while they wait costs me only a ticket, beyond that allowance. A few small writes that wait take little memory.

## Other rules
- A byte that was never written doesn't count as discarded. A chunk is freed only when every byte of the volume in it has been discarded, so writing 10 bytes of a larger chunk and discarding those 10 keeps it.
- A write that spans several chunks isn't all or nothing. Its parts that have a chunk, or may take one, are stored at once, and only the others wait.
- A write that its volume's reservation covers passes those that wait. The order decides who gets space that nobody has reserved.
- The data that waits has no limit. The host sees every write that waits, and it's the host's job to hold its writers back.
- A write that spans several chunks asks for them from its lowest offset up.
- A write to a chunk that's already wanted shares that chunk's place in line, and takes no other.
- A discard where there's no chunk, and no write waits, doesn't count toward freeing a chunk that's taken later. In a clone, it still hides the image's bytes for good.
- `bad_chunk_size` comes before any Problem about the number of chunks.
- A `read` checks for `no_such_volume` first, then `outside_volume`, and then `read_too_long`.
- A reservation can't be more than the volume could ever use.
- The chunk that was freed last is the next to be assigned, and a discard frees its chunks from the lowest offset up.
- A write of zeros takes a chunk like any other. An empty write takes none.
- `no_such_volume` comes before `read_only`.
- A clone's reservation is limited by its whole size, since it may come to own every chunk.
- A write to a clone takes a chunk even if the image has the same bytes there.
- A source of `own` holds for the byte's whole chunk, even where the clone hasn't changed it. In a clone, `hole` and `image` speak for that byte alone, so a backup can't skip a chunk for one `hole`. A byte that's `own` or `image` may still read as zero.
- The bytes that a volume gains by growing don't count as discarded, even if it had them before and they were discarded then.
- A shrink also frees the chunk that the new end falls in, if every byte that the volume keeps there has been discarded.
- As after a discard, a write that waits for the chunk that a new end falls in goes on waiting, and `waiting_bytes` still counts its bytes in that chunk, even if they're all past the end.
