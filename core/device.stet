// The simulated device: numbered chunks of bytes, held in memory. As on a real disk, a chunk that's
// released keeps its bytes, so they have to be cleared before it gets a new owner.

// Memory comes in slabs of up to about this size, which grow as chunks are first used. So a large
// device costs nothing until it's written. A list this large is nearly all in huge pages.
const default_slab_size = 512 << 20

// A chunk's number is a u32, which keeps the B-tree's entries small.
pub const max_chunks = 1 << 32

pub type Device {
  chunk_size: Size,
  slab_shift: Int,  // A slab holds 2 ^ slab_shift chunks.
  slabs: List<List<u8>> = [],
  touched: Size = 0,  // The chunks from this number on have never been used.
  released: List<u32> = [],
}

pub fn Device.new(chunk_size: Size, slab_size: Size = default_slab_size) -> Device {
  require chunk_size > 0

  Device { chunk_size, slab_shift: u64(slab_size / chunk_size / 2).bit_width() }
}

pub fn Device.bytes(self, chunk: u32) -> edit [u8] {
  start = (Int(chunk) & ((1 << @slab_shift) - 1)) * @chunk_size
  @slabs[Int(chunk) >> @slab_shift][start..start + @chunk_size]
}

// Returns a chunk that isn't in use, with `data` at `offset` and zeros everywhere else. The device
// has no end of its own, so the caller has to count chunks against the pool's capacity.
pub fn Device.allocate(edit self, offset: Size, data: [u8]) -> u32 {
  require offset + data.size <= @chunk_size

  chunk = @released.pop() else { @add_chunk() }
  prefetch(@bytes(chunk))
  initialize(edit @bytes(chunk), offset, data)
  chunk
}

pub fn Device.overwrite(edit self, chunk: u32, offset: Size, data: [u8]) {
  edit bytes = @bytes(chunk)[offset..offset + data.size]
  prefetch(bytes)
  bytes.copy_from(data)
}

pub fn Device.release(edit self, chunk: u32) { @released.push(chunk) }

fn Device.add_chunk(edit self) -> u32 {
  slab = @touched >> @slab_shift
  if slab == @slabs.size { @slabs.push([]) }
  @slabs[slab].grow_by(@chunk_size, 0)
  @touched += 1
  u32(@touched - 1)
}

// Stores miss the cache almost one at a time, so it's quicker to ask for their lines first.
inline fn prefetch(bytes: [u8]) {
  for at in 0..min(bytes.size, 4096) by 64 { bytes.prefetch(at) }
}

// Clears only what the data won't cover, so a write of a whole chunk pays nothing for it.
fn initialize(edit bytes: [u8], offset: Size, data: [u8]) {
  require offset + data.size <= bytes.size

  // Nothing of what the chunk held is left.
  claim every at in 0..bytes.size {
    bytes[at] == if offset <= at < offset + data.size { data[at - offset] } else { 0 }
  }

  end = offset + data.size
  bytes[..offset].fill(0)
  bytes[offset..end].copy_from(data)
  bytes[end..].fill(0)
}
