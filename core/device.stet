// The simulated device's memory: numbered pages of bytes. As on a real disk, a page that's released
// keeps its bytes, so they have to be cleared before it gets a new owner.

import ./numbers { Numbers }

// Memory comes in slabs of up to about this size, which grow as pages are first used. So a large
// device costs nothing until it's written. A list this large is nearly all in huge pages.
const default_slab_size = 512 << 20

// Pages have the numbers below this, which leaves two that can stand for having no page.
pub const page_limit: u32 = 0xffff_fffe

pub type Device {
  pub readonly page_size: Size,
  slab_shift: Int,  // A slab holds 2 ^ slab_shift pages.
  slabs: List<List<u8>> = [],
  pub readonly numbers: Numbers = Numbers.new(),
}
  claim @page_size > 0 and 0 <= @slab_shift < 57 and @numbers.touched <= page_limit

// One byte of a page. Memory that the device hasn't taken yet will start out as zeros.
pub spec fn Device.byte(self, page: u32, at: Int) -> u8 {
  slab_size = 1 << @slab_shift
  slab = @slabs.get(page / slab_size) else return 0
  slab.get(page % slab_size * @page_size + at) else 0
}

pub spec fn Device.changed_only(self, page: u32, before: Device) -> Bool {
  @page_size == before.page_size and every other: u32, at: Int {
    if other != page and 0 <= at < @page_size { @byte(other, at) == before.byte(other, at) }
  }
}

pub fn Device.new(page_size: Size, slab_size: Size = default_slab_size) -> Device {
  require page_size > 0
  claim result.page_size == page_size and result.numbers.is_sound() and result.numbers.touched == 0

  Device { page_size, slab_shift: u64(slab_size / page_size / 2).bit_width() }
}

fn Device.bytes(self, page: u32) -> edit [u8] {
  start = (Int(page) & ((1 << @slab_shift) - 1)) * @page_size
  @slabs[Int(page) >> @slab_shift][start..start + @page_size]
}

pub inline fn Device.read(self, page: u32, offset: Size, edit out: [u8]) {
  claim every at in 0..out.size { out[at] == @byte(page, offset + at) }

  out.copy_from(@bytes(page)[offset..offset + out.size])
}

// Returns a page that isn't in use, with `data` at `offset` and zeros everywhere else.
pub fn Device.allocate(edit self, offset: Size, data: [u8]) -> u32 {
  require offset + data.size <= @page_size

  // Nothing of what the page held is left, and no other page is touched.
  claim every at in 0..@page_size {
    @byte(result, at) == if offset <= at < offset + data.size { data[at - offset] } else { 0 }
  }

  claim @changed_only(result, old self)

  // Nobody else has the page.
  claim not (old @numbers).is_in_use(result)
  claim if (old @numbers).is_sound() {
    @numbers.is_sound() and result < page_limit and every page: Int {
      @numbers.is_in_use(page) == ((old @numbers).is_in_use(page) or page == result)
    }
  }

  if @numbers.next() == @numbers.touched { @add_page() }
  page = @numbers.take_next()
  prefetch(@bytes(page))
  initialize(edit @bytes(page), offset, data)
  page
}

pub fn Device.overwrite(edit self, page: u32, offset: Size, data: [u8]) {
  claim every at in 0..@page_size {
    @byte(page, at)
      == if offset <= at < offset + data.size {
        data[at - offset]
      } else {
        (old self).byte(page, at)
      }
  }

  claim @changed_only(page, old self) and @numbers == old @numbers

  edit bytes = @bytes(page)[offset..offset + data.size]
  prefetch(bytes)
  bytes.copy_from(data)
}

pub inline fn Device.clear(edit self, page: u32, start: Size, end: Size) {
  claim every at in 0..@page_size {
    @byte(page, at) == if start <= at < end { 0 } else { (old self).byte(page, at) }
  }

  claim @changed_only(page, old self) and @numbers == old @numbers

  @bytes(page)[start..end].fill(0)
}

pub fn Device.release(edit self, page: u32) { @numbers.release(page) }

pub fn Device.pages_in_use(self) -> Int { @numbers.in_use() }

fn Device.add_page(edit self) {
  claim every page: u32, at: Int { @byte(page, at) == (old self).byte(page, at) }
  claim @numbers == old @numbers and @numbers.touched < page_limit

  if @numbers.touched == page_limit { panic("out of memory: the device has no more pages") }
  slab = @numbers.touched >> @slab_shift
  if slab == @slabs.size { @slabs.push([]) }
  @slabs[slab].grow_by(@page_size, 0)
}

// Stores miss the cache almost one at a time, so it's quicker to ask for their lines first.
inline fn prefetch(bytes: [u8]) {
  for at in 0..bytes.size by 64 { bytes.prefetch(at) }
}

// Clears only what the data won't cover, so a write of a whole page pays nothing for it.
fn initialize(edit bytes: [u8], offset: Size, data: [u8]) {
  require offset + data.size <= bytes.size

  // Nothing of what the page held is left.
  claim every at in 0..bytes.size {
    bytes[at] == if offset <= at < offset + data.size { data[at - offset] } else { 0 }
  }

  end = offset + data.size
  bytes[..offset].fill(0)
  bytes[offset..end].copy_from(data)
  bytes[end..].fill(0)
}
