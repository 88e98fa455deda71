// Which image each clone has, and where that image no longer shows through.
//
// Nothing is ever copied from an image. A clone's chunks are just those of an ordinary volume that
// had the same requests, and a read takes from the image whatever those requests haven't covered.

import ./ledger { VolumeId }
import ./range_set { RangeSet }

// The sets outlive the clone's chunks. They may leave out bytes where the image has no chunk.
pub type Clone {
  pub readonly image: VolumeId,
  pub readonly changed: RangeSet = RangeSet.new(),  // Ever written or discarded.
  pub readonly discarded: RangeSet = RangeSet.new(),
}
  claim every at: Int { @changed.has(at) or not @discarded.has(at) }

pub type Clones {
  by_id: Map<VolumeId, Clone> = Map(),
  counts: Map<VolumeId, Int> = Map(),  // For each image that has any.
}
  claim every image: VolumeId {
    (@counts.get(image) else 0) == @by_id.values().count(clone => clone.image == image)
  }

pub spec fn Clones.has_changed(self, volume: VolumeId, at: Int) -> Bool {
  @by_id.get(volume) is some(clone) and clone.changed.has(at)
}

pub spec fn Clones.has_discarded(self, volume: VolumeId, at: Int) -> Bool {
  @by_id.get(volume) is some(clone) and clone.discarded.has(at)
}

pub spec fn Clones.is_in_use(self, image: VolumeId) -> Bool {
  any _, clone in @by_id { clone.image == image }
}

pub spec fn Clones.keeps(self, volume: VolumeId, before: Clones) -> Bool {
  identical(@by_id.get(volume), before.by_id.get(volume))
}

// The only change is that one clone has written or discarded start..end.
pub spec fn Clones.recorded(
  self,
  volume: VolumeId,
  start: Int,
  end: Int,
  is_discard: Bool,
  before: Clones,
) -> Bool {
  (every id: VolumeId { @image_of(id) == before.image_of(id) }) and every id: VolumeId, at: Int {
    is_new = id == volume and start <= at < end
    @has_changed(id, at) == (before.has_changed(id, at) or is_new)
      and @has_discarded(id, at) == (before.has_discarded(id, at) or (is_new and is_discard))
  }
}

pub fn Clones.new() -> Clones { Clones {} }

pub fn Clones.get(self, volume: VolumeId) -> read Clone { @by_id[volume] }

pub fn Clones.image_of(self, volume: VolumeId) -> VolumeId? { @by_id.get(volume)?.image }

pub fn Clones.count(self, image: VolumeId) -> Int {
  claim result == @by_id.values().count(clone => clone.image == image)
  claim (result > 0) == @is_in_use(image)

  @counts.get(image) else 0
}

pub fn Clones.add(edit self, volume: VolumeId, image: VolumeId) {
  proved require @image_of(volume) is none
  claim @image_of(volume) == image and every at: Int {
    not @has_changed(volume, at) and not @has_discarded(volume, at)
  }

  claim every other: VolumeId { other == volume or @keeps(other, old self) }

  @by_id[volume] = Clone { image }
  @counts.increment(image)
}

// Does nothing if the volume isn't a clone.
pub fn Clones.remove(edit self, volume: VolumeId) {
  claim @image_of(volume) is none
  claim every other: VolumeId { other == volume or @keeps(other, old self) }

  image = @by_id.swap_remove(volume)?.image else return
  @counts[image] -= 1
  if @counts[image] == 0 { @counts.swap_remove(image) }
}

pub fn Clones.record_write(edit self, volume: VolumeId, start: Int, end: Int) {
  claim @recorded(volume, start, end, false, old self)

  @by_id[volume].changed.add(start, end)
}

pub fn Clones.record_discard(edit self, volume: VolumeId, start: Int, end: Int) {
  claim @recorded(volume, start, end, true, old self)

  edit clone = @by_id[volume]
  clone.changed.add(start, end)
  clone.discarded.add(start, end)
}
