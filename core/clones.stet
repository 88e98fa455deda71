// Which image each clone has, and where that image no longer shows through.
//
// Nothing is ever copied from an image. A clone's chunks are just those of an ordinary volume that
// had the same requests, and a read takes from the image whatever those requests haven't covered.

import ./ledger { VolumeId }
import ./range_set { RangeSet }

// The sets outlive the clone's chunks. They may leave out bytes where the image has no chunk.
pub type Clone {
  pub readonly image: VolumeId,
  pub readonly changed: RangeSet = RangeSet.new(),  // Ever written or discarded.
  pub readonly discarded: RangeSet = RangeSet.new(),
}

pub type Clones {
  by_id: Map<VolumeId, Clone> = Map(),
  counts: Map<VolumeId, Int> = Map(),  // For each image that has any.
}

pub fn Clones.new() -> Clones { Clones {} }

pub fn Clones.get(self, volume: VolumeId) -> read Clone { @by_id[volume] }

pub fn Clones.image_of(self, volume: VolumeId) -> VolumeId? { @by_id.get(volume)?.image }

pub fn Clones.count(self, image: VolumeId) -> Int { @counts.get(image) else 0 }

pub fn Clones.add(edit self, volume: VolumeId, image: VolumeId) {
  @by_id[volume] = Clone { image }
  @counts.increment(image)
}

// Does nothing if the volume isn't a clone.
pub fn Clones.remove(edit self, volume: VolumeId) {
  image = @by_id.swap_remove(volume)?.image else return
  @counts[image] -= 1
  if @counts[image] == 0 { @counts.swap_remove(image) }
}

pub fn Clones.record_write(edit self, volume: VolumeId, start: Int, end: Int) {
  @by_id[volume].changed.add(start, end)
}

pub fn Clones.record_discard(edit self, volume: VolumeId, start: Int, end: Int) {
  edit clone = @by_id[volume]
  clone.changed.add(start, end)
  clone.discarded.add(start, end)
}
