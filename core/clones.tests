// Checks that just these clones are recorded, each with its image, and that the counts agree.
pub fn audit_clones(clones: Clones, images: Map<VolumeId, VolumeId>) {
  expect Map.of_pairs(clones.by_id.map((id, clone) => (id, clone.image))) == images
  var counts = Map<VolumeId, Int>()
  for _, image in images { counts.increment(image) }
  expect clones.counts == counts
}
