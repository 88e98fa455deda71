// Why each volume always has a B-tree of its own, and no node goes missing.

part of thinpool

spec fn trees_are_sound(maps: ChunkMaps, volumes: Map<VolumeId, Volume>) -> Bool {
  opaque

  (every _, volume in volumes { maps.has(volume.map) })
    and (every a: VolumeId, b: VolumeId {
      if a != b and volumes.get(a) is some(one) and volumes.get(b) is some(other) {
        one.map.is_apart(other.map)
      }
    })
    and maps.node_count() == volumes.values().sum(volume => volume.map.node_count())
}

// The indexes of a volume's chunks are below the padding of its tree, which has no others.
spec fn Volume.is_in_range(self, chunk_size: Int) -> Bool {
  chunk_size > 0
    and @size >= 0
    and max(@size - 1, 0) / chunk_size < @map.index_limit()
    and every index: Int {
      if @map.entries().has(index) { 0 <= index <= (@size - 1) / chunk_size }
    }
}

proof fn tree_is_sound(maps: ChunkMaps, volumes: Map<VolumeId, Volume>, id: VolumeId) {
  require trees_are_sound(maps, volumes), volumes.has(id)
  claim maps.has(volumes[id].map)
}
