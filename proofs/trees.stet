// Why each volume always has a B-tree of its own, and no node goes missing.

part of thinpool

spec fn trees_are_sound(maps: ChunkMaps, volumes: Map<VolumeId, Volume>) -> Bool {
  opaque

  (every _, volume in volumes { maps.has(volume.map) })
    and (every a: VolumeId, b: VolumeId {
      if a != b and volumes.get(a) is some(one) and volumes.get(b) is some(other) {
        one.map.is_apart(other.map)
      }
    })
    and maps.node_count() == node_total(volumes)
}

// The indexes of a volume's chunks are below the padding of its tree, which has no others.
spec fn Volume.is_in_range(self, chunk_size: Int) -> Bool {
  chunk_size > 0
    and @size >= 0
    and max(@size - 1, 0) / chunk_size < @map.index_limit()
    and every index: Int {
      if @map.entries().has(index) { 0 <= index and index * chunk_size < @size }
    }
}

proof fn tree_is_sound(maps: ChunkMaps, volumes: Map<VolumeId, Volume>, id: VolumeId) {
  require trees_are_sound(maps, volumes), volumes.has(id)
  claim maps.has(volumes[id].map)
}

// The open volume is this one, and has a tree among these maps.
spec fn State.is_at(self, volume: Volume, maps: ChunkMaps, chunks: Chunks) -> Bool {
  @is_sound()
    and identical(self, @with_volume(chunks, volume))
    and @open is some(id)
    and @size(id) == volume.size
    and @index_limit(id) == volume.map.index_limit()
    and maps.has(volume.map)
    and volume.is_in_range(@chunk_size())
}

spec fn Volume.is_edit_of(
  self,
  before: Volume,
  maps: ChunkMaps,
  old_maps: ChunkMaps,
  chunk_size: Int,
) -> Bool {
  @size == before.size
    and @kind == before.kind
    and @is_in_range(chunk_size)
    and maps.is_edit_of(@map, old_maps, before.map)
}

proof fn volume_opens(pool: Pool, id: VolumeId) {
  require pool.volumes.has(id)
  claim pool.opened(id).is_at(pool.volumes[id], pool.maps, pool.chunks)
  claim every volume: VolumeId, index: Int {
    identical(pool.opened(id).chunk(volume, index), pool.state().chunk(volume, index))
  }

  regrouped(pool.state(), pool.opened(id))
}

// The parts of a pool are sound again, once one volume has been edited.
proof fn volume_closes(
  pool: Pool,
  id: VolumeId,
  volume: Volume,
  maps: ChunkMaps,
  chunks: Chunks,
  volumes: Map<VolumeId, Volume>,
) {
  spec now = pool.opened(id).with_volume(chunks, volume)
  spec closed = State { chunks, volumes }

  require pool.volumes.has(id),
    now.is_sound(),
    volume.is_edit_of(pool.volumes[id], maps, pool.maps, pool.chunk_size)
  require every other: VolumeId {
    identical(volumes.get(other), if other == id { volume } else { pool.volumes.get(other) })
  }

  require node_total(volumes) - volume.map.node_count()
    == node_total(pool.volumes) - pool.volumes[id].map.node_count()

  claim trees_are_sound(maps, volumes) and closed.is_sound()
  claim every other: VolumeId, index: Int {
    identical(closed.chunk(other, index), now.chunk(other, index))
  }

  other_maps_are_kept(pool.maps, pool.volumes[id].map, maps, volume.map)
  regrouped(now, closed)
}

spec fn node_total(volumes: Map<VolumeId, Volume>) -> Int {
  volumes.values().sum(volume => volume.map.node_count())
}

proof fn tree_is_removed(
  old_maps: ChunkMaps,
  before: Map<VolumeId, Volume>,
  maps: ChunkMaps,
  volumes: Map<VolumeId, Volume>,
  id: VolumeId,
) {
  require trees_are_sound(old_maps, before), before.has(id)
  require every other: VolumeId {
    identical(volumes.get(other), if other == id { none } else { before.get(other) })
  }

  require node_total(volumes) - maps.node_count() == node_total(before) - old_maps.node_count()
  require every other: ChunkMap {
    if old_maps.has(other) and other.is_apart(before[id].map) { maps.has(other) }
  }

  claim trees_are_sound(maps, volumes)
}

// A volume has a tree that's apart from all the others, whether or not it had one before.
proof fn tree_is_put(
  old_maps: ChunkMaps,
  before: Map<VolumeId, Volume>,
  maps: ChunkMaps,
  volumes: Map<VolumeId, Volume>,
  id: VolumeId,
) {
  require trees_are_sound(old_maps, before), volumes.has(id), maps.has(volumes[id].map)
  require every other: VolumeId {
    other == id or identical(volumes.get(other), before.get(other))
  }

  require node_total(volumes) - maps.node_count() == node_total(before) - old_maps.node_count()
  require every other: ChunkMap {
    if old_maps.has(other) and (before.get(id) is not some(was) or other.is_apart(was.map)) {
      maps.has(other) and other.is_apart(volumes[id].map)
    }
  }

  claim trees_are_sound(maps, volumes)
}

// A volume's kind has no bearing on its tree or its chunks.
proof fn kind_changes(pool: Pool, volumes: Map<VolumeId, Volume>, id: VolumeId, kind: Kind) {
  require pool.volumes.has(id), node_total(volumes) == node_total(pool.volumes)
  require every other: VolumeId {
    identical(
      volumes.get(other),
      if other == id { Volume { ..pool.volumes[id], kind } } else { pool.volumes.get(other) },
    )
  }

  claim trees_are_sound(pool.maps, volumes) and State { chunks: pool.chunks, volumes }.is_sound()
  claim every other: VolumeId, index: Int {
    identical(
      State { chunks: pool.chunks, volumes }.chunk(other, index),
      pool.state().chunk(other, index),
    )
  }

  regrouped(pool.state(), State { chunks: pool.chunks, volumes })
}
