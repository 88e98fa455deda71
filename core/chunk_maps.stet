// The B-trees of all the volumes. A volume's tree has 32-bit keys if its indexes fit in them, which
// halves the memory that a search has to fetch.

import ./forest { Entry, Forest, Key, Tree, Verdict, narrow_index_limit, others_are_kept }

pub type ChunkMap { tree: Tree, is_wide: Bool }
pub type ChunkMaps { narrow: Forest<u32>, wide: Forest<u64> }

pub spec fn ChunkMap.entries(self) -> SpecMap<Int, Entry> { @tree.entries }

pub spec fn ChunkMap.assigned(self, index: Int) -> Entry? { @tree.assigned(index) }

pub spec fn ChunkMap.node_count(self) -> Int { @tree.node_count }

// The index of the padding in its nodes. Every call has to prove that its indexes are below that.
pub spec fn ChunkMap.index_limit(self) -> Int {
  if @is_wide { Int.max_value() } else { narrow_index_limit }
}

pub spec fn ChunkMap.is_apart(self, other: ChunkMap) -> Bool {
  opaque

  @is_wide != other.is_wide or @tree.is_apart(other.tree)
}

pub spec fn ChunkMaps.has(self, map: ChunkMap) -> Bool {
  opaque

  if map.is_wide { @wide.has(map.tree) } else { @narrow.has(map.tree) }
}

pub spec fn ChunkMaps.node_count(self) -> Int { @narrow.node_count() + @wide.node_count() }

// The map is still a B-tree, every other one is untouched, and no node has gone missing.
pub spec fn ChunkMaps.is_edit_of(
  self,
  map: ChunkMap,
  before: ChunkMaps,
  old_map: ChunkMap,
) -> Bool {
  map.is_wide == old_map.is_wide
    and if map.is_wide {
      identical(@narrow, before.narrow) and @wide.is_edit_of(map.tree, before.wide, old_map.tree)
    } else {
      identical(@wide, before.wide) and @narrow.is_edit_of(map.tree, before.narrow, old_map.tree)
    }
}

pub proof fn other_maps_are_kept(
  before: ChunkMaps,
  old_map: ChunkMap,
  after: ChunkMaps,
  map: ChunkMap,
) {
  require after.is_edit_of(map, before, old_map)
  claim after.has(map) and map.index_limit() == old_map.index_limit()
  claim after.node_count() - map.node_count() == before.node_count() - old_map.node_count()
  claim every other: ChunkMap {
    if before.has(other) and other.is_apart(old_map) { after.has(other) and other.is_apart(map) }
  }

  // Only the forest that has the map has changed.
  if map.is_wide {
    others_are_kept(before.wide, old_map.tree, after.wide, map.tree)
  } else {
    others_are_kept(before.narrow, old_map.tree, after.narrow, map.tree)
  }
}

pub fn ChunkMaps.new() -> ChunkMaps { ChunkMaps { narrow: Forest.new(), wide: Forest.new() } }

// Returns an empty map for the indexes below `chunk_count`.
pub fn ChunkMaps.add_map(edit self, chunk_count: Int) -> ChunkMap {
  claim @has(result) and result.entries().is_empty() and max(chunk_count, 1) <= result.index_limit()
  claim @node_count() == (old self).node_count() + result.node_count()
  claim every other: ChunkMap {
    if (old self).has(other) { @has(other) and other.is_apart(result) }
  }

  is_wide = chunk_count > narrow_index_limit
  ChunkMap { tree: if is_wide { @wide.add_tree() } else { @narrow.add_tree() }, is_wide }
}

// Makes a map fit the indexes below `chunk_count`. If its keys are too narrow for those, its
// entries move to a new tree.
pub fn ChunkMaps.extend_map(edit self, edit map: ChunkMap, chunk_count: Int) {
  proved require @has(map)
  proved require every index: Int {
    if map.entries().has(index) { 0 <= index < map.index_limit() }
  }

  claim @has(map) and max(chunk_count, (old map).index_limit()) <= map.index_limit()
  claim every index: Int { map.entries().get(index) == (old map).entries().get(index) }
  claim @node_count() - map.node_count() == (old self).node_count() - (old map).node_count()
  claim every other: ChunkMap {
    if (old self).has(other) and other.is_apart(old map) { @has(other) and other.is_apart(map) }
  }

  if chunk_count <= narrow_index_limit or map.is_wide { return }

  var tree = @wide.add_tree(), next = 0
  spec (started, empty) = (@wide, tree)
  while @narrow.first_in(map.tree, next, narrow_index_limit - 1) is some((index, entry)) {
    invariant every at: Int {
      tree.entries.get(at) == if at < next { map.entries().get(at) } else { none }
    }

    @wide.put(edit tree, index, entry)
    next = index + 1
  }

  proof others_are_kept(started, empty, @wide, tree)

  @narrow.edit_range(edit map.tree, 0, narrow_index_limit - 1, (_, edit _) => :remove)
  proof others_are_kept(old @narrow, (old map).tree, @narrow, map.tree)
  @narrow.remove_tree(map.tree)
  map = ChunkMap { tree, is_wide: true }
}

// The map has to be empty.
pub fn ChunkMaps.remove_map(edit self, map: ChunkMap) {
  proved require @has(map)
  claim @node_count() == (old self).node_count() - map.node_count()
  claim every other: ChunkMap {
    if (old self).has(other) and other.is_apart(map) { @has(other) }
  }

  if map.is_wide { @wide.remove_tree(map.tree) } else { @narrow.remove_tree(map.tree) }
}

pub fn ChunkMaps.byte_size(self, map: ChunkMap) -> Int {
  if map.is_wide { @wide.byte_size(map.tree) } else { @narrow.byte_size(map.tree) }
}

pub inline fn ChunkMaps.number(self, map: ChunkMap, index: Int) -> u32? {
  proved require @has(map) and 0 <= index < map.index_limit()
  claim result == map.assigned(index)?.number

  if map.is_wide {
    @wide.number(map.tree, Key<u64>(index))
  } else {
    @narrow.number(map.tree, Key<u32>(index))
  }
}

pub inline fn ChunkMaps.contents(self, map: ChunkMap, index: Int) -> u32? {
  proved require @has(map) and 0 <= index < map.index_limit()
  claim result == map.assigned(index)?.contents

  if map.is_wide {
    @wide.contents(map.tree, Key<u64>(index))
  } else {
    @narrow.contents(map.tree, Key<u32>(index))
  }
}

pub fn ChunkMaps.has_any(self, map: ChunkMap, first: Int, last: Int) -> Bool {
  proved require @has(map) and 0 <= first <= last < map.index_limit()
  claim result == any index in first..last + 1 { map.entries().has(index) }

  if map.is_wide {
    @wide.first_in(map.tree, first, Key<u64>(last)) is not none
  } else {
    @narrow.first_in(map.tree, first, Key<u32>(last)) is not none
  }
}

pub inline fn ChunkMaps.edit_contents(
  edit self,
  edit map: ChunkMap,
  index: Int,
  change: fn(edit u32),
) -> Bool {
  proved require @has(map) and 0 <= index < map.index_limit()

  if map.is_wide {
    @wide.edit_contents(edit map.tree, index, change)
  } else {
    @narrow.edit_contents(edit map.tree, index, change)
  }
}

pub fn ChunkMaps.fill_range(
  edit self,
  edit map: ChunkMap,
  first: Int,
  last: Int,
  visit: fn(Int, Entry?) -> Entry,
) {
  proved require @has(map) and 0 <= first <= last < map.index_limit()

  if map.is_wide {
    @wide.fill_range(edit map.tree, first, last, visit)
  } else {
    @narrow.fill_range(edit map.tree, first, last, visit)
  }
}

pub fn ChunkMaps.edit_range(
  edit self,
  edit map: ChunkMap,
  first: Int,
  last: Int,
  visit: fn(Int, edit Entry) -> Verdict,
) {
  proved require @has(map) and 0 <= first <= last < map.index_limit()

  if map.is_wide {
    @wide.edit_range(edit map.tree, first, last, visit)
  } else {
    @narrow.edit_range(edit map.tree, first, last, visit)
  }
}
