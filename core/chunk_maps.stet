// The B-trees of all the volumes. A volume's tree has 32-bit keys if its indexes fit in them, which
// halves the memory that a search has to fetch.

import ./forest { Entry, Forest, Tree, Verdict }

pub type ChunkMap { tree: Tree, is_wide: Bool }
pub type ChunkMaps { narrow: Forest<u32>, wide: Forest<u64> }

pub fn ChunkMaps.new() -> ChunkMaps { ChunkMaps { narrow: Forest.new(), wide: Forest.new() } }

// Returns an empty map for the indexes below `chunk_count`.
pub fn ChunkMaps.add_map(edit self, chunk_count: Int) -> ChunkMap {
  is_wide = chunk_count > forest.narrow_index_limit
  ChunkMap { tree: if is_wide { @wide.add_tree() } else { @narrow.add_tree() }, is_wide }
}

// The map has to be empty.
pub fn ChunkMaps.remove_map(edit self, map: ChunkMap) {
  if map.is_wide { @wide.remove_tree(map.tree) } else { @narrow.remove_tree(map.tree) }
}

pub fn ChunkMaps.byte_size(self, map: ChunkMap) -> Int {
  if map.is_wide { @wide.byte_size(map.tree) } else { @narrow.byte_size(map.tree) }
}

pub inline fn ChunkMaps.number(self, map: ChunkMap, index: Int) -> u32? {
  if map.is_wide { @wide.number(map.tree, index) } else { @narrow.number(map.tree, index) }
}

pub inline fn ChunkMaps.contents(self, map: ChunkMap, index: Int) -> u32? {
  if map.is_wide { @wide.contents(map.tree, index) } else { @narrow.contents(map.tree, index) }
}

pub inline fn ChunkMaps.edit_contents(
  edit self,
  edit map: ChunkMap,
  index: Int,
  change: fn(edit u32),
) -> Bool {
  if map.is_wide {
    @wide.edit_contents(edit map.tree, index, change)
  } else {
    @narrow.edit_contents(edit map.tree, index, change)
  }
}

pub fn ChunkMaps.fill_range(
  edit self,
  edit map: ChunkMap,
  first: Int,
  last: Int,
  visit: fn(Int, Entry?) -> Entry,
) {
  if map.is_wide {
    @wide.fill_range(edit map.tree, first, last, visit)
  } else {
    @narrow.fill_range(edit map.tree, first, last, visit)
  }
}

pub fn ChunkMaps.edit_range(
  edit self,
  edit map: ChunkMap,
  first: Int,
  last: Int,
  visit: fn(Int, edit Entry) -> Verdict,
) {
  if map.is_wide {
    @wide.edit_range(edit map.tree, first, last, visit)
  } else {
    @narrow.edit_range(edit map.tree, first, last, visit)
  }
}
