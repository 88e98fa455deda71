import ./forest { audit_forest }

// Checks that these are all the maps that there are, and returns each one's entries.
pub fn audit_maps(all: ChunkMaps, maps: [ChunkMap]) -> List<List<(Int, Entry)>> {
  var narrow = audit_forest(all.narrow, maps.filter(map => not map.is_wide).map(map => map.tree))
  var wide = audit_forest(all.wide, maps.filter(map => map.is_wide).map(map => map.tree))
  maps.map(map => if map.is_wide { wide.remove(0) } else { narrow.remove(0) })
}
