import ./forest { audit_forest }

// Checks that these are all the maps that there are, and returns each one's entries.
pub fn audit_maps(all: ChunkMaps, maps: [ChunkMap]) -> List<List<(Int, Entry)>> {
  var narrow = audit_forest(all.narrow, maps.filter(map => not map.is_wide).map(map => map.tree))
  var wide = audit_forest(all.wide, maps.filter(map => map.is_wide).map(map => map.tree))
  maps.map(map => if map.is_wide { wide.remove(0) } else { narrow.remove(0) })
}

test "a map says whether a range has an entry, even if that's in the next leaf" {
  var maps = ChunkMaps.new()
  var map = maps.add_map(each(1000, 1 << 40))
  expect not maps.has_any(map, 0, 999)
  for index in 3..800 by 4 {
    maps.fill_range(edit map, index, index, (_, _) => Entry {
      is_waiting: false,
      number: 0,
      contents: 0,
    })
  }

  for first in 0..800 {
    for extra in 0..5 {
      expect maps.has_any(map, first, first + extra) == (first % 4 + extra >= 3)
    }
  }

  expect not maps.has_any(map, 800, 999)
}
