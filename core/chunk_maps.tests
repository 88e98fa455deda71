import ./forest { audit_forest }

// Checks that these are all the maps that there are, and returns each one's entries.
pub fn audit_maps(all: ChunkMaps, maps: [ChunkMap]) -> List<List<(Int, Entry)>> {
  var narrow = audit_forest(all.narrow, maps.filter(map => not map.is_wide).map(map => map.tree))
  var wide = audit_forest(all.wide, maps.filter(map => map.is_wide).map(map => map.tree))
  maps.map(map => if map.is_wide { wide.remove(0) } else { narrow.remove(0) })
}

test "a map says whether a range has an entry, even if that's in the next leaf" {
  var maps = ChunkMaps.new()
  var map = maps.add_map(each(1000, 1 << 40))
  expect not maps.has_any(map, 0, 999)
  for index in 3..800 by 4 {
    maps.fill_range(edit map, index, index, (_, _) => Entry {
      is_waiting: false,
      number: 0,
      contents: 0,
    })
  }

  for first in 0..800 {
    for extra in 0..5 {
      expect maps.has_any(map, first, first + extra) == (first % 4 + extra >= 3)
    }
  }

  expect not maps.has_any(map, 800, 999)
}

fn ChunkMaps.put(edit self, edit map: ChunkMap, index: Int) {
  number = u32.wrap(index)
  entry = Entry { is_waiting: index % 3 == 0, number, contents: ~number }
  @fill_range(edit map, index, index, (_, _) => entry)
}

test "a map keeps its entries when its keys widen, and gives back its old nodes" {
  var maps = ChunkMaps.new()
  var map = maps.add_map(narrow_index_limit), other = maps.add_map(each(10, 1 << 40))
  maps.put(edit other, 5)
  for n in 0..each(0, 1, 2000) { maps.put(edit map, n * n) }
  if each(true, false) { maps.put(edit map, narrow_index_limit - 1) }
  before = audit_maps(maps, [map, other])

  maps.extend_map(edit map, narrow_index_limit)
  expect not map.is_wide
  for chunk_count in [narrow_index_limit + 1, 1, Int.max_value()] {
    maps.extend_map(edit map, chunk_count)
    expect map.is_wide and audit_maps(maps, [map, other]) == before
  }

  maps.put(edit map, 1 << 40)
  expect maps.number(map, 1 << 40) == 0
}
