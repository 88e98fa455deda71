import random

// Checks the shape of a subtree whose keys belong in low..high, and lists its entries in order.
fn ChunkMap.checked_entries(self, id: u32, height: Int, low: Int, high: Int) -> List<(Int, u32)> {
  node = @nodes[id]
  keys = node.keys[..node.count]
  expect id == @root or node.count >= min_count
  expect keys.is_sorted() and keys.all(key => low <= key < high)
  expect node.keys[node.count..].all(key => key == no_key)
  if height == 0 {
    return List.filled_by(node.count, slot => (keys[slot], node.values[slot]))
  }

  expect node.count >= 2 and keys[0] == low
  var entries = List<(Int, u32)>()
  for slot, key in keys {
    end = keys.get(slot + 1) else high
    entries.append(@checked_entries(node.values[slot], height - 1, key, end))
  }

  entries
}

fn expect_same(map: ChunkMap, model: Map<Int, u32>) {
  entries = model.map((key, chunk) => (key, chunk)).sorted()
  expect map.checked_entries(map.root, map.height, 0, no_key) == entries
  expect map.entries_by_scan() == entries

  var visited = List<u32>()
  map.each_chunk(chunk => visited.push(chunk))
  expect visited == entries.map(entry => entry.1)

  for key, chunk in model {
    expect map.get(key) == chunk
    expect map.get(key + 1) == model.get(key + 1)
  }
}

fn ChunkMap.entries_by_scan(self) -> List<(Int, u32)> {
  var entries = List<(Int, u32)>(), from = 0
  while @first_from(from) is some((key, chunk)) {
    entries.push((key, chunk))
    from = key + 1
  }

  entries
}

type Order = ascending | descending | shuffled

fn keys_in(order: Order, count: Int) -> List<Int> {
  var keys = List.filled_by(count, i => 3 * i + 1), rng = random.new(count)
  match order {
    :ascending => {}
    :descending => keys.reverse()
    :shuffled => rng.shuffle(edit keys)
  }

  keys
}

fn filled(keys: [Int]) -> (ChunkMap, Map<Int, u32>) {
  var map = ChunkMap.new(), model = Map<Int, u32>()
  for chunk, key in keys {
    map.insert(key, u32(chunk))
    model[key] = u32(chunk)
  }

  (map, model)
}

test "every key is found, whatever order they came in" {
  (map, model) = filled(keys_in(each(Order.all), each(0, 1, fanout, fanout + 1, 5000)))
  expect_same(map, model)
  expect map.get(0) is none
}

test "the lowest and highest keys and chunks fit" {
  var map = ChunkMap.new()
  expect map.get(no_key - 1) is none
  map.insert(no_key - 1, 0)
  map.insert(0, 0xffff_ffff)
  expect map.get(no_key - 1) == 0 and map.get(0) == 0xffff_ffff
}

test "the tree is shallow and compact" {
  order = each(Order.all)
  (map, _) = filled(keys_in(order, 20_000))
  expect map.height == 2
  expect map.byte_size() <= 20_000 * if order is :shuffled { 16 } else { 14 }
}

test "keys can be removed in any order, and their memory is given back" {
  (full, all) = filled(keys_in(each(Order.all), 3000))
  var map = full, model = all
  for done, key in keys_in(each(Order.all), 3000) {
    map.remove(key)
    model.swap_remove(key)
    expect map.get(key) is none
    expect map.nodes.size <= 2 + model.size / 6
    if done % 500 == 0 { expect_same(map, model) }
  }

  expect_same(map, model)
  expect map.height == 0
}

test "it agrees with a Map as it grows and shrinks" (seed: u8) {
  var map = ChunkMap.new(), model = Map<Int, u32>(), rng = random.new(seed)
  for density in [0.9, 0.3, 0.7, 0.02] {
    for step in 0..3000 {
      key = rng.below(1600)
      if rng.chance(density) == model.has(key) { continue }
      if model.swap_remove(key) is not none {
        map.remove(key)
      } else {
        map.insert(key, u32(step))
        model[key] = u32(step)
      }
    }

    expect_same(map, model)
  }
}
