import random

// Checks the shape of a subtree whose keys belong in low..high, and lists its entries in order.
fn ChunkMap.checked_entries(self, id: u32, height: Int, low: Int, high: Int) -> List<(Int, u32)> {
  node = @nodes[id]
  keys = node.keys[..node.count]
  expect id == @root or node.count >= fanout / 2
  expect keys.is_sorted() and keys.all(key => low <= key < high)
  expect node.keys[node.count..].all(key => key == no_key)
  if height == 0 {
    return List.filled_by(node.count, slot => (keys[slot], node.values[slot]))
  }

  expect node.count >= 2 and keys[0] == low
  var entries = List<(Int, u32)>()
  for slot, key in keys {
    end = keys.get(slot + 1) else high
    entries.append(@checked_entries(node.values[slot], height - 1, key, end))
  }

  entries
}

fn expect_same(map: ChunkMap, model: Map<Int, u32>) {
  expect map.checked_entries(map.root, map.height, 0, no_key)
    == model.map((k, v) => (k, v)).sorted()
  for key, chunk in model {
    expect map.get(key) == chunk
    expect map.get(key + 1) == model.get(key + 1)
  }
}

type Order = ascending | descending | shuffled

fn keys_in(order: Order, count: Int) -> List<Int> {
  var keys = List.filled_by(count, i => 3 * i + 1), rng = random.new(count)
  match order {
    :ascending => {}
    :descending => keys.reverse()
    :shuffled => rng.shuffle(edit keys)
  }

  keys
}

fn filled(keys: [Int]) -> (ChunkMap, Map<Int, u32>) {
  var map = ChunkMap.new(), model = Map<Int, u32>()
  for chunk, key in keys {
    map.insert(key, u32(chunk))
    model[key] = u32(chunk)
  }

  (map, model)
}

test "every key is found, whatever order they came in" {
  (map, model) = filled(keys_in(each(Order.all), each(0, 1, fanout, fanout + 1, 5000)))
  expect_same(map, model)
  expect map.get(0) is none
}

test "the lowest and highest keys and chunks fit" {
  var map = ChunkMap.new()
  expect map.get(no_key - 1) is none
  map.insert(no_key - 1, 0)
  map.insert(0, 0xffff_ffff)
  expect map.get(no_key - 1) == 0 and map.get(0) == 0xffff_ffff
}

test "the tree is shallow and compact" {
  order = each(Order.all)
  (map, _) = filled(keys_in(order, 20_000))
  expect map.height == 2
  expect map.byte_size() <= 20_000 * if order is :shuffled { 16 } else { 14 }
}
