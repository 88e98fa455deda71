import random

// Checks each tree's shape, and that each node is in just one of them or is spare. Returns each
// one's entries, in order.
pub fn audit_forest<K: TreeKey>(forest: Forest<K>, trees: [Tree]) -> List<List<(Int, Entry)>> {
  var ids = copy forest.spare
  entries = trees.map(tree => {
    had = ids.size
    found = forest.checked_entries(tree, tree.root, tree.height, lowest_key(0), K.padding, edit ids)
    expect tree.node_count == ids.size - had
    found
  })

  expect ids.sorted() == List.filled_by(forest.nodes.size, id => u32(id))
  entries
}

// Checks the shape of a subtree whose keys belong in low..high, and adds its nodes to `ids`.
fn Forest.checked_entries(
  self,
  tree: Tree,
  id: u32,
  height: Int,
  low: K,
  high: K,
  edit ids: List<u32>,
) -> List<(Int, Entry)> {
  ids.push(id)
  node = @nodes[id]
  keys = node.keys[..node.count()]
  expect id == tree.root or keys.size >= min_count
  expect keys.is_sorted() and keys.all(key => low <= key < high)
  expect node.keys[keys.size..].all(key => key == K.padding)
  if height == 0 {
    return List.filled_by(keys.size, slot => (keys[slot].index(), node.entry(slot)))
  }

  expect keys.size >= 2 and keys[0] == low and not keys.any(key => key.is_waiting())
  var entries = List<(Int, Entry)>()
  for slot, key in keys {
    end = keys.get(slot + 1) else high
    entries.append(@checked_entries(tree, node.values[slot], height - 1, key, end, edit ids))
  }

  entries
}

// One tree, and a Map with the same entries.
type Pair<K: TreeKey> { forest: Forest<K>, tree: Tree, model: Map<Int, Entry> }

fn Pair.new() -> Pair<K> {
  var forest = Forest<K>.new()
  tree = forest.add_tree()
  Pair { forest, tree, model: Map() }
}

// Gives each index in a range the same number, and has those with an odd one wait.
fn Pair.fill(edit self, first: Int, last: Int, number: u32) {
  @forest.fill_range(edit @tree, first, last, (index, found) => {
    expect found == @model.get(index)
    @model[index] = Entry { is_waiting: number % 2 == 1, number, contents: ~number }
    @model[index]
  })

  expect @model.has(first) and @model.has(last)
}

fn Pair.insert(edit self, index: Int, number: u32) { @fill(index, index, number) }

fn Pair.get(self, index: Int) -> u32? {
  chunk = @forest.number(@tree, index)
  expect @forest.contents(@tree, index) == chunk.map(number => ~number)
  chunk
}

fn Pair.remove(edit self, first: Int, last: Int) {
  @forest.edit_range(edit @tree, first, last, (_, edit _) => :remove)
  for index in first..=last { @model.swap_remove(index) }
}

fn Pair.expect_same(edit self) {
  entries = @model.map((index, entry) => (index, entry)).sorted_by(pair => pair.0)
  expect audit_forest(@forest, [@tree]) == [entries]

  var visited = List<(Int, Entry)>()
  @forest.edit_range(edit @tree, 0, K.index_limit - 1, (index, edit entry) => {
    visited.push((index, entry))
    :keep
  })

  expect visited == entries
  for index, _ in @model {
    expect @get(index) == @assigned(index)
    expect @get(index + 1) == @assigned(index + 1)
  }
}

fn Pair.assigned(self, index: Int) -> u32? {
  entry = try @model.get(index)
  if entry.is_waiting { none } else { entry.number }
}

type Order = ascending | descending | shuffled

fn keys_in(order: Order, count: Int) -> List<Int> {
  var keys = List.filled_by(count, i => 3 * i + 1), rng = random.new(count)
  match order {
    :ascending => {}
    :descending => keys.reverse()
    :shuffled => rng.shuffle(edit keys)
  }

  keys
}

fn filled(keys: [Int]) -> Pair<u32> {
  var pair = Pair<u32>.new()
  for chunk, key in keys { pair.insert(key, u32(chunk)) }
  pair
}

test "every key is found, whatever order they came in" {
  var pair = filled(keys_in(each(Order.all), each(0, 1, fanout, fanout + 1, 5000)))
  pair.expect_same()
  expect pair.get(0) is none
}

fn expect_extremes_fit<K: TreeKey>() {
  var pair = Pair<K>.new()
  highest = K.index_limit - 1
  expect pair.get(highest) is none
  pair.insert(highest, 0)
  pair.fill(0, 0, 0xffff_ffff)
  pair.forest.edit_range(edit pair.tree, 0, 0, (_, edit entry) => {
    entry.is_waiting = false
    :keep
  })

  expect pair.get(highest) == 0 and pair.get(0) == 0xffff_ffff
}

test "the lowest and highest keys and chunks fit" {
  expect_extremes_fit<u32>()
  expect_extremes_fit<u64>()
}

test "the tree is shallow and compact" {
  order = each(Order.all)
  pair = filled(keys_in(order, 20_000))
  expect pair.tree.height == 2
  expect pair.forest.byte_size(pair.tree) <= 20_000 * if order is :shuffled { 15 } else { 13 }
}

test "a tree with wide keys takes a third more" {
  var pair = Pair<u64>.new()
  for key in keys_in(:shuffled, 20_000) { pair.insert(key << 40, 0) }
  expect pair.tree.height == 2 and pair.forest.byte_size(pair.tree) <= 20_000 * 20
}

test "keys can be removed in any order, and their nodes are given back" {
  keys = keys_in(each(Order.all), 3000)
  var pair = filled(keys)
  most_nodes = pair.forest.nodes.size
  for done, key in keys_in(each(Order.all), 3000) {
    pair.remove(key, key)
    expect pair.get(key) is none
    expect pair.tree.node_count <= 2 + pair.model.size / 12
    if done % 500 == 0 { pair.expect_same() }
  }

  pair.expect_same()
  expect pair.tree.height == 0

  // Another tree can be built from them.
  pair.forest.remove_tree(pair.tree)
  pair.tree = pair.forest.add_tree()
  for key in keys { pair.insert(key, 0) }
  expect pair.forest.nodes.size == most_nodes
}

test "a visit of a range can stop partway, and remove only some entries" {
  var pair = filled(keys_in(:shuffled, 2000))
  pair.forest.edit_range(edit pair.tree, 100, 5000, (index, edit _) => {
    if index == 4000 { :stop } else if index % 7 == 0 { :keep } else { :remove }
  })

  pair.model.retain((index, _) => not 100 <= index < 4000 or index % 7 == 0)
  pair.expect_same()
}

fn grow_and_shrink<K: TreeKey>(seed: u8) {
  var pair = Pair<K>.new(), rng = random.new(seed)
  for density in [0.9, 0.3, 0.7, 0.02] {
    for step in 0..3000 {
      key = rng.below(1600)
      if rng.chance(density) == pair.model.has(key) { continue }
      if pair.model.has(key) { pair.remove(key, key) } else { pair.insert(key, u32(step)) }
    }

    pair.expect_same()
    first = rng.below(1600)
    pair.remove(first, first + rng.below(800))
    pair.expect_same()
    from = rng.below(1600)
    pair.fill(from, from + rng.below(200), u32(rng.below(100)))
    pair.expect_same()
  }
}

test "it agrees with a Map as it grows and shrinks" (seed: u8, is_wide: Bool) {
  if is_wide { grow_and_shrink<u64>(seed) } else { grow_and_shrink<u32>(seed) }
}
