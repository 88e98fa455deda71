// A B+ tree that maps the position of a chunk in a volume to its number on the device.
//
// Leaves and branches have the same flat layout, and refer to each other by their index in one
// list. A full node passes entries to a sibling before it's split, which keeps nodes about 85% full
// under random writes, and almost completely full under sequential ones.

const fanout = 32

// Every node but the root has at least this many entries. It's just under half, so that a node
// that was just split isn't merged again by the next removal.
const min_count = fanout / 2 - 1

// Pads the unused slots of a node, so that a search needn't look at the count.
const no_key = Int.max_value()

pub type Key = Int where 0 <= it < no_key

// In a leaf, the values are device chunks. In a branch they are children, and keys[i] is the lowest
// key that child i may hold. A branch's first key is the one that its parent has for it, so entries
// can move between sibling branches just as they do between leaves.
type Node {
  keys: [Int; fanout] = [no_key; fanout],
  values: [u32; fanout] = [0; fanout],
  count: Int = 0,
}

// The height counts the levels above the leaves, and spare lists the nodes that aren't in the tree.
pub type ChunkMap { nodes: List<Node>, spare: List<u32>, root: u32, height: Int }

pub fn ChunkMap.new() -> ChunkMap { ChunkMap { nodes: [Node {}], spare: [], root: 0, height: 0 } }

pub fn ChunkMap.get(self, key: Key) -> u32? {
  var id = @root
  for _ in 0..@height { id = @nodes[id].values[@nodes[id].rank(key) - 1] }

  leaf = @nodes[id]
  slot = leaf.rank(key) - 1
  if slot >= 0 and leaf.keys[slot] == key { leaf.values[slot] } else { none }
}

// Returns the entry with the lowest key that's at least `from`.
pub fn ChunkMap.first_from(self, from: Key) -> (Key, u32)? {
  // At each level, next is the node to the right of id.
  var id = @root, next: u32? = none
  for _ in 0..@height {
    branch = @nodes[id]
    rank = branch.rank(from)
    if rank < branch.count {
      next = branch.values[rank]
    } else if next is some(subtree) {
      next = @nodes[subtree].values[0]
    }

    id = branch.values[rank - 1]
  }

  leaf = @nodes[id]
  slot = leaf.rank(from - 1)
  if slot < leaf.count { return (leaf.keys[slot], leaf.values[slot]) }

  next_leaf = @nodes[try next]
  (next_leaf.keys[0], next_leaf.values[0])
}

// Visits every device chunk, in the order of their keys.
pub fn ChunkMap.each_chunk(self, visit: fn(u32)) {
  var level: List<u32> = [@root]
  for _ in 0..@height {
    level = level.flat_map(id => copy @nodes[id].values[..@nodes[id].count])
  }

  for id in level {
    for chunk in @nodes[id].values[..@nodes[id].count] { visit(chunk) }
  }
}

// Adds a key that isn't in the map. Full nodes are relieved on the way down, so that a split always
// finds room in its parent.
pub fn ChunkMap.insert(edit self, key: Key, chunk: u32) {
  if @nodes[@root].count == fanout { @add_level() }

  var id = @root
  for _ in 0..@height {
    var slot = @nodes[id].rank(key) - 1
    if @child_count(id, slot) == fanout {
      @make_room(id, slot)
      slot = @nodes[id].rank(key) - 1
    }

    id = @nodes[id].values[slot]
  }

  edit leaf = @nodes[id]
  slot = leaf.rank(key)
  if slot > 0 and leaf.keys[slot - 1] == key { panic("a chunk was mapped twice") }
  leaf.insert(slot, key, chunk)
}

// Removes a key that's in the map. Thin nodes are refilled on the way down, so that a merge can
// always take an entry from its parent.
pub fn ChunkMap.remove(edit self, key: Key) {
  var id = @root
  for _ in 0..@height {
    var slot = @nodes[id].rank(key) - 1
    if @child_count(id, slot) == min_count {
      @merge_or_even_out(id, max(slot - 1, 0))
      slot = @nodes[id].rank(key) - 1
    }

    id = @nodes[id].values[slot]
  }

  edit leaf = @nodes[id]
  slot = leaf.rank(key) - 1
  if slot < 0 or leaf.keys[slot] != key { panic("a chunk that wasn't mapped was removed") }
  leaf.close_gap(slot, 1)

  if @height > 0 and @nodes[@root].count == 1 { @drop_level() }
  if @spare.size > @nodes.size / 2 { @pack() }
}

// The memory that the tree's nodes take.
pub fn ChunkMap.byte_size(self) -> Int { @nodes.size * (fanout * (8 + 4) + 8) }

fn ChunkMap.add_level(edit self) {
  var top = Node {}
  top.insert(0, 0, @root)
  @root = @add_node(top)
  @height += 1
}

fn ChunkMap.drop_level(edit self) {
  @spare.push(@root)
  @root = @nodes[@root].values[0]
  @height -= 1
}

// Gives back the memory of the spare nodes, by copying the others breadth first.
fn ChunkMap.pack(edit self) {
  var packed: List<Node> = [@nodes[@root]], level_start = 0
  for _ in 0..@height {
    level_end = packed.size
    for parent in level_start..level_end {
      for slot in 0..packed[parent].count {
        packed.push(@nodes[packed[parent].values[slot]])
        packed[parent].values[slot] = u32(packed.size - 1)
      }
    }

    level_start = level_end
  }

  self = ChunkMap { nodes: packed, spare: [], root: 0, height: @height }
}

fn ChunkMap.add_node(edit self, node: Node) -> u32 {
  if @spare.pop() is some(id) {
    @nodes[id] = node
    return id
  }

  @nodes.push(node)
  u32(@nodes.size - 1)
}

fn ChunkMap.child_count(self, parent: u32, slot: Int) -> Int {
  @nodes[@nodes[parent].values[slot]].count
}

// Relieves a full child. A sibling needs two vacant slots to help, since the new key may belong in
// either of the pair.
fn ChunkMap.make_room(edit self, parent: u32, slot: Int) {
  if slot > 0 and @child_count(parent, slot - 1) <= fanout - 2 {
    @even_out(parent, slot - 1)
    return
  }

  if slot + 1 == @nodes[parent].count or @child_count(parent, slot + 1) > fanout - 2 {
    sibling = @add_node(Node {})
    @nodes[parent].insert(slot + 1, no_key, sibling)
  }

  @even_out(parent, slot)
}

// Leaves more than min_count entries in whatever remains of the children at slot and slot + 1.
fn ChunkMap.merge_or_even_out(edit self, parent: u32, slot: Int) {
  total = @child_count(parent, slot) + @child_count(parent, slot + 1)
  if total >= fanout { return @even_out(parent, slot) }

  left_id = @nodes[parent].values[slot]
  right_id = @nodes[parent].values[slot + 1]
  @nodes.edit_two(left_id, right_id, (edit left, edit right) => {
    move_boundary(edit left, edit right, total)
  })

  @nodes[parent].close_gap(slot + 1, 1)
  @spare.push(right_id)
}

// Shares entries equally between the children at slot and slot + 1.
fn ChunkMap.even_out(edit self, parent: u32, slot: Int) {
  left_id = @nodes[parent].values[slot]
  right_id = @nodes[parent].values[slot + 1]
  @nodes.edit_two(left_id, right_id, (edit left, edit right) => {
    move_boundary(edit left, edit right, (left.count + right.count) / 2)
  })

  @nodes[parent].keys[slot + 1] = @nodes[right_id].keys[0]
}

// Moves entries between two neighbors, until the left one has left_count of them.
fn move_boundary(edit left: Node, edit right: Node, left_count: Int) {
  if left_count < left.count {
    moved = left.count - left_count
    right.open_gap(0, moved)
    right.keys[..moved].copy_from(left.keys[left_count..left.count])
    right.values[..moved].copy_from(left.values[left_count..left.count])
    left.close_gap(left_count, moved)
  } else {
    moved = left_count - left.count
    left.keys[left.count..left_count].copy_from(right.keys[..moved])
    left.values[left.count..left_count].copy_from(right.values[..moved])
    left.count = left_count
    right.close_gap(0, moved)
  }
}

// Counts the keys that are at most `key`. It picks a group of eight and then counts within it, with
// no branch to mispredict, and the loads of each round can miss the cache together.
inline fn Node.rank(self, key: Int) -> Int {
  var start = 0
  for group in 1..fanout / 8 { start += 8 * Int(@keys[8 * group] <= key) }

  var rank = start
  for i in 0..8 { rank += Int(@keys[start + i] <= key) }
  rank
}

fn Node.insert(edit self, slot: Int, key: Int, value: u32) {
  @open_gap(slot, 1)
  @keys[slot] = key
  @values[slot] = value
}

fn Node.open_gap(edit self, slot: Int, width: Int) {
  @keys.copy_items(slot, slot + width, @count - slot)
  @values.copy_items(slot, slot + width, @count - slot)
  @count += width
}

fn Node.close_gap(edit self, slot: Int, width: Int) {
  @count -= width
  @keys.copy_items(slot + width, slot, @count - slot)
  @values.copy_items(slot + width, slot, @count - slot)
  @keys[@count..@count + width].fill(no_key)
}
