// B+ trees that map the index of a chunk in a volume to its number on the device, and its
// contents.
//
// All the trees keep their nodes in one list, which is large enough to get huge pages. Leaves and
// branches have the same flat layout, in whole cache lines. A full node passes entries to a sibling
// before it's split, which keeps nodes about 85% full under random writes, and almost completely
// full under sequential ones.

part proofs/forest, proofs/leaves, proofs/node, proofs/reshaping

const fanout = 32

// Every node but a root has at least this many entries. It's just under half, so that a node that
// was just split isn't merged again by the next removal.
const min_count = fanout / 2 - 1

pub const narrow_index_limit = 0x7fff_ffff

// How an index is stored in a node. The lowest bit says that the chunk is waiting, so a search for
// a chunk that's assigned doesn't find it.
pub trait TreeKey: Ordered + Plain {
  const bytes: Int
  const padding: Self     // Fills a node's unused slots, so that a search needn't know the count.
  const index_limit: Int  // This is the padding's index.

  pack(index: Int, is_waiting: Bool) -> Self
  index(self) -> Int
  is_waiting(self) -> Bool
}

pub u32 is TreeKey {
  bytes = 4
  padding = 0xffff_ffff
  index_limit = narrow_index_limit

  fn pack(index: Int, is_waiting: Bool) -> u32 { u32(2 * index + Int(is_waiting)) }
  fn index(self) -> Int { Int(self >> 1) }
  fn is_waiting(self) -> Bool { (self & 1) == 1 }
}

pub u64 is TreeKey {
  bytes = 8
  padding = 0xffff_ffff_ffff_ffff
  index_limit = Int.max_value()

  fn pack(index: Int, is_waiting: Bool) -> u64 { 2 * u64(index) + u64(Int(is_waiting)) }
  fn index(self) -> Int { Int(self >> 1) }
  fn is_waiting(self) -> Bool { (self & 1) == 1 }
}

// A chunk's index, which can't be mistaken for the padding.
pub type Key<K: TreeKey> = Int where 0 <= it < K.index_limit

// In a leaf, the values are contents. A branch has children there, and no numbers, and keys[i] is
// the lowest key that child i may hold. A branch's first key is the one that its parent has for it,
// so entries can move between sibling branches just as they do between leaves.
type Node<K: TreeKey> { keys: [K; fanout], values: [u32; fanout], numbers: [u32; fanout] }

// The number is that of the device's chunk, or if the chunk is waiting, that of its owner's slot.
pub data Entry { is_waiting: Bool, number: u32, contents: u32 }

// The height counts the levels above the leaves.
pub type Tree {
  root: u32,
  height: u8,
  pub readonly node_count: u32,
  // What was put in it.
  pub readonly entries: ProofOnly<SpecMap<Int, Entry>> = proof_only(SpecMap()),
  spans: ProofOnly<SpecMap<u32, Span>> = proof_only(SpecMap()),  // Its nodes.
}

// A node's level above the leaves, and the indexes that belong in it.
data Span { level: u8, low: Int, high: Int }

// The entry for an index, unless its chunk is waiting.
pub spec fn Tree.assigned(self, index: Int) -> Entry? {
  if @entries.get(index) is some(entry) and not entry.is_waiting { entry } else { none }
}

// Spare lists the nodes that aren't in any tree.
pub type Forest<K: TreeKey> { nodes: List<Node<K>>, spare: List<u32> }
  claim every id in @spare { id < @nodes.size }
  claim every j in 0..@spare.size {
    every i in 0..j { @spare[i] != @spare[j] }
  }

// The nodes that aren't spare.
pub spec fn Forest.node_count(self) -> Int { @nodes.size - @spare.size }

// What to do with an entry that edit_range has visited.
pub type Verdict = keep | remove | stop

pub fn Forest.new() -> Forest<K> { Forest { nodes: [], spare: [] } }

pub fn Forest.add_tree(edit self) -> Tree {
  claim @has(result) and result.entries.is_empty()
  claim @node_count() == (old self).node_count() + result.node_count
  claim every other: Tree {
    if (old self).has(other) { @has(other) and other.is_apart(result) }
  }

  var tree = Tree { root: 0, height: 0, node_count: 0 }
  tree.root = @add_node(edit tree)
  tree.spans =
    proof_only(tree.spans.with_entry(tree.root, Span { level: 0, low: 0, high: K.index_limit }))
  tree
}

// Takes back the node of a tree that has no entries.
pub fn Forest.remove_tree(edit self, tree: Tree) {
  proved require @has(tree)
  claim @node_count() == (old self).node_count() - tree.node_count
  claim every other: Tree {
    if (old self).has(other) and other.is_apart(tree) { @has(other) }
  }

  if @nodes[tree.root].count() > 0 { panic("a tree that had entries was removed") }
  @spare.push(tree.root)
}

// The memory that a tree's nodes take.
pub fn Forest.byte_size(self, tree: Tree) -> Int {
  Int(tree.node_count) * fanout * (K.bytes + 4 + 4)
}

// This and `contents` find only a chunk that's assigned.
pub inline fn Forest.number(self, tree: Tree, index: Key<K>) -> u32? {
  claim if @has(tree) { result == tree.assigned(index)?.number }

  key = lowest_key<K>(index)
  id = @leaf_for(tree, key)
  proof if @has(tree) { leaf_finds(self, tree, id, key) }
  leaf = @nodes[id]
  prefetch(leaf.numbers)
  leaf.numbers[try leaf.find(key)]
}

pub inline fn Forest.contents(self, tree: Tree, index: Key<K>) -> u32? {
  claim if @has(tree) { result == tree.assigned(index)?.contents }

  key = lowest_key<K>(index)
  id = @leaf_for(tree, key)
  proof if @has(tree) { leaf_finds(self, tree, id, key) }
  leaf = @nodes[id]
  prefetch(leaf.values)
  leaf.values[try leaf.find(key)]
}

// The first entry from `first` to `last`, both included, and its index.
pub inline fn Forest.first_in(self, tree: Tree, first: Int, last: Key<K>) -> (Int, Entry)? {
  proved require @has(tree) and first >= 0
  claim if result is some((index, entry)) {
    first <= index <= last and tree.entries.get(index) == entry
  }

  claim every at in first..(result?.0 else last + 1) { not tree.entries.has(at) }

  var index: Int = first
  while index <= last {
    invariant first <= index
      and every at in first..min(index, last + 1) { not tree.entries.has(at) }

    key = lowest_key<K>(index)
    (id, end) = @leaf_and_end(tree, key)
    leaf = @nodes[id]
    slot = leaf.count_below(key)
    proof { leaf_opens(self, tree, id, key) }

    if leaf.index_at(slot) <= last { return (leaf.index_at(slot), leaf.entry(slot)) }
    index = end.index()
  }

  none
}

// Lets `change` edit the contents of a chunk that's assigned. Returns false if there's none.
pub inline fn Forest.edit_contents(
  edit self,
  edit tree: Tree,
  index: Key<K>,
  change: fn(edit u32),
) -> Bool {
  proved require @has(tree)
  claim @is_edit_of(tree, old self, old tree) and result == ((old tree).assigned(index) is not none)
  claim tree.assigned(index)?.number == (old tree).assigned(index)?.number
  claim every other: Int {
    (result and other == index) or tree.entries.get(other) == (old tree).entries.get(other)
  }

  key = lowest_key<K>(index)
  id = @leaf_for(tree, key)
  proof leaf_finds(self, tree, id, key)
  edit leaf = @nodes[id]
  prefetch(leaf.values)
  slot = leaf.find(key) else return false
  change(edit leaf.values[slot])
  tree.entries = proof_only(tree.entries.with_entry(index, leaf.entry(slot)))
  proof contents_changed(old self, old tree, self, tree, id, key, slot)
  true
}

// Gives an entry to every index from `first` to `last`, both included, in order. `visit` gets the
// one that's there, if any. It descends once for each leaf, and makes room for a run all at once.
pub fn Forest.fill_range(
  edit self,
  edit tree: Tree,
  first: Key<K>,
  last: Key<K>,
  visit: fn(Int, Entry?) -> Entry,
) {
  require first <= last
  proved require @has(tree)
  claim @is_edit_of(tree, old self, old tree)
  claim every index: Int {
    if first <= index <= last {
      tree.entries.has(index)
    } else {
      tree.entries.get(index) == (old tree).entries.get(index)
    }
  }

  var index: Int = first
  while index <= last {
    invariant @has(tree) and @changed_only(tree, old self, old tree) and first <= index <= last + 1

    // The indexes that are done have entries, and all the others are as they were.
    invariant every at: Int {
      if first <= at < index {
        tree.entries.has(at)
      } else {
        tree.entries.get(at) == (old tree).entries.get(at)
      }
    }

    spec (before, old_tree, start) = (self, tree, index)
    (id, end) = @leaf_and_end(tree, lowest_key(index))
    spec span = tree.spans[id]
    proof leaf_opens(self, tree, id, lowest_key(index))
    edit leaf = @nodes[id]
    leaf.prefetch_entries()
    leaf_end = min(last + 1, end.index())

    // The `gap` slots from `slot` on are vacant.
    var slot = leaf.count_below(lowest_key(index)), gap = 0
    while index < leaf_end and slot < fanout {
      invariant @edited_only(id, tree, before, old_tree)
        and leaf.is_open(span, tree.entries, slot, slot + gap, index)
      invariant first <= index and 0 <= gap and 0 <= slot and slot + gap <= fanout
      invariant index + gap <= min(leaf.index_at(slot + gap), leaf_end)
      invariant every at in slot + gap..before.count(id) { leaf.keys[at] != K.padding }
      invariant every at: Int {
        if first <= at < index {
          tree.entries.has(at)
        } else {
          tree.entries.get(at) == (old tree).entries.get(at)
        }
      }

      proof next_entry(leaf, span, tree.entries, slot, slot + gap, index)
      if gap == 0 and leaf.keys[slot].index() != index {
        gap = min(min(leaf.keys[slot].index(), leaf_end) - index, fanout - leaf.count())
        if gap == 0 { break }
        spec closed = leaf
        leaf.open_gap(slot, gap)
        proof gap_opened(closed, leaf, span, tree.entries, slot, gap, index)
      }

      spec opened = leaf
      entry = visit(index, if gap > 0 { none } else { leaf.entry(slot) })
      leaf.set_entry(slot, index, entry)
      proof entry_set(opened, leaf, span, tree.entries, slot, slot + gap, index, index, entry)
      tree.entries = proof_only(tree.entries.with_entry(index, entry))
      gap = max(gap - 1, 0)
      slot += 1
      index += 1
    }

    proof {
      next_entry(leaf, span, tree.entries, slot, slot, index)
      prove leaf.count() >= before.count(id)

      leaf_closes(before, old_tree, self, tree, id, start, slot, index)
    }

    if index < leaf_end { @relieve(edit tree, lowest_key(index)) }
  }
}

pub fn Forest.put(edit self, edit tree: Tree, index: Key<K>, entry: Entry) {
  proved require @has(tree)
  claim @is_edit_of(tree, old self, old tree)
  claim every other: Int {
    tree.entries.get(other) == if other == index { entry } else { (old tree).entries.get(other) }
  }

  @fill_range(edit tree, index, index, (_, _) => entry)
}

// Visits the entries from `first` to `last`, both included, in order. It descends once for each
// leaf, and removes a leaf's entries all at once.
pub fn Forest.edit_range(
  edit self,
  edit tree: Tree,
  first: Key<K>,
  last: Key<K>,
  visit: fn(Int, edit Entry) -> Verdict,
) {
  require first <= last
  proved require @has(tree)
  claim @is_edit_of(tree, old self, old tree)
  claim every index: Int {
    (first <= index <= last and (old tree).entries.has(index))
      or tree.entries.get(index) == (old tree).entries.get(index)
  }

  // A visitor's invariant can name its index only if nothing above the visit assigns to `index`.
  var index: Int = first
  while index <= last {
    invariant @has(tree) and @changed_only(tree, old self, old tree) and first <= index
    invariant tree.is_visited(first, min(index, last + 1), old tree)

    spec (before, old_tree) = (self, tree)
    key = lowest_key<K>(index)
    (id, end) = @leaf_and_end(tree, key)
    spec span = tree.spans[id]
    proof leaf_opens(self, tree, id, key)
    edit leaf = @nodes[id]
    leaf.prefetch_entries()
    var slot = leaf.count_below(key), is_stopped = false
    var kept = slot
    leaf_end = min(last + 1, end.index())
    while index < leaf_end {
      invariant @edited_only(id, tree, before, old_tree)
        and leaf.is_open(span, tree.entries, kept, slot, index)
      invariant first <= index <= leaf_end and 0 <= kept <= slot <= fanout and not is_stopped
      invariant kept < slot or every at in slot..before.count(id) { leaf.keys[at] != K.padding }
      invariant tree.is_visited(first, index, old tree)

      proof next_entry(leaf, span, tree.entries, kept, slot, index)
      if leaf.index_at(slot) == index {
        spec opened = leaf
        var entry = leaf.entry(slot)
        verdict = visit(index, edit entry)
        leaf.set_entry(kept, index, entry)
        if verdict is :remove {
          proof entry_dropped(opened, leaf, span, tree.entries, kept, slot, index)
          tree.entries = proof_only(tree.entries.without(index))
        } else {
          proof entry_set(opened, leaf, span, tree.entries, kept, slot, index, index, entry)
          tree.entries = proof_only(tree.entries.with_entry(index, entry))
          kept += 1
        }

        slot += 1
        index += 1
        is_stopped = verdict is :stop
        if is_stopped { break }
      }

      proof skip_to_entry(leaf, span, tree.entries, kept, slot, index, leaf_end)
      index = min(leaf.index_at(slot), leaf_end)
    }

    proof next_entry(leaf, span, tree.entries, kept, slot, index)
    if kept < slot {
      spec opened = leaf
      leaf.close_gap(kept, slot - kept)
      proof gap_closed(opened, leaf, span, tree.entries, kept, slot, index)
    }

    prove if kept == slot {
      before.count(id) <= slot or leaf.keys[before.count(id) - 1] != K.padding
    }

    proof leaf_closes(before, old_tree, self, tree, id, key.index(), kept, index)
    if kept < slot and leaf.count() < min_count { @refill(edit tree, key) }
    if is_stopped { break }
  }
}

inline fn Forest.leaf_for(self, tree: Tree, key: K) -> u32 {
  spec is_valid = @is_search_tree(tree) and key.index() < K.index_limit and not key.is_waiting()

  claim if is_valid {
    tree.leads_to(result, 0, key.index()) and result < @nodes.size
  }

  var id = tree.root
  for _depth in 0..tree.height {
    // The key belongs in this node.
    invariant if is_valid {
      tree.leads_to(id, tree.height - _depth, key.index()) and id < @nodes.size
    }

    proof if is_valid { step_down(self, tree, id, tree.height - _depth, key) }
    id = @nodes[id].child_for(key)
  }

  id
}

// Returns the leaf that a key belongs in, and the lowest key that belongs in a later one.
inline fn Forest.leaf_and_end(self, tree: Tree, key: K) -> (u32, K) {
  proved require @is_search_tree(tree) and key.index() < K.index_limit and not key.is_waiting()
  claim tree.leads_to(result.0, 0, key.index()) and result.0 < @nodes.size
  claim result.1.index() == tree.spans[result.0].high

  var id = tree.root, end = K.padding
  for _depth in 0..tree.height {
    // `end` is where this node's span ends.
    invariant end.index() == tree.spans[id].high

    proof {
      step_down(self, tree, id, tree.height - _depth, key)
      child_spans(self, tree, id, @nodes[id].rank(key) - 1)
    }

    branch = @nodes[id]
    prefetch(branch.values)
    rank = branch.rank(key)
    if rank < fanout and branch.keys[rank] < end { end = branch.keys[rank] }
    id = branch.values[rank - 1]
  }

  (id, end)
}

// Makes room in the full leaf that a key belongs in. Full branches are relieved on the way down, so
// that a split always finds room in its parent.
fn Forest.relieve(edit self, edit tree: Tree, key: K) {
  proved require @has(tree) and key.index() < K.index_limit and not key.is_waiting()
  claim @has(tree) and @is_reshaped(tree, old self, old tree)

  if @nodes[tree.root].is_full() { @add_level(edit tree) }

  var id = tree.root
  height = tree.height
  for _depth in 0..height {
    invariant @is_reshaped(tree, old self, old tree)
      and @is_dense(tree, none)
      and tree.height == height
    invariant tree.leads_to(id, height - _depth, key.index()) and id < @nodes.size
    invariant @count(id) < fanout
    invariant @root_forks(tree)
      or (_depth == 0 and @count(id) == 1 and @count(@nodes[id].values[0]) == fanout)

    proof step_down(self, tree, id, height - _depth, key)
    slot = @nodes[id].rank(key) - 1
    if @child(id, slot).is_full() { @make_room(edit tree, id, slot) }
    proof step_down(self, tree, id, height - _depth, key)
    id = @nodes[id].child_for(key)
  }
}

// Refills the thin leaf that a key belongs in. Thin branches are refilled on the way down, so that
// a merge can always take an entry from its parent.
fn Forest.refill(edit self, edit tree: Tree, key: K) {
  proved require @is_search_tree(tree) and @is_dense(tree, key.index()) and @root_forks(tree)
  proved require key.index() < K.index_limit and not key.is_waiting()
  claim @has(tree) and @is_reshaped(tree, old self, old tree)

  var id = tree.root
  height = tree.height
  for _depth in 0..height {
    invariant @is_reshaped(tree, old self, old tree)
      and @is_dense(tree, key.index())
      and tree.height == height

    // The key belongs in this node, which can spare an entry for a merge below it.
    invariant tree.leads_to(id, height - _depth, key.index()) and id < @nodes.size
    invariant if _depth == 0 {
      id == tree.root and @root_forks(tree)
    } else {
      @count(tree.root) > 0 and @count(id) >= min_count + Int(_depth < height)
    }

    proof step_down(self, tree, id, height - _depth, key)
    slot = @nodes[id].rank(key) - 1
    if @child(id, slot).count() <= min_count {
      spec first = max(slot - 1, 0)
      proof {
        siblings_meet(self, tree, id, first)
        child_is_within(self, tree, id, first)
        child_is_within(self, tree, id, first + 1)
      }

      prove @count(@child_id(id, first)) + @count(@child_id(id, first + 1))
        >= min_count + Int(_depth + 1 < height)
      @merge_or_even_out(edit tree, id, max(slot - 1, 0))
    }

    proof step_down(self, tree, id, height - _depth, key)
    id = @nodes[id].child_for(key)
  }

  prove @is_dense(tree, none)
  if tree.height > 0 and @nodes[tree.root].count() == 1 { @drop_level(edit tree) }
}

fn Forest.add_level(edit self, edit tree: Tree) {
  proved require @has(tree) and @count(tree.root) == fanout
  claim @is_reshaped(tree, old self, old tree) and @is_dense(tree, none) and tree.height > 0
  claim @count(tree.root) == 1 and @count(@nodes[tree.root].values[0]) == fanout

  top = @add_node(edit tree)
  @nodes[top].insert_child(0, lowest_key(0), tree.root)
  tree.root = top
  tree.height += 1
  tree.spans =
    proof_only(tree.spans.with_entry(top, Span { level: tree.height, low: 0, high: K.index_limit }))
  proof level_added(old self, old tree, self, tree)
}

fn Forest.drop_level(edit self, edit tree: Tree) {
  proved require @is_search_tree(tree)
    and @is_dense(tree, none)
    and tree.height > 0
    and @count(tree.root) == 1
  claim @is_reshaped(tree, old self, old tree) and @has(tree)

  top = tree.root
  tree.root = @nodes[top].values[0]
  tree.height -= 1
  @remove_node(edit tree, top)
  proof level_dropped(old self, old tree, self, tree)
}

// Returns an empty node. The caller gives it a span.
fn Forest.add_node(edit self, edit tree: Tree) -> u32 {
  claim not (old self).is_in_use(result) and @node_count() == (old self).node_count() + 1
  claim every id: u32 { @is_in_use(id) == ((old self).is_in_use(id) or id == result) }
  claim every id: u32 {
    if (old self).is_in_use(id) { @nodes[id] == (old @nodes)[id] }
  }

  claim @nodes[result].is_empty()
  claim identical(tree, Tree { ..old tree, node_count: tree.node_count })
    and tree.node_count == old tree.node_count + 1

  tree.node_count += 1
  if @spare.pop() is some(id) {
    @nodes[id].keys.fill(K.padding)
    return id
  }

  @nodes.push(Node { keys: [K.padding; fanout], values: [0; fanout], numbers: [0; fanout] })
  u32(@nodes.size - 1)
}

fn Forest.remove_node(edit self, edit tree: Tree, id: u32) {
  proved require @is_in_use(id)

  tree.node_count -= 1
  tree.spans = proof_only(tree.spans.without(id))
  @spare.push(id)
}

fn Forest.child(self, parent: u32, slot: Int) -> read Node<K> {
  @nodes[@nodes[parent].values[slot]]
}

// Relieves a full child. A sibling needs two vacant slots to help, since the new key may belong in
// either of the pair.
fn Forest.make_room(edit self, edit tree: Tree, parent: u32, slot: Int) {
  spec full = (old self).child_id(parent, slot)

  proved require @is_branch(tree, parent) and @is_dense(tree, none)
  proved require 0 <= slot < @count(parent) < fanout and @count(full) == fanout
  claim @is_reshaped_below(parent, tree, old self, old tree) and @is_dense(tree, none)
  claim @count(parent) >= max((old self).count(parent), 2)
  claim every index: Int, id: u32 {
    if (old tree).leads_to(full, tree.level_of(parent) - 1, index)
        and tree.leads_to(id, tree.level_of(parent) - 1, index) {
      @count(id) < fanout
    }
  }

  if slot > 0 and @child(parent, slot - 1).count() <= fanout - 2 {
    @even_out(edit tree, parent, slot - 1)
  } else if slot + 1 < @nodes[parent].count() and @child(parent, slot + 1).count() <= fanout - 2 {
    @even_out(edit tree, parent, slot)
  } else {
    @split(edit tree, parent, slot)
  }
}

// Leaves at least min_count entries in whatever remains of the children at slot and slot + 1, and
// more than that unless one was empty.
fn Forest.merge_or_even_out(edit self, edit tree: Tree, parent: u32, slot: Int) {
  spec left = (old self).child_id(parent, slot)
  spec right = (old self).child_id(parent, slot + 1)

  proved require @is_branch(tree, parent) and 0 <= slot < @count(parent) - 1
  claim @is_recut(parent, left, right, tree, old self, old tree)
  claim @count(parent) >= (old self).count(parent) - 1
  claim if tree.spans.has(right) {
    @count(left) > min_count and @count(right) > min_count
  } else {
    @count(left) == (old self).count(left) + (old self).count(right)
  }

  total = @child(parent, slot).count() + @child(parent, slot + 1).count()
  if total >= fanout { return @even_out(edit tree, parent, slot) }

  proof {
    siblings_meet(self, tree, parent, slot)
    child_is_within(self, tree, parent, slot)
    child_is_within(self, tree, parent, slot + 1)
  }

  left_id = @nodes[parent].values[slot]
  right_id = @nodes[parent].values[slot + 1]
  @nodes.edit_two(left_id, right_id, (edit lower, edit higher) => {
    lower.move_boundary(edit higher, total)
  })

  prove every index: Int { not @nodes[right_id].has(index) }
  prove every index: Int {
    @nodes[left_id].get(index) == (old @nodes)[left_id].get_with((old @nodes)[right_id], index)
  }

  @nodes[parent].remove_child(slot + 1)
  spec high = tree.spans[right_id].high
  tree.spans = proof_only(tree.spans.with_entry(left_id, Span { ..tree.spans[left_id], high }))
  @remove_node(edit tree, right_id)
  proof recut_is_sound(old self, old tree, self, tree, parent, left_id, right_id)
}

// Shares entries equally between the children at slot and slot + 1.
fn Forest.even_out(edit self, edit tree: Tree, parent: u32, slot: Int) {
  spec left = (old self).child_id(parent, slot)
  spec right = (old self).child_id(parent, slot + 1)
  spec total = (old self).count(left) + (old self).count(right)

  proved require @is_branch(tree, parent) and 0 <= slot < @count(parent) - 1 and total >= 2
  claim @is_recut(parent, left, right, tree, old self, old tree) and tree.spans.has(right)
  claim @count(parent) == (old self).count(parent)
  claim @count(left) == total / 2 and @count(right) == total - total / 2

  proof {
    siblings_meet(self, tree, parent, slot)
    child_is_within(self, tree, parent, slot)
    child_is_within(self, tree, parent, slot + 1)
  }

  left_id = @nodes[parent].values[slot]
  right_id = @nodes[parent].values[slot + 1]
  boundary = @share(left_id, right_id)
  @nodes[parent].set_key(slot + 1, boundary)
  tree.spans =
    proof_only(tree.recut(left_id, right_id, boundary.index(), tree.spans[right_id].high))
  proof recut_is_sound(old self, old tree, self, tree, parent, left_id, right_id)
}

// Gives half of a full child's entries to a new sibling.
fn Forest.split(edit self, edit tree: Tree, parent: u32, slot: Int) {
  spec left = (old self).child_id(parent, slot)

  proved require @is_branch(tree, parent)
    and 0 <= slot < @count(parent) < fanout
    and @count(left) == fanout
  claim @count(parent) == (old self).count(parent) + 1
  claim {
    right = @child_id(parent, slot + 1)
    @is_recut(parent, left, right, tree, old self, old tree)
      and @count(left) == fanout / 2
      and @count(right) == fanout / 2
  }

  proof child_is_within(self, tree, parent, slot)
  left_id = @nodes[parent].values[slot]
  right_id = @add_node(edit tree)
  boundary = @share(left_id, right_id)
  @nodes[parent].insert_child(slot + 1, boundary, right_id)
  tree.spans = proof_only(tree.recut(left_id, right_id, boundary.index(), tree.spans[left_id].high))
  proof recut_is_sound(old self, old tree, self, tree, parent, left_id, right_id)
}

// Shares entries equally between two neighbors, and returns the lowest key for the one on the
// right.
fn Forest.share(edit self, left_id: u32, right_id: u32) -> K {
  spec was = old @nodes
  spec total = (old self).count(left_id) + (old self).count(right_id)

  proved require left_id < @nodes.size and right_id < @nodes.size
  proved require @nodes[left_id].precedes(@nodes[right_id]) and total >= 2
  claim @nodes.size == was.size and @spare == old @spare
  claim every id in 0..was.size { id == left_id or id == right_id or @nodes[id] == was[id] }
  claim @count(left_id) == total / 2 and @count(right_id) == total - total / 2
  claim @nodes[left_id].is_sorted() and @nodes[right_id].is_sorted() and not result.is_waiting()
  claim @nodes[right_id].has(result.index())
    and @nodes[left_id].has(@nodes[left_id].keys[0].index())
  claim every index: Int {
    entry = was[left_id].get_with(was[right_id], index)
    @nodes[left_id].get(index) == (if index < result.index() { entry } else { none })
      and @nodes[right_id].get(index) == if index < result.index() { none } else { entry }
  }

  @nodes.edit_two(left_id, right_id, (edit left, edit right) => {
    left.move_boundary(edit right, (left.count() + right.count()) / 2)
  })

  proof {
    slots_are_the_map(@nodes[left_id])
    slots_are_the_map(@nodes[right_id])
  }

  lowest_key(@nodes[right_id].keys[0].index())
}

// Moves entries between a node and its neighbor to the right, until the node has `count` of them.
fn Node.move_boundary(edit self, edit right: Node<K>, count: Int) {
  spec total = (old self).count() + (old right).count()

  proved require @precedes(right) and 0 <= count <= min(total, fanout) and total - count <= fanout
  claim @precedes(right) and @count() == count and right.count() == total - count
  claim every index: Int {
    @get_with(right, index) == (old self).get_with(old right, index)
  }

  had = @count()
  if count < had {
    right.open_gap(0, had - count)
    right.copy_entries(0, self, count, had - count)
    @close_gap(count, had - count)
  } else {
    @copy_entries(had, right, 0, count - had)
    right.close_gap(0, count - had)
  }

  proof boundary_moved(old self, old right, self, right, count)
}

inline fn lowest_key<K: TreeKey>(index: Key<K>) -> K { key_of(index, false) }

inline fn key_of<K: TreeKey>(index: Key<K>, is_waiting: Bool) -> K {
  claim result != K.padding and result.index() == index and result.is_waiting() == is_waiting

  K.pack(index, is_waiting)
}

// Starts to fetch a node's values while its keys are searched, so that they miss the cache
// together.
inline fn prefetch(values: [u32; fanout]) {
  for slot in 0..fanout by 16 { values.prefetch(slot) }
}

inline fn Node.prefetch_entries(self) {
  prefetch(@values)
  prefetch(@numbers)
}

// The index in a slot, which is the padding's if the slot is past the last entry.
inline fn Node.index_at(self, slot: Int) -> Int { @keys.get(slot)?.index() else K.index_limit }

inline fn Node.entry(self, slot: Int) -> Entry {
  require 0 <= slot < fanout
  claim never panics

  Entry { is_waiting: @keys[slot].is_waiting(), number: @numbers[slot], contents: @values[slot] }
}

inline fn Node.set_entry(edit self, slot: Int, index: Key<K>, entry: Entry) {
  claim @keys[slot].index() == index and @entry(slot) == entry
  claim every at in 0..fanout { at == slot or @matches(at, old self, at) }

  @keys[slot] = key_of(index, entry.is_waiting)
  @numbers[slot] = entry.number
  @values[slot] = entry.contents
}

inline fn Node.child_for(self, key: K) -> u32 {
  prefetch(@values)
  @values[@rank(key) - 1]
}

inline fn Node.find(self, key: K) -> Int? {
  claim if result is some(slot) {
    0 <= slot < fanout and @keys[slot] == key
  } else {
    not @keys.has(key)
  }

  var found: u32 = 0
  for slot in 0..fanout {
    invariant every bit in 0..fanout { has_bit(found, bit) == (bit < slot and @keys[bit] == key) }

    found |= if @keys[slot] == key { u32(1) << slot } else { 0 }
  }

  if found == 0 { none } else { found.trailing_zeros() }
}

// Counts the keys that are at most `key`, with vector compares and no branch to mispredict.
inline fn Node.rank(self, key: K) -> Int {
  claim 0 <= result <= fanout
  claim if @is_sorted() {
    every slot in 0..fanout { (slot < result) == (@keys[slot] <= key) }
  }

  var found: u32 = 0
  for slot in 0..fanout {
    invariant every bit in 0..fanout { has_bit(found, bit) == (bit < slot and @keys[bit] <= key) }

    found |= if @keys[slot] <= key { u32(1) << slot } else { 0 }
  }

  proof low_bits_are_counted(found)
  found.count_ones()
}

inline fn Node.count_below(self, key: K) -> Int {
  claim 0 <= result <= fanout
  claim if @is_sorted() {
    every slot in 0..fanout { (slot < result) == (@keys[slot] < key) }
  }

  var found: u32 = 0
  for slot in 0..fanout {
    invariant every bit in 0..fanout { has_bit(found, bit) == (bit < slot and @keys[bit] < key) }

    found |= if @keys[slot] < key { u32(1) << slot } else { 0 }
  }

  proof low_bits_are_counted(found)
  found.count_ones()
}

fn Node.count(self) -> Int {
  claim 0 <= result <= fanout
  claim if @is_sorted() {
    every slot in 0..fanout { (slot < result) == (@keys[slot] != K.padding) }
  }

  @count_below(K.padding)
}

fn Node.is_full(self) -> Bool {
  claim if @is_sorted() { result == (@count() == fanout) }

  @keys[fanout - 1] != K.padding
}

fn Node.insert_child(edit self, slot: Int, key: K, value: u32) {
  claim @values[slot] == value
  proved require @is_sorted() and 0 <= slot <= @count() < fanout
  proved require @may_have(slot - 1, key, slot)
  claim @is_sorted() and @count() == (old self).count() + 1 and @links(key.index(), value)
  claim every index: Int { index == key.index() or @get(index) == (old self).get(index) }

  @open_gap(slot, 1)
  @keys[slot] = key
  @values[slot] = value
  proof {
    slots_moved(old self, slot, (old self).count(), self, slot + 1)
  }
}

fn Node.remove_child(edit self, slot: Int) {
  proved require @is_sorted() and 0 <= slot < @count()
  claim @is_sorted() and @count() == (old self).count() - 1
  claim every index: Int {
    @get(index) == if index == (old @keys)[slot].index() { none } else { (old self).get(index) }
  }

  @close_gap(slot, 1)
  prove @is_sorted()
  proof {
    slots_moved(old self, slot + 1, (old self).count(), self, slot)
  }
}

fn Node.set_key(edit self, slot: Int, key: K) {
  proved require @is_sorted() and 0 <= slot < @count() and @may_have(slot - 1, key, slot + 1)
  claim @is_sorted() and @count() == (old self).count() and @links(key.index(), (old @values)[slot])
  claim every index: Int {
    index == key.index()
      or @get(index)
        == if index == (old @keys)[slot].index() { none } else { (old self).get(index) }
  }

  @keys[slot] = key
}

fn Node.copy_entries(edit self, slot: Int, source: Node<K>, from: Int, count: Int) {
  claim every at in 0..fanout {
    if slot <= at < slot + count {
      @matches(at, source, at - slot + from)
    } else {
      @matches(at, old self, at)
    }
  }

  @keys[slot..slot + count].copy_from(source.keys[from..from + count])
  @values[slot..slot + count].copy_from(source.values[from..from + count])
  @numbers[slot..slot + count].copy_from(source.numbers[from..from + count])
}

// Moves the entries from a slot to the end of the node, along with the padding after them.
fn Node.shift(edit self, from: Int, to: Int) {
  count = fanout - max(from, to)
  @keys.copy_items(from, to, count)
  @values.copy_items(from, to, count)
  @numbers.copy_items(from, to, count)
}

fn Node.open_gap(edit self, slot: Int, width: Int) {
  proved require width >= 0
  claim every at in 0..fanout {
    @matches(at, old self, if at < slot + width { at } else { at - width })
  }

  @shift(slot, slot + width)
}

fn Node.close_gap(edit self, slot: Int, width: Int) {
  proved require width >= 0
  claim every at in 0..fanout {
    if at < fanout - width {
      @matches(at, old self, if at < slot { at } else { at + width })
    } else {
      @keys[at] == K.padding
    }
  }

  @shift(slot + width, slot)
  @keys[fanout - width..].fill(K.padding)
}
