// Why a tree has just the entries that its visitors gave it, though a leaf has a hole in it while a
// range is being visited.

part of forest

// Apart from the slots in hole..end, the leaf lists the entries in its span, in order. Those before
// the hole are below `index`, and the others aren't.
spec fn Node.is_open(
  self,
  span: Span,
  entries: SpecMap<Int, Entry>,
  hole: Int,
  end: Int,
  index: Int,
) -> Bool {
  opaque

  0 <= hole <= end <= fanout
    and 0 <= span.low <= index <= span.high <= K.index_limit
    and (every slot in 0..hole { @keys[slot].index() < index })
    and (every slot in end..fanout { index <= @keys[slot].index() })
    and (every slot in 0..fanout {
      at = @keys[slot].index()
      hole <= slot < end
        or @keys[slot] == K.padding
        or (span.has(at) and entries.get(at) == @entry(slot))
    })
    and (every j in 0..fanout {
      every i in 0..j {
        hole <= i < end
          or hole <= j < end
          or @keys[j] == K.padding
          or @keys[i].index() < @keys[j].index()
      }
    })
    and every at: Int {
      if span.has(at) and entries.has(at) {
        any slot in 0..fanout { not hole <= slot < end and @keys[slot].index() == at }
      }
    }
}

// Only one leaf has changed, and the entries in its span.
spec fn Forest.edited_only(self, id: u32, tree: Tree, before: Forest<K>, old_tree: Tree) -> Bool {
  @nodes.size == before.nodes.size
    and @spare == before.spare
    and identical(tree, Tree { ..old_tree, entries: tree.entries })
    and (every other in 0..@nodes.size { other == id or @nodes[other] == before.nodes[other] })
    and every index: Int {
      old_tree.leads_to(id, 0, index) or tree.entries.get(index) == old_tree.entries.get(index)
    }
}

proof fn leaf_opens<K: TreeKey>(forest: Forest<K>, tree: Tree, id: u32, key: K) {
  spec leaf = forest.nodes[id]
  spec slot = leaf.count_below(key)

  require forest.is_search_tree(tree), tree.leads_to(id, 0, key.index()), id < forest.nodes.size
  require not key.is_waiting()

  claim leaf.is_sorted() and leaf.is_open(tree.spans[id], tree.entries, slot, slot, key.index())

  node_fits(forest, tree, id)
}

// The slot after the hole has the next entry.
proof fn next_entry<K: TreeKey>(
  leaf: Node<K>,
  span: Span,
  entries: SpecMap<Int, Entry>,
  hole: Int,
  end: Int,
  index: Int,
) {
  spec next = leaf.index_at(end)

  require leaf.is_open(span, entries, hole, end, index)

  claim 0 <= hole <= end <= fanout
    and 0 <= span.low <= index <= span.high <= K.index_limit
    and index <= next
  claim every at in index..min(next, span.high) { not entries.has(at) }
  claim if next < K.index_limit { span.has(next) and entries.get(next) == leaf.entry(end) }
  claim if hole == end { leaf.is_sorted() and hole <= leaf.count() }
}

proof fn skip_to_entry<K: TreeKey>(
  leaf: Node<K>,
  span: Span,
  entries: SpecMap<Int, Entry>,
  hole: Int,
  end: Int,
  index: Int,
  limit: Int,
) {
  require leaf.is_open(span, entries, hole, end, index),
    0 <= end <= fanout,
    index <= limit <= span.high
  claim leaf.is_open(span, entries, hole, end, min(leaf.index_at(end), limit))
    and index <= leaf.index_at(end)
  claim every at in index..min(leaf.index_at(end), limit) { not entries.has(at) }
}

proof fn gap_opened<K: TreeKey>(
  before: Node<K>,
  after: Node<K>,
  span: Span,
  entries: SpecMap<Int, Entry>,
  slot: Int,
  gap: Int,
  index: Int,
) {
  require before.is_open(span, entries, slot, slot, index), 0 < gap <= fanout - before.count()
  require every at in 0..fanout {
    after.matches(at, before, if at < slot + gap { at } else { at - gap })
  }

  claim after.is_open(span, entries, slot, slot + gap, index)

  prove every at in slot..before.count() { after.keys[at + gap] == before.keys[at] }
}

// An entry for `index` goes in the hole's first slot. It takes the place of the one after the hole,
// if that's for the same index.
proof fn entry_set<K: TreeKey>(
  before: Node<K>,
  after: Node<K>,
  span: Span,
  entries: SpecMap<Int, Entry>,
  hole: Int,
  end: Int,
  from: Int,
  index: Key<K>,
  entry: Entry,
) {
  spec new_end = if before.index_at(end) == index { end + 1 } else { end }

  require before.is_open(span, entries, hole, end, from), 0 <= hole < min(new_end, fanout)
  require from <= index <= before.index_at(end), index < span.high
  require after.keys[hole].index() == index and after.entry(hole) == entry
  require every at in 0..fanout { at == hole or after.matches(at, before, at) }

  claim after.is_open(span, entries.with_entry(index, entry), hole + 1, new_end, index + 1)
}

// The entry after the hole joins it.
proof fn entry_dropped<K: TreeKey>(
  before: Node<K>,
  after: Node<K>,
  span: Span,
  entries: SpecMap<Int, Entry>,
  hole: Int,
  end: Int,
  from: Int,
) {
  spec index = before.index_at(end)

  require before.is_open(span, entries, hole, end, from), index < K.index_limit
  require every at in 0..fanout { at == hole or after.matches(at, before, at) }

  claim after.is_open(span, entries.without(index), hole, end + 1, index + 1)
}

proof fn gap_closed<K: TreeKey>(
  before: Node<K>,
  after: Node<K>,
  span: Span,
  entries: SpecMap<Int, Entry>,
  hole: Int,
  end: Int,
  index: Int,
) {
  spec gap = end - hole

  require before.is_open(span, entries, hole, end, index)
  require every at in 0..fanout {
    if at < fanout - gap {
      after.matches(at, before, if at < hole { at } else { at + gap })
    } else {
      after.keys[at] == K.padding
    }
  }

  claim after.is_open(span, entries, hole, hole, index)

  prove every at in end..fanout { after.keys[at - gap] == before.keys[at] }
}

proof fn leaf_closes<K: TreeKey>(
  before: Forest<K>,
  old_tree: Tree,
  after: Forest<K>,
  tree: Tree,
  id: u32,
  start: Key<K>,
  slot: Int,
  index: Int,
) {
  spec leaf = after.nodes[id]
  spec span = old_tree.spans[id]

  require before.has(old_tree), old_tree.leads_to(id, 0, start), id < after.nodes.size
  require after.edited_only(id, tree, before, old_tree),
    leaf.is_open(span, tree.entries, slot, slot, index)

  claim after.is_search_tree(tree) and after.is_dense(tree, start) and after.root_forks(tree)
  claim after.changed_only(tree, before, old_tree) and leaf.is_sorted()
  claim if leaf.count() >= min(before.count(id), min_count) { after.is_dense(tree, none) }
}

proof fn contents_changed<K: TreeKey>(
  before: Forest<K>,
  old_tree: Tree,
  after: Forest<K>,
  tree: Tree,
  id: u32,
  key: K,
  slot: Int,
) {
  spec was = before.nodes[id]
  spec leaf = after.nodes[id]
  spec index = key.index()

  require before.has(old_tree), old_tree.leads_to(id, 0, index), id < after.nodes.size
  require after.edited_only(id, tree, before, old_tree),
    0 <= slot < fanout,
    was.keys[slot] == key,
    not key.is_waiting()
  require leaf.keys == was.keys, every at in 0..fanout { at == slot or leaf.matches(at, was, at) }
  require identical(tree.entries, old_tree.entries.with_entry(index, leaf.entry(slot)))

  claim after.is_edit_of(tree, before, old_tree)

  node_fits(before, old_tree, id)
  leaf_closes(before, old_tree, after, tree, id, index, slot + 1, index + 1)
}

// Only entries that it had in first..end may have changed.
spec fn Tree.is_visited(self, first: Int, end: Int, before: Tree) -> Bool {
  every index: Int {
    (first <= index < end and before.entries.has(index))
      or @entries.get(index) == before.entries.get(index)
  }
}
