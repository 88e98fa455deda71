// Why a tree keeps its entries when its nodes are split, merged or evened out.

part of forest

// It's a search tree with the same entries as before, and no other tree has been touched.
spec fn Forest.is_reshaped(self, tree: Tree, before: Forest<K>, old_tree: Tree) -> Bool {
  @is_search_tree(tree)
    and identical(tree.entries, old_tree.entries)
    and @changed_only(tree, before, old_tree)
}

// Also, only a branch and its children have changed.
spec fn Forest.is_reshaped_below(
  self,
  parent: u32,
  tree: Tree,
  before: Forest<K>,
  old_tree: Tree,
) -> Bool {
  @is_reshaped(tree, before, old_tree)
    and tree.root == old_tree.root
    and tree.height == old_tree.height
    and tree.spans.get(parent) == old_tree.spans.get(parent)
    and (parent == tree.root or @count(tree.root) == before.count(tree.root))
}

// Also, just two neighbors among those children have changed, and they span what they did before.
// The one on the right may be new, or gone.
spec fn Forest.is_recut(
  self,
  parent: u32,
  left: u32,
  right: u32,
  tree: Tree,
  before: Forest<K>,
  old_tree: Tree,
) -> Bool {
  level = old_tree.level_of(parent) - 1
  @is_reshaped_below(parent, tree, before, old_tree)
    and tree.spans.has(left)
    and left != parent
    and right != parent
    and left != tree.root
    and right != tree.root
    and (every id: u32 {
      if id != left and id != right {
        tree.spans.get(id) == old_tree.spans.get(id)
          and (id == parent or not tree.spans.has(id) or @count(id) == before.count(id))
      }
    })
    and every index: Int, id: u32 {
      if (old_tree.leads_to(left, level, index) or old_tree.leads_to(right, level, index))
          and tree.leads_to(id, level, index) {
        id == left or id == right
      }
    }
}

spec fn Forest.is_branch(self, tree: Tree, id: u32) -> Bool {
  @is_search_tree(tree) and id < @nodes.size and tree.level_of(id) > 0
}

spec fn Forest.child_id(self, parent: u32, slot: Int) -> u32 {
  if parent < @nodes.size and 0 <= slot < fanout { @nodes[parent].values[slot] } else { 0 }
}

spec fn Tree.level_of(self, id: u32) -> Int {
  if @spans.get(id) is some(span) { span.level } else { -1 }
}

// The spans once `left` ends at `cut`, and `right` goes on from there to `high`.
spec fn Tree.recut(self, left: u32, right: u32, cut: Int, high: Int) -> SpecMap<u32, Span> {
  require @spans.has(left), 0 <= cut <= high <= Int.max_value()

  span = @spans[left]
  @spans
    .with_entry(left, Span { ..span, high: cut })
    .with_entry(right, Span { ..span, low: cut, high })
}

// A child's keys are between its parent's keys for it and for the next.
proof fn child_is_within<K: TreeKey>(forest: Forest<K>, tree: Tree, parent: u32, slot: Int) {
  spec node = forest.nodes[parent]
  spec id = node.values[slot]

  require forest.is_branch(tree, parent), 0 <= slot < node.count()

  claim node.is_sorted()
    and forest.is_in_use(parent)
    and forest.is_in_use(id)
    and forest.nodes[id].is_sorted()
  claim tree.spans.has(id) and tree.level_of(id) == tree.level_of(parent) - 1 and id != tree.root
  claim node.links(tree.spans[id].low, id) and node.keys[slot].index() == tree.spans[id].low
  claim tree.spans[id].low < tree.spans[id].high <= K.index_limit
  claim slot + 1 == fanout or tree.spans[id].high <= node.keys[slot + 1].index()
  claim every index: Int {
    if forest.nodes[id].has(index) { tree.spans[id].has(index) }
  }

  child_spans(forest, tree, parent, slot)
}

proof fn siblings_meet<K: TreeKey>(forest: Forest<K>, tree: Tree, parent: u32, slot: Int) {
  spec node = forest.nodes[parent]
  spec left = node.values[slot]
  spec right = node.values[slot + 1]

  require forest.is_branch(tree, parent), 0 <= slot < node.count() - 1

  claim tree.spans.has(left)
    and tree.spans.has(right)
    and tree.spans[left].high == tree.spans[right].low

  child_spans(forest, tree, parent, slot)
  child_spans(forest, tree, parent, slot + 1)
}

proof fn recut_is_sound<K: TreeKey>(
  before: Forest<K>,
  old_tree: Tree,
  after: Forest<K>,
  tree: Tree,
  parent: u32,
  left: u32,
  right: u32,
) {
  spec level = old_tree.spans[left].level
  spec low = old_tree.spans[left].low
  spec old_cut = old_tree.spans[left].high
  spec high = old_tree.spans.get(right)?.high else old_cut
  spec cut = tree.spans[left].high

  require before.is_branch(old_tree, parent),
    old_tree.spans.has(left),
    tree.spans.has(left),
    left != right
  require before.is_in_use(left), after.is_in_use(left), after.is_in_use(parent)
  require before.nodes[parent].links(low, left)
  require if old_tree.spans.has(right) {
    before.is_in_use(right) and before.nodes[parent].links(old_cut, right)
  } else {
    not before.is_in_use(right)
  }

  // The spans.
  require tree.root == old_tree.root,
    tree.height == old_tree.height,
    identical(tree.entries, old_tree.entries)
  require tree.spans[left].level == level and tree.spans[left].low == low and low < cut <= high
  require if tree.spans.get(right) is some(span) {
    span.level == level and span.low == cut and span.high == high and cut < high
  } else {
    cut == high
  }

  require every id: u32 {
    id == left or id == right or tree.spans.get(id) == old_tree.spans.get(id)
  }

  require tree.node_count - tree.spans.size() == old_tree.node_count - old_tree.spans.size()
  require after.node_count() - tree.node_count == before.node_count() - old_tree.node_count

  // The nodes.
  require every id: u32 {
    if before.is_in_use(id) and id != parent and id != left and id != right {
      after.is_in_use(id) and after.nodes[id] == before.nodes[id]
    }
  }

  require after.nodes[left].is_sorted(), after.nodes[parent].is_sorted()
  require if cut < high {
    after.is_in_use(right)
      and after.nodes[right].is_sorted()
      and after.nodes[right].has(cut)
      and after.nodes[parent].links(cut, right)
  }

  require every index: Int {
    entry = if old_tree.spans.has(right) {
      before.nodes[left].get_with(before.nodes[right], index)
    } else {
      before.nodes[left].get(index)
    }

    after.nodes[left].get(index) == (if index < cut { entry } else { none })
      and (cut == high or after.nodes[right].get(index) == if index < cut { none } else { entry })
  }

  require every index: Int {
    (index == cut and cut < high)
      or after.nodes[parent].get(index)
        == if index == old_cut and old_cut < high { none } else { before.nodes[parent].get(index) }
  }

  claim after.is_recut(parent, left, right, tree, before, old_tree)

  unfold before.is_search_tree(old_tree)
  prove old_tree.level_of(parent) == level + 1
  prove if old_tree.spans.get(right) is some(span) {
    span.level == level and span.low == old_cut and old_cut < high
  }

  prove after.nodes[parent].fits(tree.spans[parent], tree)

  prove after.nodes[left].fits(tree.spans[left], tree)
  prove if cut < high { after.nodes[right].fits(tree.spans[right], tree) }
  prove every id: u32 {
    if tree.spans.has(id) and id != parent and id != left and id != right {
      before.nodes[id].fits(old_tree.spans[id], tree)
    }
  }

  prove after.is_search_tree(tree)
}

proof fn level_added<K: TreeKey>(before: Forest<K>, old_tree: Tree, after: Forest<K>, tree: Tree) {
  spec top = tree.root

  require before.has(old_tree),
    before.count(old_tree.root) == fanout,
    not before.is_in_use(top),
    after.is_in_use(top)
  require every id: u32 {
    if before.is_in_use(id) { after.is_in_use(id) and after.nodes[id] == before.nodes[id] }
  }

  require tree.height == old_tree.height + 1,
    tree.node_count == old_tree.node_count + 1,
    identical(tree.entries, old_tree.entries)
  require identical(tree.spans, old_tree.spans.with_entry(top, Span {
    level: tree.height,
    low: 0,
    high: K.index_limit,
  }))

  require after.nodes[top].is_sorted(), after.nodes[top].links(0, old_tree.root)
  require every index: Int { index == 0 or not after.nodes[top].has(index) }

  claim after.is_search_tree(tree)
    and after.is_dense(tree, none)
    and before.is_in_use(old_tree.root)
}

proof fn level_dropped<K: TreeKey>(
  before: Forest<K>,
  old_tree: Tree,
  after: Forest<K>,
  tree: Tree,
) {
  spec top = old_tree.root

  require before.is_search_tree(old_tree), before.is_dense(old_tree, none), before.count(top) == 1
  require after.nodes == before.nodes, after.spare == before.spare + [top]
  require tree.root == before.child_id(top, 0), tree.height == old_tree.height - 1
  require tree.node_count == old_tree.node_count - 1, identical(tree.entries, old_tree.entries)
  require identical(tree.spans, old_tree.spans.without(top))

  claim after.has(tree) and after.is_reshaped(tree, before, old_tree)

  child_spans(before, old_tree, top, 0)
}
