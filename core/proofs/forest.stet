// What makes some of a forest's nodes a B-tree, and the lemmas about that.

part of forest

// The nodes are a search tree of the tree's entries. It's in balance, too: its leaves are all on
// one level, and no node is thin.
pub spec fn Forest.has(self, tree: Tree) -> Bool {
  @is_search_tree(tree) and @is_dense(tree, none) and @root_forks(tree)
}

// The forest still has the tree, and no other tree has been touched.
pub spec fn Forest.is_edit_of(self, tree: Tree, before: Forest<K>, old_tree: Tree) -> Bool {
  @has(tree) and @changed_only(tree, before, old_tree)
}

pub spec fn Tree.is_apart(self, other: Tree) -> Bool {
  every id: u32 { not (@spans.has(id) and other.spans.has(id)) }
}

// The tree has taken only spare nodes, and has given back all those that it no longer has.
pub spec fn Forest.changed_only(self, tree: Tree, before: Forest<K>, old_tree: Tree) -> Bool {
  @node_count() - tree.node_count == before.node_count() - old_tree.node_count and every id: u32 {
    if before.is_in_use(id) and not old_tree.spans.has(id) {
      @is_in_use(id) and @nodes[id] == before.nodes[id] and not tree.spans.has(id)
    }
  }
}

spec fn Forest.is_search_tree(self, tree: Tree) -> Bool {
  opaque

  tree.spans.get(tree.root) is some(top)
    and top.level == tree.height
    and top.low == 0
    and top.high == K.index_limit
    and (every id: u32 {
      if tree.spans.get(id) is some(span) {
        @is_in_use(id)
          and 0 <= span.low < span.high <= K.index_limit
          and span.level <= tree.height
          and @nodes[id].fits(span, tree)
      }
    })
    and tree.has_no_overlap()
    and tree.node_count == tree.spans.size()
}

spec fn Tree.has_no_overlap(self) -> Bool {
  every a: u32, b: u32 {
    if a != b
        and @spans.get(a) is some(one)
        and @spans.get(b) is some(other)
        and one.level == other.level {
      one.high <= other.low or other.high <= one.low
    }
  }
}

// Every node but the root has min_count entries, except perhaps the leaf for the index `thin`.
spec fn Forest.is_dense(self, tree: Tree, thin: Int?) -> Bool {
  opaque

  every id: u32 {
    if tree.spans.get(id) is some(span) and id != tree.root {
      @count(id) >= min_count or (thin is some(index) and span.level == 0 and span.has(index))
    }
  }
}

spec fn Forest.root_forks(self, tree: Tree) -> Bool { tree.height == 0 or @count(tree.root) >= 2 }

spec fn Forest.count(self, id: u32) -> Int {
  if id < @nodes.size { @nodes[id].count() } else { 0 }
}

spec fn Forest.is_in_use(self, id: u32) -> Bool { id < @nodes.size and not @spare.has(id) }

spec fn Span.has(self, index: Int) -> Bool { @low <= index < @high }

// Whether a node is the one on its level that an index belongs in.
spec fn Tree.leads_to(self, id: u32, level: Int, index: Int) -> Bool {
  @spans.get(id) is some(span) and span.level == level and span.has(index)
}

// A leaf has the tree's entries in its span. A branch's children divide up its span.
spec fn Node.fits(self, span: Span, tree: Tree) -> Bool {
  opaque

  @is_sorted()
    and (every index: Int {
      if @has(index) { span.has(index) }
    })
    and if span.level == 0 {
      every index: Int {
        if span.has(index) { @get(index) == tree.entries.get(index) }
      }
    } else {
      @has(span.low) and every index: Int {
        if @get(index) is some(link) {
          not link.is_waiting
            and tree.spans.get(link.contents) is some(child)
            and child.level == span.level - 1
            and child.low == index
            and child.high <= span.high
            and (child.high == span.high or @has(child.high))
        }
      }
    }
}

// A node has this index, since it's the one that the search came to.
proof fn node_fits<K: TreeKey>(forest: Forest<K>, tree: Tree, id: u32) {
  require forest.is_search_tree(tree), tree.spans.has(id)
  claim forest.is_in_use(id)
    and forest.nodes[id].is_sorted()
    and forest.nodes[id].fits(tree.spans[id], tree)
  claim 0 <= tree.spans[id].low < tree.spans[id].high <= K.index_limit
    and tree.spans[id].level <= tree.height
}

// A branch's child spans from its own key to the next one.
proof fn child_spans<K: TreeKey>(forest: Forest<K>, tree: Tree, id: u32, slot: Int) {
  spec node = forest.nodes[id]
  spec span = tree.spans[id]

  require forest.is_search_tree(tree), tree.spans.has(id), id < forest.nodes.size
  require span.level > 0, 0 <= slot < node.count()

  claim not node.keys[slot].is_waiting()
    and node.keys[0].index() == span.low
    and not node.keys[0].is_waiting()
  claim tree.spans.get(node.values[slot]) is some(child)
    and child.level == span.level - 1
    and child.low == node.keys[slot].index()
    and child.high <= span.high
    and child.high == if slot + 1 < node.count() { node.keys[slot + 1].index() } else { span.high }
  claim slot + 1 == node.count()
    or node.keys[slot + 1].index() < span.high and not node.keys[slot + 1].is_waiting()

  node_fits(forest, tree, id)
  slots_are_the_map(node)
}

// One step of a search goes to the child that the key belongs in.
proof fn step_down<K: TreeKey>(forest: Forest<K>, tree: Tree, id: u32, level: Int, key: K) {
  spec node = forest.nodes[id]

  require forest.is_search_tree(tree), tree.leads_to(id, level, key.index()), id < forest.nodes.size
  require level > 0, not key.is_waiting()

  claim 0 < node.rank(key) <= node.count()
  claim tree.leads_to(node.values[node.rank(key) - 1], level - 1, key.index())

  slots_are_the_map(node)
}

// A leaf has a key exactly if the tree has it.
proof fn leaf_finds<K: TreeKey>(forest: Forest<K>, tree: Tree, id: u32, key: K) {
  spec node = forest.nodes[id]

  require forest.is_search_tree(tree), tree.leads_to(id, 0, key.index()), id < forest.nodes.size
  require not key.is_waiting()

  claim if node.find(key) is some(slot) {
    tree.assigned(key.index()) == node.entry(slot)
  } else {
    tree.assigned(key.index()) is none
  }

  node_fits(forest, tree, id)
}

pub proof fn others_are_kept<K: TreeKey>(
  before: Forest<K>,
  old_tree: Tree,
  after: Forest<K>,
  tree: Tree,
) {
  require after.changed_only(tree, before, old_tree)
  claim every other: Tree {
    if before.has(other) and other.is_apart(old_tree) { after.has(other) and other.is_apart(tree) }
  }
}
