// A node as a small map, from the indexes in its keys to its entries.

part of forest

// The keys rise, and only padding follows them.
spec fn Node.is_sorted(self) -> Bool {
  opaque

  (every key in @keys { key == K.padding or key.index() < K.index_limit })
    and every j in 0..fanout {
      every i in 0..j { @keys[j] == K.padding or @keys[i].index() < @keys[j].index() }
    }
}

spec fn Node.get(self, index: Int) -> Entry? {
  opaque

  slot = try @keys.find_where(key => key != K.padding and key.index() == index)
  @entry(slot)
}

spec fn Node.has(self, index: Int) -> Bool { @get(index) is not none }

// Whether a slot holds just what another node's does.
spec fn Node.matches(self, slot: Int, other: Node<K>, from: Int) -> Bool {
  0 <= slot < fanout
    and 0 <= from < fanout
    and @keys[slot] == other.keys[from]
    and @values[slot] == other.values[from]
    and @numbers[slot] == other.numbers[from]
}

proof fn slots_are_the_map<K: TreeKey>(node: Node<K>) {
  require node.is_sorted()
  claim every slot in 0..node.count() { node.get(node.keys[slot].index()) == node.entry(slot) }
  claim every index: Int {
    if node.has(index) {
      any slot in 0..node.count() { node.keys[slot].index() == index }
    }
  }
}

proof fn low_bits_are_counted(mask: u32) {
  claim if every bit in 1..32 { has_bit(mask, bit - 1) or not has_bit(mask, bit) } {
    every bit in 0..32 { has_bit(mask, bit) == (bit < mask.count_ones()) }
  } by bits
}

spec fn Node.links(self, index: Int, child: u32) -> Bool {
  @get(index) is some(link) and not link.is_waiting and link.contents == child
}

// Whether a key for a child can go between the keys in two slots.
spec fn Node.may_have(self, before: Int, key: K, after: Int) -> Bool {
  key.index() < K.index_limit
    and not key.is_waiting()
    and (@keys.get(before) is not some(lower) or lower.index() < key.index())
    and (@keys.get(after) is not some(higher) or key.index() < higher.index())
}

spec fn Node.precedes(self, right: Node<K>) -> Bool {
  @is_sorted() and right.is_sorted() and every low: Int, high: Int {
    if @has(low) and right.has(high) { low < high }
  }
}

spec fn Node.get_with(self, right: Node<K>, index: Int) -> Entry? {
  @get(index) else right.get(index)
}

// Whether a slot holds what's at a position of two nodes' entries, laid end to end.
spec fn Node.matches_joined(self, slot: Int, left: Node<K>, right: Node<K>, at: Int) -> Bool {
  if at < left.count() {
    @matches(slot, left, at)
  } else {
    @matches(slot, right, at - left.count())
  }
}

proof fn count_is<K: TreeKey>(node: Node<K>, count: Int) {
  require node.is_sorted(), 0 <= count <= fanout
  require count == 0 or node.keys[count - 1] != K.padding
  require count == fanout or node.keys[count] == K.padding
  claim node.count() == count
}

proof fn slots_moved<K: TreeKey>(source: Node<K>, start: Int, end: Int, target: Node<K>, to: Int) {
  require source.is_sorted(), target.is_sorted(), 0 <= start, end <= source.count()
  require every slot in start..end { target.matches(slot - start + to, source, slot) }
  claim every slot in start..end { target.get(source.keys[slot].index()) == source.entry(slot) }
}

proof fn boundary_moved<K: TreeKey>(
  left: Node<K>,
  right: Node<K>,
  new_left: Node<K>,
  new_right: Node<K>,
  count: Int,
) {
  spec had = left.count()
  spec total = had + right.count()

  require left.precedes(right), 0 <= count <= min(total, fanout), total - count <= fanout
  require every slot in 0..fanout {
    if slot < count {
      new_left.matches_joined(slot, left, right, slot)
    } else {
      new_left.keys[slot] == K.padding
    }
  }

  require every slot in 0..fanout {
    if slot < total - count {
      new_right.matches_joined(slot, left, right, count + slot)
    } else {
      new_right.keys[slot] == K.padding
    }
  }

  claim new_left.precedes(new_right)
    and new_left.count() == count
    and new_right.count() == total - count
  claim every index: Int {
    new_left.get_with(new_right, index) == left.get_with(right, index)
  }

  slots_are_the_map(left)
  slots_are_the_map(right)
  prove every i in 0..had {
    every j in 0..right.count() { left.keys[i].index() < right.keys[j].index() }
  }

  count_is(new_left, count)
  count_is(new_right, total - count)
  prove every i in 0..count {
    every j in 0..total - count { new_left.keys[i].index() < new_right.keys[j].index() }
  }

  slots_are_the_map(new_left)
  slots_are_the_map(new_right)
  slots_moved(left, 0, min(had, count), new_left, 0)
  slots_moved(right, max(count - had, 0), right.count(), new_right, max(had - count, 0))
}

spec fn Node.is_empty(self) -> Bool {
  @is_sorted() and @count() == 0 and every index: Int { not @has(index) }
}
