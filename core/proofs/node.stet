// A node as a small map, from the indexes in its keys to its entries.

part of forest

// The keys rise, and only padding follows them.
spec fn Node.is_sorted(self) -> Bool {
  opaque

  (every key in @keys { key == K.padding or key.index() < K.index_limit })
    and every j in 0..fanout {
      every i in 0..j { @keys[j] == K.padding or @keys[i].index() < @keys[j].index() }
    }
}

spec fn Node.get(self, index: Int) -> Entry? {
  opaque

  slot = try @keys.find_where(key => key != K.padding and key.index() == index)
  @entry(slot)
}

spec fn Node.has(self, index: Int) -> Bool { @get(index) is not none }

// Whether a slot holds just what another node's does.
spec fn Node.matches(self, slot: Int, other: Node<K>, from: Int) -> Bool {
  0 <= slot < fanout
    and 0 <= from < fanout
    and @keys[slot] == other.keys[from]
    and @values[slot] == other.values[from]
    and @numbers[slot] == other.numbers[from]
}

proof fn slot_is_found<K: TreeKey>(node: Node<K>, slot: Int) {
  require node.is_sorted(), 0 <= slot < fanout, node.keys[slot] != K.padding
  claim node.get(node.keys[slot].index()) == node.entry(slot)
}

proof fn slots_are_the_map<K: TreeKey>(node: Node<K>) {
  require node.is_sorted()
  claim every slot in 0..node.count() { node.get(node.keys[slot].index()) == node.entry(slot) }
  claim every index: Int {
    if node.has(index) {
      any slot in 0..node.count() { node.keys[slot].index() == index }
    }
  }
}

proof fn low_bits_are_counted(mask: u32) {
  claim if every bit in 1..32 { has_bit(mask, bit - 1) or not has_bit(mask, bit) } {
    every bit in 0..32 { has_bit(mask, bit) == (bit < mask.count_ones()) }
  } by bits
}
