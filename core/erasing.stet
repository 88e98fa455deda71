// Makes a range of a chunk zeros, if the chunk has a table. A discard and a cut both come here, and
// differ in the mark that they leave. It takes one step for a whole group that has nothing stored,
// and goes page by page through the others.

part of store

const group_bytes = group_size * usual_page_size

// The bytes in start..end of the chunk that has this index in its volume, and the mark that they're
// to get. Those that become unwritten have to run to the end of a page.
data Erasure { contents: Contents, index: Int, start: Int, end: Int, mark: Mark }

fn Erasure.size(self) -> Int { @end - @start }

// The part of it that's in one of the groups that it reaches.
fn Erasure.within_group(self, g: Int) -> Erasure {
  Erasure { ..self, start: max(@start, g * group_bytes), end: min(@end, (g + 1) * group_bytes) }
}

inline fn Store.erase(edit self, edit discards: Discards, erasure: Erasure) {
  spec was = (old self).snapshot(old discards)

  proved require @has_range(erasure)
  claim @snapshot(discards).is_after(erasure, was)

  for g in erasure.start / group_bytes..(erasure.end - 1) / group_bytes + 1 {
    // The store is sound after each group, and just the part that's done has been erased.
    invariant @snapshot(discards).is_partway(erasure, g * group_bytes, was)

    spec before = @snapshot(discards)
    part = erasure.within_group(g)
    @erase_in_group(edit discards, part, g)
    proof erasure_goes_on(was, before, @snapshot(discards), erasure, part.start, part.end)
  }
}

inline fn Store.erase_in_group(edit self, edit discards: Discards, erasure: Erasure, g: Int) {
  spec was = (old self).snapshot(old discards)

  proved require @has_range(erasure) and erasure.is_in_group(g)
  claim @snapshot(discards).is_after(erasure, was)

  group = @tables.group(erasure.contents, g)
  if group == erasure.mark.group() {
    proof group_is_erased(was, erasure, g)
    return
  }

  // Only a listed group can have data or a record of discards to give back.
  is_whole = erasure.size() == group_bytes
  if group is :listed or not is_whole { @erase_pages(edit discards, erasure, g) }
  if is_whole {
    spec emptied = @snapshot(discards)
    proof if was.may_erase(erasure) { group_may_be_marked(was, emptied, erasure, g) }
    @tables.mark_group(erasure.contents, g, erasure.mark)
    proof if was.may_erase(erasure) { group_marked(emptied, @snapshot(discards), erasure, g) }
  }
}

inline fn Store.erase_pages(edit self, edit discards: Discards, erasure: Erasure, g: Int) {
  spec was = (old self).snapshot(old discards)

  proved require @has_range(erasure) and erasure.is_in_group(g)
  claim @snapshot(discards).is_after(erasure, was)

  Erasure { contents, index, start, mark, .. } = erasure
  @tables.list(contents, g)
  proof group_listed(was, @snapshot(discards), erasure, g)

  for part in split(start, erasure.size(), usual_page_size) {
    invariant _rest.is_rest_of(start, erasure.size(), usual_page_size)
    invariant @snapshot(discards).is_partway(erasure, start + _rest.done, was)
    invariant if was.may_erase(erasure) { @tables.group_at(contents, g) == :listed }

    spec before = @snapshot(discards)
    proof if was.may_erase(erasure) { page_is_ready(before, erasure, part.index) }
    var page = @tables.listed_page(contents, part.index)
    page_index = index * @pages_per_chunk + part.index
    if mark is :discarded {
      discard_page(edit @device, edit page, edit discards, page_index, part.start, part.end())
    } else {
      cut_page(edit @device, edit page, edit discards, page_index, part.start)
    }

    @tables.set(contents, part.index, page)
    proof if was.may_erase(erasure) {
      page_changed(before.store, self, contents, before.discards, discards, index, part.index)
      spec from = start + part.done
      erasure_goes_on(was, before, @snapshot(discards), erasure, from, from + part.size)
    }
  }
}
