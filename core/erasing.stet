// Makes a range of a chunk zeros, if the chunk has a table. A discard and a cut both come here, and
// differ in the mark that they leave. It takes one step for a whole group that has nothing stored,
// and goes page by page through the others.

part of store

const group_bytes = group_size * usual_page_size

// The bytes in start..end of the chunk that has this index in its volume, and the mark that they're
// to get. Those that become unwritten have to run to the end of a page.
data Erasure { contents: Contents, index: Int, start: Int, end: Int, mark: Mark }

fn Erasure.size(self) -> Int { @end - @start }

// The group that it starts in.
fn Erasure.group(self) -> Int { @start / group_bytes }

fn Erasure.narrowed_to(self, part: Part) -> Erasure {
  Erasure { ..self, start: @start + part.done, end: @start + part.done + part.size }
}

inline fn Store.erase(edit self, edit discards: Discards, erasure: Erasure) {
  spec was = (old self).snapshot(old discards)

  proved require @has_range(erasure)
  claim @snapshot(discards).is_after(erasure, was)

  for part in split(erasure.start, erasure.size(), group_bytes) {
    invariant _rest.is_rest_of(erasure.start, erasure.size(), group_bytes)
    invariant @snapshot(discards).is_partway(erasure, _rest.done, was)

    spec before = @snapshot(discards)
    @erase_in_group(edit discards, erasure.narrowed_to(part))
    proof erasure_goes_on(was, before, @snapshot(discards), erasure, part)
  }
}

inline fn Store.erase_in_group(edit self, edit discards: Discards, erasure: Erasure) {
  spec was = (old self).snapshot(old discards)

  proved require @has_range(erasure) and erasure.is_in_one_group()
  claim @snapshot(discards).is_after(erasure, was)

  group = @tables.group(erasure.contents, erasure.group())
  if group == :marked(erasure.mark) {
    proof group_is_erased(was, erasure)
    return
  }

  // Only a listed group can have data or a record of discards to give back.
  is_whole = erasure.size() == group_bytes
  if group is :listed or not is_whole { @erase_pages(edit discards, erasure) }
  if is_whole {
    spec emptied = @snapshot(discards)
    proof if was.may_erase(erasure) { group_may_be_marked(was, emptied, erasure) }
    @tables.mark_group(erasure.contents, erasure.group(), erasure.mark)
    proof if was.may_erase(erasure) { group_marked(emptied, @snapshot(discards), erasure) }
  }
}

inline fn Store.erase_pages(edit self, edit discards: Discards, erasure: Erasure) {
  spec was = (old self).snapshot(old discards)

  proved require @has_range(erasure) and erasure.is_in_one_group()
  claim @snapshot(discards).is_after(erasure, was)

  Erasure { contents, index, start, mark, .. } = erasure
  @tables.list(contents, erasure.group())
  proof group_listed(was, @snapshot(discards), erasure)

  for part in split(start, erasure.size(), usual_page_size) {
    invariant _rest.is_rest_of(start, erasure.size(), usual_page_size)
    invariant @snapshot(discards).is_partway(erasure, _rest.done, was)
    invariant if was.may_erase(erasure) { @tables.group_at(contents, erasure.group()) == :listed }

    spec before = @snapshot(discards)
    proof if was.may_erase(erasure) { page_is_ready(before, erasure, part.index) }
    var page = @tables.listed_page(contents, part.index)
    page_index = index * @pages_per_chunk + part.index
    if mark is :discarded {
      discard_page(edit @device, edit page, edit discards, page_index, part.start, part.end())
    } else {
      cut_page(edit @device, edit page, edit discards, page_index, part.start)
    }

    @tables.set(contents, part.index, page)
    proof if was.may_erase(erasure) {
      page_changed(before.store, self, contents, before.discards, discards, index, part.index)
      erasure_goes_on(was, before, @snapshot(discards), erasure, part)
    }
  }
}
