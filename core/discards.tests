// The pages that have a record. None of those is empty, or covers its page.
pub fn audit_records(discards: Discards, page_size: Int) -> List<Int> {
  expect discards.by_page.all((_, set) => not set.runs.is_empty() and not set.covers(page_size))
  discards.by_page.keys()
}
