// Finds an author's changes, a page at a time.
part of desk

// The last number that a client has seen in a listing, or 0 to start from the beginning.
pub type Cursor = Int where it >= 0

// The first `limit` of an author's ids that are over `after`, and at most `last`.
pub spec fn ids_by(changes: [Change], author: Name, after: Int, limit: Int, last: Int) -> [Int] {
  decreases last - after
  claim every id in result { 1 <= id <= changes.size and changes[id - 1].author == author }

  if last <= after { return [] }
  earlier = ids_by(changes, author, after, limit, last - 1)
  if earlier.size < limit and changes.get(last - 1)?.author == author {
    earlier + [last]
  } else {
    earlier
  }
}

// Returns up to `limit` of an author's changes, oldest first, skipping ids up to `after`.
pub fn Desk.changes_by(self, author: Name, after: Cursor, limit: Size) -> List<Id> {
  claim result == ids_by(@changes, author, after, limit, @changes.size)

  var ids = List<Id>()
  for index in after..@changes.size {
    invariant ids.size <= limit

    proof full_page_stays(@changes, author, after, limit, index, @changes.size)
    if ids.size == limit { break }
    if @changes[index].author == author { ids.push(index + 1) }
  }

  ids
}
