// Facts that the proofs in desk.stet use.
part of desk

// Counting an author's changes in the index is the same as counting their pending ones in the list.
proof fn index_counts_alike(changes: [Change], index: [sorted.Entry<Id, ()>], author: Name) {
  require sorted.is_ascending(index)
  require every entry in index {
    entry.key <= changes.size and changes[entry.key - 1].is_pending()
  }

  require every i in 0..changes.size {
    if changes[i].is_pending() {
      any entry in index { entry.key == i + 1 }
    }
  }

  claim index.count(entry => changes.get(entry.key - 1)?.author == author)
    == changes.count(each => each.is_pending() and each.author == author)

  if changes.last() is some(last) {
    earlier = changes[..changes.size - 1]
    rest = if last.is_pending() { index[..index.size - 1] } else { index }
    index_counts_alike(earlier, rest, author)
  }
}

proof fn full_page_stays(
  changes: [Change],
  author: Name,
  after: Int,
  limit: Int,
  early: Int,
  last: Int,
) {
  require early <= last
  decreases last - early

  spec page = ids_by(changes, author, after, limit, early)
  claim if page.size >= limit { ids_by(changes, author, after, limit, last) == page }

  if early < last {
    full_page_stays(changes, author, after, limit, early, last - 1)
  }
}
