// Facts that the desk's proofs use.
part of desk

spec fn indexed_owned_by(person: Name, changes: [Change], index: [sorted.Entry<Id, ()>]) -> Int {
  index.count(entry => changes.get(entry.key - 1)?.author == person)
}

spec fn indexed_submitted_by(
  person: Name,
  changes: [Change],
  index: [sorted.Entry<Id, ()>],
) -> Int {
  index.count(entry => changes.get(entry.key - 1) is some(found) and found.submitter() == person)
}

// Counting a person's changes in the index is the same as counting their pending ones in the list.
proof fn index_counts_alike(changes: [Change], index: [sorted.Entry<Id, ()>], person: Name) {
  require sorted.is_ascending(index)
  require every entry in index {
    entry.key <= changes.size and changes[entry.key - 1].is_pending()
  }

  require every i in 0..changes.size {
    if changes[i].is_pending() {
      any entry in index { entry.key == i + 1 }
    }
  }

  claim indexed_owned_by(person, changes, index) == pending_owned_by(person, changes)
  claim indexed_submitted_by(person, changes, index) == pending_submitted_by(person, changes)

  if changes.last() is some(last) {
    earlier = changes[..changes.size - 1]
    rest = if last.is_pending() { index[..index.size - 1] } else { index }
    index_counts_alike(earlier, rest, person)
  }
}

proof fn full_page_stays(
  changes: [Change],
  author: Name,
  after: Int,
  limit: Int,
  early: Int,
  last: Int,
) {
  require early <= last
  decreases last - early

  spec page = ids_by(changes, author, after, limit, early)
  claim if page.size >= limit { ids_by(changes, author, after, limit, last) == page }

  if early < last {
    full_page_stays(changes, author, after, limit, early, last - 1)
  }
}

// A history only depends on which snapshot each of those changes is for.
pub proof fn same_history(snapshot: Snapshot, ids: [Id], a: [Change], b: [Change]) {
  about ids_to(snapshot, ids, a), ids_to(snapshot, ids, b)

  claim if every id in ids { a.get(id - 1)?.snapshot == b.get(id - 1)?.snapshot } {
    ids_to(snapshot, ids, a) == ids_to(snapshot, ids, b)
  }
}

// Withdrawing a change does the same to all the others, whether or not someone has it.
proof fn reassessing_is_exact(id: Id, a: Desk, new_a: Desk, b: Desk, new_b: Desk, count: Int) {
  require differs_only_at(id, a.changes, b.changes) and count <= a.changes.size
  require a.changes[id - 1].snapshot == b.changes[id - 1].snapshot
  require identical(new_a.histories, new_b.histories)
  require reassesses_others(id, a, new_a) and reassesses_others(id, b, new_b)
  require keeps_history(a, new_a) and keeps_history(b, new_b)
  require keeps_authors(a.changes, new_a.changes) and keeps_authors(b.changes, new_b.changes)
  require remembers_holders(a, new_a) and remembers_holders(b, new_b)
  require new_a.changes[id - 1].stage is :withdrawn(_)
  require new_b.changes[id - 1].stage is :withdrawn(_)
  decreases count

  claim every i in 0..count { i == id - 1 or new_a.changes[i] == new_b.changes[i] }

  if count > 0 { reassessing_is_exact(id, a, new_a, b, new_b, count - 1) }
}

// A verdict ends change `id`, which gives `judged`, and reassessing the others then gives `after`.
proof fn verdict_keeps_order(
  id: Id,
  before: [Change],
  judged: [Change],
  after: [Change],
  old_histories: Map<Snapshot, List<Id>>,
  histories: Map<Snapshot, List<Id>>,
) {
  require differs_only_at(id, before, judged) and after.size == before.size
  require before[id - 1].stage is :claimed(_, _) and judged[id - 1].stage is :published | :returned
  require every i in 0..before.size { can_become(before[i], after[i]) }
  require can_become(before[id - 1], judged[id - 1])

  spec snapshot = before[id - 1].snapshot

  require every other: Snapshot {
    if other == snapshot and judged[id - 1].stage is :published {
      ids_for(histories, other) == ids_for(old_histories, other) + [id]
    } else {
      ids_for(histories, other) == ids_for(old_histories, other)
    }
  }

  require every i in 0..before.size {
    is_reassessed(i, snapshot, ids_for(histories, snapshot).size, judged, after)
  }

  claim if are_in_order(before, old_histories) { are_in_order(after, histories) }

  if are_in_order(before, old_histories) {
    prove every other: Snapshot { is_valid_history(ids_for(histories, other), after) }
    prove every each in after {
      if each.stage is :blocked {
        has_a_turn_coming(each, ids_for(histories, each.snapshot), after)
      }
    }
  }
}
