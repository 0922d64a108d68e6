// Finds the pending changes without a search of all the others. The desk's claims say what it
// holds.
part of desk

// SortedSets would do for the first two fields, but proofs can't use them.
type PendingIndex {
  ids: SortedMap<Id, ()> = SortedMap.new(),
  unblocked: SortedMap<Id, ()> = SortedMap.new(),  // So that long chains don't slow every search.
  held: Map<Name, Id> = Map(),
  versioned: Map<Snapshot, List<Id>> = Map(),  // Those with a base, oldest first.
}

// Adds a pending change that's newer than all the others.
fn PendingIndex.add(edit self, id: Id, added: Change) {
  _ = @ids.put(id, ())
  if added.stage is not :blocked { _ = @unblocked.put(id, ()) }
  if added.stage is :claimed(holder, _) { @held[holder] = id }
  if added.base is not none { @versioned.get_or_insert(added.snapshot, []).push(id) }
}

// Removes a change that ends, given its stage just before that. It stays in `versioned` until
// `Desk.reassess`, which drops all of a snapshot's ended changes in one pass.
fn PendingIndex.remove(edit self, id: Id, last_stage: Stage) {
  _ = @ids.remove(id)
  _ = @unblocked.remove(id)
  if last_stage is :claimed(holder, _) { @held.swap_remove(holder) }
}
