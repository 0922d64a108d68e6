// All the changes that were ever submitted, and who gets which. This file has the desk and the
// rules that it always keeps, and each of its jobs is a part in desk/. Nothing here waits or reads
// the clock.
part desk/authoring, desk/quotas, desk/listing, desk/reviewing, desk/conflicts, desk/saving
part desk/pending_index, desk/lemmas, desk/theorems

import bytes { Bytes }
import sorted { SortedMap }
import server/state_machine
import ./change {
  Change, Id, Review, Stage, Verdict, Version, can_become, is_expiry_at, is_going_stale,
  is_handover, is_new_follower, is_taking_back, is_unblocking, is_withdrawal, remembers_holder,
}
import ./refusal { Refusal }
import ./words { Diff, Name, Snapshot }

pub type Desk {
  pub readonly changes: List<Change> = [],
  pub readonly published: List<Id> = [],  // In the order of their second approvals.
  // These are indexes of the lists above, and aren't saved.
  pending: PendingIndex = PendingIndex {},
  histories: Map<Snapshot, List<Id>> = Map(),
  // Empty, except during a restore: the published changes whose `publication` row is still to come.
  unlisted: Set<Id> = Set(),
}
  // Only a published change is listed as one.
  claim every id in @published { id <= @changes.size and @changes[id - 1].stage is :published }

  // Each published change is listed exactly once.
  claim every i in 0..@published.size {
    every j in 0..i { @published[i] != @published[j] }
  }

  claim every i in 0..@changes.size {
    if @changes[i].stage is :published { @published.has(i + 1) != @unlisted.has(i + 1) }
  }

  claim every id in @unlisted { id <= @changes.size and @changes[id - 1].stage is :published }
  claim every method except [restore, restore_change, restore_publication] {
    identical(@unlisted, old @unlisted)
  }

  // `pending.ids` has exactly the changes that are blocked, waiting or claimed.
  claim @pending.ids.is_valid()
  claim every entry in @pending.ids.entries() {
    entry.key <= @changes.size
      and @changes[entry.key - 1].stage is :blocked | :waiting | :claimed(_, _)
  }

  claim every i in 0..@changes.size {
    if @changes[i].stage is :blocked | :waiting | :claimed(_, _) { @pending.ids.has(i + 1) }
  }

  // `unblocked` has exactly those that are waiting or claimed.
  claim @pending.unblocked.is_valid()
  claim every entry in @pending.unblocked.entries() {
    entry.key <= @changes.size and @changes[entry.key - 1].stage is :waiting | :claimed(_, _)
  }

  claim every i in 0..@changes.size {
    if @changes[i].stage is :waiting | :claimed(_, _) { @pending.unblocked.has(i + 1) }
  }

  // `held` has exactly the claims, so nobody has two changes at once.
  claim every reviewer, id in @pending.held {
    id <= @changes.size and @changes[id - 1].is_with(reviewer)
  }
  claim every i in 0..@changes.size {
    if @changes[i].stage is :claimed(holder, _) { @pending.held.get(holder) == i + 1 }
  }

  // A snapshot's history is its part of the published list.
  claim every snapshot: Snapshot {
    ids_for(@histories, snapshot) == ids_to(snapshot, @published, @changes)
  }

  // `versioned` misses no pending change that has a base, and keeps them in order.
  claim every i in 0..@changes.size {
    if @changes[i].is_pending() and @changes[i].base is not none {
      ids_for(@pending.versioned, @changes[i].snapshot).has(i + 1)
    }
  }

  claim every snapshot: Snapshot {
    are_ascending_ids_to(ids_for(@pending.versioned, snapshot), snapshot, @changes)
  }

  // A follower is newer than the change that it follows.
  claim every i in 0..@changes.size {
    if @changes[i].follows is some(followed) { followed <= i }
  }

  claim every method { keeps_history(old self, self) }

  // The exceptions only do part of a command or of a restore.
  claim every method except [
    add,
    reassess,
    reassess_change,
    restore,
    restore_change,
    restore_publication,
  ] {
    if (old self).is_in_order() { @is_in_order() and respects_bases(old self, self) }
  }

  // A restore only reads back what was saved.
  claim every method except [restore, restore_change] {
    if is_within_quota(old @changes) { is_within_quota(@changes) }
  }

  claim every method except [restore, restore_change] { limits_submitters(old @changes, @changes) }

  // Only taking a claim back can end it with nothing on the record.
  claim every method except [take_back] { remembers_holders(old self, self) }

  claim every method except [hand_over] { keeps_authors(old @changes, @changes) }

// No change is removed or replaced, each only moves on as its own rules allow, and a published one
// keeps its position.
pub spec fn keeps_history(before: Desk, after: Desk) -> Bool {
  before.changes.size <= after.changes.size
    and (every i in 0..before.changes.size { can_become(before.changes[i], after.changes[i]) })
    and before.published.size <= after.published.size
    and every i in 0..before.published.size { after.published[i] == before.published[i] }
}

pub spec fn remembers_holders(before: Desk, after: Desk) -> Bool {
  before.changes.size <= after.changes.size
    and every i in 0..before.changes.size { remembers_holder(before.changes[i], after.changes[i]) }
}

pub spec fn keeps_authors(before: [Change], after: [Change]) -> Bool {
  before.size <= after.size and every i in 0..before.size { after[i].author == before[i].author }
}

pub spec fn differs_only_at(id: Id, before: [Change], after: [Change]) -> Bool {
  id <= before.size
    and after.size == before.size
    and every i in 0..before.size { i == id - 1 or after[i] == before[i] }
}

// Those of `ids` that are changes to this snapshot.
pub spec fn ids_to(snapshot: Snapshot, ids: [Id], changes: [Change]) -> [Id] {
  opaque

  claim every id in result { ids.has(id) and changes.get(id - 1)?.snapshot == snapshot }

  ids.filter(id => changes.get(id - 1)?.snapshot == snapshot)
}

spec fn are_ascending_ids_to(ids: [Id], snapshot: Snapshot, changes: [Change]) -> Bool {
  (every id in ids { id <= changes.size and changes[id - 1].snapshot == snapshot })
    and every i in 0..ids.size {
      every j in 0..i { ids[j] < ids[i] }
    }
}

fn ids_for(index: Map<Snapshot, List<Id>>, snapshot: Snapshot) -> [Id] {
  if index.get(snapshot) is some(ids) { ids } else { [] }
}

pub fn Desk.new() -> Desk {
  claim result.changes.is_empty() and result.is_whole() and result.is_in_order()
  claim is_within_quota(result.changes)

  Desk {}
}

// True unless the desk is partway through a restore.
pub spec fn Desk.is_whole(self) -> Bool { @unlisted.is_empty() }

pub fn Desk.at(self, id: Id) -> read Change fails Refusal {
  @changes.get(id - 1) else fail Refusal.missing
}

fn Desk.check_exists(self, id: Id) {
  if id > @changes.size { fail Refusal.missing }
}

// A snapshot's published changes, oldest first. The one at index n made version n + 1.
pub fn Desk.history(self, snapshot: Snapshot) -> [Id] {
  claim result == ids_to(snapshot, @published, @changes)

  ids_for(@histories, snapshot)
}

pub fn Desk.version(self, snapshot: Snapshot) -> Version { @history(snapshot).size }
