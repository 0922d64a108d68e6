// All the changes that were ever submitted, and who gets which. Nothing here waits or reads the
// clock.
part desk/reviewing, desk/conflicts, desk/saving, desk/lemmas, desk/theorems

import bytes { Bytes }
import sorted { SortedMap }
import server/state_machine
import ./change {
  Change, Id, Review, Verdict, Version, can_become, is_expiry_at, is_going_stale, is_handover,
  is_new_follower, is_taking_back, is_unblocking, is_withdrawal, remembers_holder,
}
import ./refusal { Refusal }
import ./words { Diff, Name, Snapshot }

// So that a script that keeps submitting can't fill the server, or bury everyone else's changes. It
// limits the changes that a person has, and also those that they first submitted.
const max_pending_per_person = 1000

// The last number that a client has seen in a listing, or 0 to start from the beginning.
pub type Cursor = Int where it >= 0

pub type Desk {
  pub readonly changes: List<Change> = [],
  pub readonly published: List<Id> = [],  // In the order of their second approvals.
  // These are indexes of the lists above, and aren't saved. SortedSets would do for the first two,
  // but proofs can't use them.
  pending: SortedMap<Id, ()> = SortedMap.new(),
  unblocked: SortedMap<Id, ()> = SortedMap.new(),  // So that long chains don't slow every search.
  held: Map<Name, Id> = Map(),
  histories: Map<Snapshot, List<Id>> = Map(),
  versioned: Map<Snapshot, List<Id>> = Map(),  // The pending changes with a base, oldest first.
  // Empty, except during a restore: the published changes whose `publication` row is still to come.
  unlisted: Set<Id> = Set(),
}
  // Only a published change is listed as one.
  claim every id in @published { id <= @changes.size and @changes[id - 1].stage is :published }

  // Each published change is listed exactly once.
  claim every i in 0..@published.size {
    every j in 0..i { @published[i] != @published[j] }
  }

  claim every i in 0..@changes.size {
    if @changes[i].stage is :published { @published.has(i + 1) != @unlisted.has(i + 1) }
  }

  claim every id in @unlisted { id <= @changes.size and @changes[id - 1].stage is :published }
  claim every method except [restore, restore_change, restore_publication] {
    identical(@unlisted, old @unlisted)
  }

  // `pending` has exactly the changes that are blocked, waiting or claimed.
  claim @pending.is_valid()
  claim every entry in @pending.entries() {
    entry.key <= @changes.size
      and @changes[entry.key - 1].stage is :blocked | :waiting | :claimed(_, _)
  }

  claim every i in 0..@changes.size {
    if @changes[i].stage is :blocked | :waiting | :claimed(_, _) { @pending.has(i + 1) }
  }

  // `unblocked` has exactly those that are waiting or claimed.
  claim @unblocked.is_valid()
  claim every entry in @unblocked.entries() {
    entry.key <= @changes.size and @changes[entry.key - 1].stage is :waiting | :claimed(_, _)
  }

  claim every i in 0..@changes.size {
    if @changes[i].stage is :waiting | :claimed(_, _) { @unblocked.has(i + 1) }
  }

  // `held` has exactly the claims, so nobody has two changes at once.
  claim every reviewer, id in @held { id <= @changes.size and @changes[id - 1].is_with(reviewer) }
  claim every i in 0..@changes.size {
    if @changes[i].stage is :claimed(holder, _) { @held.get(holder) == i + 1 }
  }

  // A snapshot's history is its part of the published list.
  claim every snapshot: Snapshot {
    ids_for(@histories, snapshot) == ids_to(snapshot, @published, @changes)
  }

  // `versioned` misses no pending change that has a base, and keeps them in order.
  claim every i in 0..@changes.size {
    if @changes[i].is_pending() and @changes[i].base is not none {
      ids_for(@versioned, @changes[i].snapshot).has(i + 1)
    }
  }

  claim every snapshot: Snapshot {
    are_ascending_ids_to(ids_for(@versioned, snapshot), snapshot, @changes)
  }

  // A follower is newer than the change that it follows.
  claim every i in 0..@changes.size {
    if @changes[i].follows is some(followed) { followed <= i }
  }

  claim every method { keeps_history(old self, self) }

  // The exceptions only do part of a command or of a restore.
  claim every method except [
    add,
    reassess,
    reassess_change,
    restore,
    restore_change,
    restore_publication,
  ] {
    if (old self).is_in_order() { @is_in_order() and respects_bases(old self, self) }
  }

  // A restore only reads back what was saved.
  claim every method except [restore, restore_change] {
    if is_within_quota(old @changes) { is_within_quota(@changes) }
  }

  claim every method except [restore, restore_change] { limits_submitters(old @changes, @changes) }

  // Only taking a claim back can end it with nothing on the record.
  claim every method except [take_back] { remembers_holders(old self, self) }

  claim every method except [hand_over] { keeps_authors(old @changes, @changes) }

// No change is removed or replaced, each only moves on as its own rules allow, and a published one
// keeps its position.
pub spec fn keeps_history(before: Desk, after: Desk) -> Bool {
  before.changes.size <= after.changes.size
    and (every i in 0..before.changes.size { can_become(before.changes[i], after.changes[i]) })
    and before.published.size <= after.published.size
    and every i in 0..before.published.size { after.published[i] == before.published[i] }
}

pub spec fn remembers_holders(before: Desk, after: Desk) -> Bool {
  before.changes.size <= after.changes.size
    and every i in 0..before.changes.size { remembers_holder(before.changes[i], after.changes[i]) }
}

pub spec fn keeps_authors(before: [Change], after: [Change]) -> Bool {
  before.size <= after.size and every i in 0..before.size { after[i].author == before[i].author }
}

pub spec fn differs_only_at(id: Id, before: [Change], after: [Change]) -> Bool {
  id <= before.size
    and after.size == before.size
    and every i in 0..before.size { i == id - 1 or after[i] == before[i] }
}

// Those of `ids` that are changes to this snapshot.
pub spec fn ids_to(snapshot: Snapshot, ids: [Id], changes: [Change]) -> [Id] {
  opaque

  claim every id in result { ids.has(id) and changes.get(id - 1)?.snapshot == snapshot }

  ids.filter(id => changes.get(id - 1)?.snapshot == snapshot)
}

spec fn are_ascending_ids_to(ids: [Id], snapshot: Snapshot, changes: [Change]) -> Bool {
  (every id in ids { id <= changes.size and changes[id - 1].snapshot == snapshot })
    and every i in 0..ids.size {
      every j in 0..i { ids[j] < ids[i] }
    }
}

fn ids_for(index: Map<Snapshot, List<Id>>, snapshot: Snapshot) -> [Id] {
  if index.get(snapshot) is some(ids) { ids } else { [] }
}

pub fn Desk.new() -> Desk {
  claim result.changes.is_empty() and result.is_whole() and result.is_in_order()
  claim is_within_quota(result.changes)

  Desk {}
}

// True unless the desk is partway through a restore.
pub spec fn Desk.is_whole(self) -> Bool { @unlisted.is_empty() }

pub fn Desk.at(self, id: Id) -> read Change fails Refusal {
  @changes.get(id - 1) else fail Refusal.missing
}

fn Desk.check_exists(self, id: Id) {
  if id > @changes.size { fail Refusal.missing }
}

// A snapshot's published changes, oldest first. The one at index n made version n + 1.
pub fn Desk.history(self, snapshot: Snapshot) -> [Id] {
  claim result == ids_to(snapshot, @published, @changes)

  ids_for(@histories, snapshot)
}

pub fn Desk.version(self, snapshot: Snapshot) -> Version { @history(snapshot).size }

pub spec fn Desk.can_own_more(self, author: Name) -> Bool {
  @changes.count(each => each.is_pending() and each.author == author) < 1000
}

pub spec fn Desk.can_submit(self, author: Name) -> Bool {
  @can_own_more(author)
    and @changes.count(each => each.is_pending() and each.submitter() == author) < 1000
}

pub spec fn is_within_quota(changes: [Change]) -> Bool {
  every author: Name {
    changes.count(each => each.is_pending() and each.author == author) <= 1000
  }
}

// However changes are passed around, one person's submissions can't take up more than one quota.
// An older build may have let them take more, and then they take no more than they did.
pub spec fn limits_submitters(before: [Change], after: [Change]) -> Bool {
  every person: Name {
    after.count(each => each.is_pending() and each.submitter() == person)
      <= max(1000, before.count(each => each.is_pending() and each.submitter() == person))
  }
}

pub fn Desk.submit(edit self, author: Name, snapshot: Snapshot, diff: Diff) -> Id {
  claim succeeds == (old self).can_submit(author)
  claim if succeeds {
    @changes == old @changes + [Change(author, snapshot, diff)] and result == @changes.size
  }

  claim if fails { identical(self, old self) }

  @add(Change(author, snapshot, diff))
}

pub spec fn Desk.can_propose(self, author: Name, snapshot: Snapshot, base: Version) -> Bool {
  base == @version(snapshot) and @can_submit(author)
}

pub fn Desk.propose(edit self, author: Name, snapshot: Snapshot, base: Version, diff: Diff) -> Id {
  claim succeeds == (old self).can_propose(author, snapshot, base)
  claim if succeeds {
    @changes == old @changes + [Change(author, snapshot, diff, base)] and result == @changes.size
  }

  claim if fails { identical(self, old self) }

  if base != @version(snapshot) { fail Refusal.stale }
  @add(Change(author, snapshot, diff, base))
}

pub spec fn Desk.can_follow(self, author: Name, id: Id) -> Bool {
  @changes.get(id - 1) is some(followed)
    and followed.author == author
    and followed.base is not none
    and (followed.is_pending() or @history(followed.snapshot).last() == id)
    and @can_submit(author)
}

pub spec fn adds_follower(id: Id, diff: Diff, before: [Change], after: [Change]) -> Bool {
  id <= before.size
    and after.size == before.size + 1
    and after[..before.size] == before
    and is_new_follower(after[before.size], before[id - 1], id, diff)
}

pub fn Desk.follow(edit self, author: Name, id: Id, diff: Diff) -> Id {
  claim succeeds == (old self).can_follow(author, id)
  claim if succeeds {
    adds_follower(id, diff, old @changes, @changes) and result == @changes.size
  }

  claim if fails { identical(self, old self) }

  followed = @at(id)
  if followed.author != author { fail Refusal.missing }
  follower = followed.follower(id, diff)
  if not followed.is_pending() and @history(followed.snapshot).last() != id { fail Refusal.stale }
  @add(follower)
}

fn Desk.add(edit self, take added: Change) -> Id {
  require added.stage is :blocked | :waiting and added.submitted_by is none
  require if added.follows is some(followed) { followed <= @changes.size }

  usage = @quota_usage(added.author)
  if max(usage.owned, usage.submitted) >= max_pending_per_person { fail Refusal.quota }
  id = @changes.size + 1
  if added.base is not none { @versioned.get_or_insert(added.snapshot, []).push(id) }
  if added.stage is :waiting { _ = @unblocked.put(id, ()) }
  @changes.push(added)
  _ = @pending.put(id, ())
  id
}

pub spec fn Desk.can_withdraw(self, person: Name, id: Id) -> Bool {
  id <= @changes.size
    and @changes[id - 1].author == person
    and @changes[id - 1].stage is not :published | :returned | :stale(_)
}

pub fn Desk.withdraw(edit self, person: Name, id: Id) {
  claim succeeds == (old self).can_withdraw(person, id)
  claim if succeeds {
    spreads_only_from(id, old @changes, @changes)
      and is_withdrawal((old @changes)[id - 1], @changes[id - 1])
      and reassesses_others(id, old self, self)
  }

  claim @published == old @published and identical(@histories, old @histories)
  claim if fails { identical(self, old self) }

  @check_exists(id)
  stage = copy @changes[id - 1].stage
  @changes[id - 1].withdraw(person)
  if stage is :claimed(holder, _) { @held.swap_remove(holder) }
  _ = @pending.remove(id)
  _ = @unblocked.remove(id)
  @reassess(@changes[id - 1].snapshot)
}

pub spec fn Desk.can_hand_over(self, person: Name, id: Id, colleague: Name) -> Bool {
  colleague != person
    and @changes.get(id - 1) is some(handed)
    and handed.author == person
    and handed.is_pending()
    and @can_own_more(colleague)
    and not handed.is_with(colleague)
    and every review in handed.reviews { review.reviewer != colleague or review.verdict is none }
}

pub fn Desk.hand_over(edit self, person: Name, id: Id, colleague: Name) {
  claim succeeds == (old self).can_hand_over(person, id, colleague)
  claim if succeeds {
    differs_only_at(id, old @changes, @changes)
      and is_handover(colleague, (old @changes)[id - 1], @changes[id - 1])
  }

  claim if fails { identical(self, old self) }

  if colleague == person { fail Refusal.bad }
  handed = @at(id)
  if handed.author != person { fail Refusal.missing }
  if not handed.is_pending() { fail Refusal.final }
  if @quota_usage(colleague).owned >= max_pending_per_person { fail Refusal.quota }
  @changes[id - 1].hand_over(colleague)
}

// How many pending changes a person has, and how many they first submitted.
data QuotaUsage { owned: Int, submitted: Int }

fn Desk.quota_usage(self, person: Name) -> QuotaUsage {
  claim result.owned == @changes.count(each => each.is_pending() and each.author == person)
  claim result.submitted == @changes.count(each => each.is_pending() and each.submitter() == person)

  var owned = 0, submitted = 0
  for entry in @pending.iter() {
    invariant owned + count_owned(@changes, _rest.entries(), person)
      == count_owned(@changes, @pending.entries(), person)
    invariant submitted + count_submitted(@changes, _rest.entries(), person)
      == count_submitted(@changes, @pending.entries(), person)

    counted = @changes[entry.key - 1]
    if counted.author == person { owned += 1 }
    if counted.submitter() == person { submitted += 1 }
  }

  proof index_counts_alike(@changes, @pending.entries(), person)
  QuotaUsage { owned, submitted }
}

// The first `limit` of an author's ids that are over `after`, and at most `last`.
pub spec fn ids_by(changes: [Change], author: Name, after: Int, limit: Int, last: Int) -> [Int] {
  decreases last - after
  claim every id in result { 1 <= id <= changes.size and changes[id - 1].author == author }

  if last <= after { return [] }
  earlier = ids_by(changes, author, after, limit, last - 1)
  if earlier.size < limit and changes.get(last - 1)?.author == author {
    earlier + [last]
  } else {
    earlier
  }
}

// Returns up to `limit` of an author's changes, oldest first, skipping ids up to `after`.
pub fn Desk.changes_by(self, author: Name, after: Cursor, limit: Size) -> List<Id> {
  claim result == ids_by(@changes, author, after, limit, @changes.size)

  var ids = List<Id>()
  for index in after..@changes.size {
    invariant ids.size <= limit

    proof full_page_stays(@changes, author, after, limit, index, @changes.size)
    if ids.size == limit { break }
    if @changes[index].author == author { ids.push(index + 1) }
  }

  ids
}
