// All the changes that were ever submitted, and who gets which. Nothing here waits or reads the
// clock.
part desk/conflicts, desk/saving, desk/lemmas, desk/theorems

import bytes { Bytes }
import sorted { SortedMap }
import server/state_machine
import ./change {
  Change, Id, Review, Verdict, Version, can_become, is_expiry_at, is_going_stale, is_handover,
  is_new_follower, is_taking_back, is_unblocking, is_withdrawal, remembers_holder,
}
import ./refusal { Refusal }
import ./words { Diff, Name, Snapshot }

// So that a script that keeps submitting can't fill the server, or bury everyone else's changes. It
// limits the changes that a person has, and also those that they first submitted.
const max_pending_per_person = 1000

// The last number that a client has seen in a listing, or 0 to start from the beginning.
pub type Cursor = Int where it >= 0

// A change that a reviewer could be given. It isn't new if they already have it.
pub data Offer { reviewer: Name, id: Id, is_new: Bool }

pub type Desk {
  pub readonly changes: List<Change> = [],
  pub readonly published: List<Id> = [],  // In the order of their second approvals.
  // These are indexes of the lists above, and aren't saved. SortedSets would do for the first two,
  // but proofs can't use them.
  pending: SortedMap<Id, ()> = SortedMap.new(),
  unblocked: SortedMap<Id, ()> = SortedMap.new(),  // So that long chains don't slow every search.
  held: Map<Name, Id> = Map(),
  histories: Map<Snapshot, List<Id>> = Map(),
  versioned: Map<Snapshot, List<Id>> = Map(),  // The pending changes with a base, oldest first.
  // Empty, except during a restore: the published changes whose `publication` row is still to come.
  unlisted: Set<Id> = Set(),
}
  // Only a published change is listed as one.
  claim every id in @published { id <= @changes.size and @changes[id - 1].stage is :published }

  // Each published change is listed exactly once.
  claim every i in 0..@published.size {
    every j in 0..i { @published[i] != @published[j] }
  }

  claim every i in 0..@changes.size {
    if @changes[i].stage is :published { @published.has(i + 1) != @unlisted.has(i + 1) }
  }

  claim every id in @unlisted { id <= @changes.size and @changes[id - 1].stage is :published }
  claim every method except [restore, restore_change, restore_publication] {
    identical(@unlisted, old @unlisted)
  }

  // `pending` has exactly the changes that are blocked, waiting or claimed.
  claim @pending.is_valid()
  claim every entry in @pending.entries() {
    entry.key <= @changes.size
      and @changes[entry.key - 1].stage is :blocked | :waiting | :claimed(_, _)
  }

  claim every i in 0..@changes.size {
    if @changes[i].stage is :blocked | :waiting | :claimed(_, _) { @pending.has(i + 1) }
  }

  // `unblocked` has exactly those that are waiting or claimed.
  claim @unblocked.is_valid()
  claim every entry in @unblocked.entries() {
    entry.key <= @changes.size and @changes[entry.key - 1].stage is :waiting | :claimed(_, _)
  }

  claim every i in 0..@changes.size {
    if @changes[i].stage is :waiting | :claimed(_, _) { @unblocked.has(i + 1) }
  }

  // `held` has exactly the claims, so nobody has two changes at once.
  claim every reviewer, id in @held { id <= @changes.size and @changes[id - 1].is_with(reviewer) }
  claim every i in 0..@changes.size {
    if @changes[i].stage is :claimed(holder, _) { @held.get(holder) == i + 1 }
  }

  // A snapshot's history is its part of the published list.
  claim every snapshot: Snapshot {
    ids_for(@histories, snapshot) == ids_to(snapshot, @published, @changes)
  }

  // `versioned` misses no pending change that has a base, and keeps them in order.
  claim every i in 0..@changes.size {
    if @changes[i].is_pending() and @changes[i].base is not none {
      ids_for(@versioned, @changes[i].snapshot).has(i + 1)
    }
  }

  claim every snapshot: Snapshot {
    are_ascending_ids_to(ids_for(@versioned, snapshot), snapshot, @changes)
  }

  // A follower is newer than the change that it follows.
  claim every i in 0..@changes.size {
    if @changes[i].follows is some(followed) { followed <= i }
  }

  claim every method { keeps_history(old self, self) }

  // The exceptions only do part of a command or of a restore.
  claim every method except [
    add,
    reassess,
    reassess_change,
    restore,
    restore_change,
    restore_publication,
  ] {
    if (old self).is_in_order() { @is_in_order() and respects_bases(old self, self) }
  }

  // A restore only reads back what was saved.
  claim every method except [restore, restore_change] {
    if is_within_quota(old @changes) { is_within_quota(@changes) }
  }

  claim every method except [restore, restore_change] { limits_submitters(old @changes, @changes) }

  // Only taking a claim back can end it with nothing on the record.
  claim every method except [take_back] { remembers_holders(old self, self) }

  claim every method except [hand_over] { keeps_authors(old @changes, @changes) }

// No change is removed or replaced, each only moves on as its own rules allow, and a published one
// keeps its position.
pub spec fn keeps_history(before: Desk, after: Desk) -> Bool {
  before.changes.size <= after.changes.size
    and (every i in 0..before.changes.size { can_become(before.changes[i], after.changes[i]) })
    and before.published.size <= after.published.size
    and every i in 0..before.published.size { after.published[i] == before.published[i] }
}

pub spec fn remembers_holders(before: Desk, after: Desk) -> Bool {
  before.changes.size <= after.changes.size
    and every i in 0..before.changes.size { remembers_holder(before.changes[i], after.changes[i]) }
}

pub spec fn keeps_authors(before: [Change], after: [Change]) -> Bool {
  before.size <= after.size and every i in 0..before.size { after[i].author == before[i].author }
}

// Those of `ids` that are changes to this snapshot.
pub spec fn ids_to(snapshot: Snapshot, ids: [Id], changes: [Change]) -> [Id] {
  opaque

  claim every id in result { ids.has(id) and changes.get(id - 1)?.snapshot == snapshot }

  ids.filter(id => changes.get(id - 1)?.snapshot == snapshot)
}

spec fn are_ascending_ids_to(ids: [Id], snapshot: Snapshot, changes: [Change]) -> Bool {
  (every id in ids { id <= changes.size and changes[id - 1].snapshot == snapshot })
    and every i in 0..ids.size {
      every j in 0..i { ids[j] < ids[i] }
    }
}

fn ids_for(index: Map<Snapshot, List<Id>>, snapshot: Snapshot) -> [Id] {
  if index.get(snapshot) is some(ids) { ids } else { [] }
}

pub fn Desk.new() -> Desk {
  claim result.changes.is_empty() and result.is_whole() and result.is_in_order()
  claim is_within_quota(result.changes)

  Desk {}
}

// True unless the desk is partway through a restore.
pub spec fn Desk.is_whole(self) -> Bool { @unlisted.is_empty() }

pub fn Desk.at(self, id: Id) -> read Change fails Refusal {
  @changes.get(id - 1) else fail Refusal.missing
}

// A snapshot's published changes, oldest first. The one at index n made version n + 1.
pub fn Desk.history(self, snapshot: Snapshot) -> [Id] {
  claim result == ids_to(snapshot, @published, @changes)

  ids_for(@histories, snapshot)
}

pub fn Desk.version(self, snapshot: Snapshot) -> Version { @history(snapshot).size }

pub spec fn Desk.can_own_more(self, author: Name) -> Bool {
  @changes.count(each => each.is_pending() and each.author == author) < 1000
}

pub spec fn Desk.can_submit(self, author: Name) -> Bool {
  @can_own_more(author)
    and @changes.count(each => each.is_pending() and each.submitter() == author) < 1000
}

pub spec fn is_within_quota(changes: [Change]) -> Bool {
  every author: Name {
    changes.count(each => each.is_pending() and each.author == author) <= 1000
  }
}

// However changes are passed around, one person's submissions can't take up more than one quota.
// An older build may have let them take more, and then they take no more than they did.
pub spec fn limits_submitters(before: [Change], after: [Change]) -> Bool {
  every person: Name {
    after.count(each => each.is_pending() and each.submitter() == person)
      <= max(1000, before.count(each => each.is_pending() and each.submitter() == person))
  }
}

pub fn Desk.submit(edit self, author: Name, snapshot: Snapshot, diff: Diff) -> Id {
  claim succeeds == (old self).can_submit(author)
  claim if succeeds {
    @changes == old @changes + [Change(author, snapshot, diff)] and result == @changes.size
  }

  claim if fails { identical(self, old self) }

  @add(Change(author, snapshot, diff))
}

pub spec fn Desk.can_propose(self, author: Name, snapshot: Snapshot, base: Version) -> Bool {
  base == @version(snapshot) and @can_submit(author)
}

pub fn Desk.propose(edit self, author: Name, snapshot: Snapshot, base: Version, diff: Diff) -> Id {
  claim succeeds == (old self).can_propose(author, snapshot, base)
  claim if succeeds {
    @changes == old @changes + [Change(author, snapshot, diff, base)] and result == @changes.size
  }

  claim if fails { identical(self, old self) }

  if base != @version(snapshot) { fail Refusal.stale }
  @add(Change(author, snapshot, diff, base))
}

pub spec fn Desk.can_follow(self, author: Name, id: Id) -> Bool {
  @changes.get(id - 1) is some(followed)
    and followed.author == author
    and followed.base is not none
    and (followed.is_pending() or @history(followed.snapshot).last() == id)
    and @can_submit(author)
}

pub spec fn adds_follower(id: Id, diff: Diff, before: [Change], after: [Change]) -> Bool {
  id <= before.size
    and after.size == before.size + 1
    and after[..before.size] == before
    and is_new_follower(after[before.size], before[id - 1], id, diff)
}

pub fn Desk.follow(edit self, author: Name, id: Id, diff: Diff) -> Id {
  claim succeeds == (old self).can_follow(author, id)
  claim if succeeds {
    adds_follower(id, diff, old @changes, @changes) and result == @changes.size
  }

  claim if fails { identical(self, old self) }

  followed = @at(id)
  if followed.author != author { fail Refusal.missing }
  follower = followed.follower(id, diff)
  if not followed.is_pending() and @history(followed.snapshot).last() != id { fail Refusal.stale }
  @add(follower)
}

fn Desk.add(edit self, take added: Change) -> Id {
  require added.stage is :blocked | :waiting and added.submitted_by is none
  require if added.follows is some(followed) { followed <= @changes.size }

  usage = @quota_usage(added.author)
  if max(usage.owned, usage.submitted) >= max_pending_per_person { fail Refusal.quota }
  id = @changes.size + 1
  if added.base is not none { @versioned.get_or_insert(added.snapshot, []).push(id) }
  if added.stage is :waiting { _ = @unblocked.put(id, ()) }
  @changes.push(added)
  _ = @pending.put(id, ())
  id
}

pub spec fn Desk.can_withdraw(self, person: Name, id: Id) -> Bool {
  id <= @changes.size
    and @changes[id - 1].author == person
    and @changes[id - 1].stage is not :published | :returned | :stale(_)
}

pub fn Desk.withdraw(edit self, person: Name, id: Id) {
  claim succeeds == (old self).can_withdraw(person, id)
  claim if succeeds {
    spreads_only_from(id, old @changes, @changes)
      and is_withdrawal((old @changes)[id - 1], @changes[id - 1])
      and reassesses_others(id, old self, self)
  }

  claim @published == old @published and identical(@histories, old @histories)
  claim if fails { identical(self, old self) }

  @check_exists(id)
  stage = copy @changes[id - 1].stage
  @changes[id - 1].withdraw(person)
  if stage is :claimed(holder, _) { @held.swap_remove(holder) }
  _ = @pending.remove(id)
  _ = @unblocked.remove(id)
  @reassess(@changes[id - 1].snapshot)
}

pub spec fn Desk.can_hand_over(self, person: Name, id: Id, colleague: Name) -> Bool {
  colleague != person
    and @changes.get(id - 1) is some(handed)
    and handed.author == person
    and handed.is_pending()
    and @can_own_more(colleague)
    and not handed.is_with(colleague)
    and every review in handed.reviews { review.reviewer != colleague or review.verdict is none }
}

pub fn Desk.hand_over(edit self, person: Name, id: Id, colleague: Name) {
  claim succeeds == (old self).can_hand_over(person, id, colleague)
  claim if succeeds {
    differs_only_at(id, old @changes, @changes)
      and is_handover(colleague, (old @changes)[id - 1], @changes[id - 1])
  }

  claim if fails { identical(self, old self) }

  if colleague == person { fail Refusal.bad }
  handed = @at(id)
  if handed.author != person { fail Refusal.missing }
  if not handed.is_pending() { fail Refusal.final }
  if @quota_usage(colleague).owned >= max_pending_per_person { fail Refusal.quota }
  @changes[id - 1].hand_over(colleague)
}

// How many pending changes a person has, and how many they first submitted.
data QuotaUsage { owned: Int, submitted: Int }

fn Desk.quota_usage(self, person: Name) -> QuotaUsage {
  claim result.owned == @changes.count(each => each.is_pending() and each.author == person)
  claim result.submitted == @changes.count(each => each.is_pending() and each.submitter() == person)

  var owned = 0, submitted = 0
  for entry in @pending.iter() {
    invariant owned + count_owned(@changes, _rest.entries(), person)
      == count_owned(@changes, @pending.entries(), person)
    invariant submitted + count_submitted(@changes, _rest.entries(), person)
      == count_submitted(@changes, @pending.entries(), person)

    counted = @changes[entry.key - 1]
    if counted.author == person { owned += 1 }
    if counted.submitter() == person { submitted += 1 }
  }

  proof index_counts_alike(@changes, @pending.entries(), person)
  QuotaUsage { owned, submitted }
}

// The first `limit` of an author's ids that are over `after`, and at most `last`.
pub spec fn ids_by(changes: [Change], author: Name, after: Int, limit: Int, last: Int) -> [Int] {
  decreases last - after
  claim every id in result { 1 <= id <= changes.size and changes[id - 1].author == author }

  if last <= after { return [] }
  earlier = ids_by(changes, author, after, limit, last - 1)
  if earlier.size < limit and changes.get(last - 1)?.author == author {
    earlier + [last]
  } else {
    earlier
  }
}

// Returns up to `limit` of an author's changes, oldest first, skipping ids up to `after`.
pub fn Desk.changes_by(self, author: Name, after: Cursor, limit: Size) -> List<Id> {
  claim result == ids_by(@changes, author, after, limit, @changes.size)

  var ids = List<Id>()
  for index in after..@changes.size {
    invariant ids.size <= limit

    proof full_page_stays(@changes, author, after, limit, index, @changes.size)
    if ids.size == limit { break }
    if @changes[index].author == author { ids.push(index + 1) }
  }

  ids
}

// ## Reviewing

pub spec fn Desk.is_free(self, reviewer: Name) -> Bool {
  every each in @changes { not each.is_with(reviewer) }
}

// A reviewer may be given the change that they have, or if they have none, one that needs them.
pub spec fn Desk.can_give(self, reviewer: Name, id: Id, now: Moment) -> Bool {
  id <= @changes.size and match @changes[id - 1].stage {
    :claimed(holder, deadline) => holder == reviewer and now < deadline
    :waiting => @is_free(reviewer)
      and reviewer != @changes[id - 1].author
      and reviewer != @changes[id - 1].submitter()
      and every review in @changes[id - 1].reviews { review.reviewer != reviewer }
    :blocked | :published | :returned | :withdrawn(_) | :stale(_) => false
  }
}

pub spec fn Desk.can_judge(self, reviewer: Name, id: Id, now: Moment) -> Bool {
  id <= @changes.size
    and @changes[id - 1].stage is :claimed(holder, deadline)
    and holder == reviewer
    and now < deadline
}

pub spec fn Desk.has_work_for(self, reviewer: Name, now: Moment) -> Bool {
  any i in 0..@changes.size { @can_give(reviewer, i + 1, now) }
}

pub spec fn Desk.is_oldest_for(self, reviewer: Name, id: Id, now: Moment) -> Bool {
  @can_give(reviewer, id, now) and every i in 0..id - 1 { not @can_give(reviewer, i + 1, now) }
}

pub spec fn differs_only_at(id: Id, before: [Change], after: [Change]) -> Bool {
  id <= before.size
    and after.size == before.size
    and every i in 0..before.size { i == id - 1 or after[i] == before[i] }
}

// Returns an offer for the first of `reviewers` who has work to do.
pub fn Desk.first_offer(self, reviewers: [Name], now: Moment) -> Offer? {
  claim (result is not none) == any reviewer in reviewers { @has_work_for(reviewer, now) }
  claim if result is some(offer) {
    @is_oldest_for(offer.reviewer, offer.id, now) and offer.is_new == @is_free(offer.reviewer)
  }

  // Nobody is passed over who has work to do.
  claim if result is some(offer) {
    any place in 0..reviewers.size {
      reviewers[place] == offer.reviewer
        and every ahead in reviewers[..place] { not @has_work_for(ahead, now) }
    }
  }

  for reviewer in reviewers {
    if @work_for(reviewer, now) is some(id) {
      return Offer { reviewer, id, is_new: not @held.has(reviewer) }
    }
  }

  none
}

// A reviewer has one change at a time, so that asking again after a lost reply loses nothing.
fn Desk.work_for(self, reviewer: Name, now: Moment) -> Id? {
  claim if result is some(id) { @is_oldest_for(reviewer, id, now) }
  claim (result is not none) == @has_work_for(reviewer, now)

  if @held.get(reviewer) is some(id) {
    return if @changes[id - 1].is_overdue(now) { none } else { id }
  }

  // The index is in the order of ids, so the first change that needs them is the oldest.
  proof @unblocked.is_ascending_when_valid()
  spec var done = 0
  for entry in @unblocked.iter() {
    invariant 0 <= done <= @unblocked.entries().size
      and identical(_rest.entries(), @unblocked.entries()[done..])

    // None of the older changes needs them.
    invariant every k in 0..done { not @can_give(reviewer, @unblocked.entries()[k].key, now) }

    spec done += 1
    if @changes[entry.key - 1].needs(reviewer) { return entry.key }
  }

  none
}

// Gives a change to a reviewer until `deadline`. If they already have it, their deadline stays.
pub fn Desk.give(edit self, reviewer: Name, id: Id, now: Moment, deadline: Moment) {
  claim succeeds == (old self).can_give(reviewer, id, now)
  claim if succeeds and (old self).is_free(reviewer) {
    differs_only_at(id, old @changes, @changes)
      and @changes[id - 1].stage == :claimed(reviewer, deadline)
  } else {
    identical(self, old self)
  }

  claim if succeeds {
    id <= @changes.size and @changes[id - 1].stage is :claimed(holder, _) and holder == reviewer
  }

  @check_exists(id)
  if @held.has(reviewer) { return @changes[id - 1].check_held_by(reviewer, now) }
  @changes[id - 1].give_to(reviewer, deadline)
  @held[reviewer] = id
}

pub fn Desk.take_back(edit self, reviewer: Name, id: Id) {
  claim succeeds == (id <= old @changes.size and (old @changes)[id - 1].was_given_to(reviewer))
  claim if succeeds {
    differs_only_at(id, old @changes, @changes)
      and is_taking_back((old @changes)[id - 1], @changes[id - 1])
  }

  claim if fails { identical(self, old self) }

  @check_exists(id)
  @changes[id - 1].take_back(reviewer)
  if @held.get(reviewer) == id { @held.swap_remove(reviewer) }
}

pub fn Desk.judge(edit self, reviewer: Name, id: Id, verdict: Verdict, now: Moment) {
  claim succeeds == (old self).can_judge(reviewer, id, now)
  claim if succeeds {
    @changes[id - 1].reviews == (old @changes)[id - 1].reviews + [Review { reviewer, verdict }]
  }

  claim if succeeds and @changes[id - 1].stage is :published { @published == old @published + [id] }
  claim if succeeds { spreads_only_from(id, old @changes, @changes) }
  claim if fails { identical(self, old self) }

  @check_exists(id)
  @changes[id - 1].judge(reviewer, verdict, now)
  @held.swap_remove(reviewer)
  if @changes[id - 1].is_pending() { return }

  _ = @pending.remove(id)
  _ = @unblocked.remove(id)
  if @changes[id - 1].stage is :published {
    @published.push(id)
    @histories.get_or_insert(@changes[id - 1].snapshot, []).push(id)
  }

  spec judged = @changes
  @reassess(@changes[id - 1].snapshot)
  proof verdict_keeps_order(id, old @changes, judged, @changes, old @histories, @histories)
}

pub fn Desk.has_overdue_claim(self, now: Moment) -> Bool {
  claim result == any each in @changes { each.stage is :claimed(_, deadline) and now >= deadline }

  @held.any((_, id) => @changes[id - 1].is_overdue(now))
}

pub fn Desk.expire_claims(edit self, now: Moment) {
  claim @changes.size == old @changes.size
    and every i in 0..@changes.size { is_expiry_at(now, (old @changes)[i], @changes[i]) }

  holders = copy @held
  for reviewer, id in holders {
    // The proof is slow without this: a change is untouched until its holder is reached.
    invariant @changes.size == old @changes.size and every i in 0..@changes.size {
      if (old @changes)[i].stage is :claimed(holder, _) and not _rest.has(holder) {
        is_expiry_at(now, (old @changes)[i], @changes[i])
      } else {
        identical(@changes[i], (old @changes)[i])
      }
    }

    if @changes[id - 1].is_overdue(now) {
      @changes[id - 1].expire(now)
      @held.swap_remove(reviewer)
    }
  }
}

fn Desk.check_exists(self, id: Id) {
  if id > @changes.size { fail Refusal.missing }
}
