// All the changes that were ever submitted, and who gets which. Nothing here waits or reads the
// clock.
part desk/lemmas, desk/theorems

import bytes { Bytes }
import sorted { SortedMap }
import server/state_machine
import ./change {
  Change, Id, Review, Verdict, Version, can_become, is_expiry_at, is_going_stale, is_handover,
  is_new_follower, is_taking_back, is_unblocking, is_withdrawal, remembers_holder,
}
import ./refusal { Refusal }
import ./words { Diff, Name, Snapshot }

// So that a script that keeps submitting can't fill the server, or bury everyone else's changes. It
// limits the changes that a person has, and also those that they first submitted.
const max_pending_per_person = 1000

// The last number that a client has seen in a listing, or 0 to start from the beginning.
pub type Cursor = Int where it >= 0

// A change that a reviewer could be given. It isn't new if they already have it.
pub data Offer { reviewer: Name, id: Id, is_new: Bool }

pub type Desk {
  pub readonly changes: List<Change> = [],
  pub readonly published: List<Id> = [],  // In the order of their second approvals.
  // These are indexes of the lists above, and aren't saved. SortedSets would do for the first two,
  // but proofs can't use them.
  pending: SortedMap<Id, ()> = SortedMap.new(),
  unblocked: SortedMap<Id, ()> = SortedMap.new(),  // So that long chains don't slow every search.
  held: Map<Name, Id> = Map(),
  histories: Map<Snapshot, List<Id>> = Map(),
  versioned: Map<Snapshot, List<Id>> = Map(),  // The pending changes with a base, oldest first.
  // Empty, except during a restore: the published changes whose `publication` row is still to come.
  unlisted: Set<Id> = Set(),
}
  // Only a published change is listed as one.
  claim every id in @published { id <= @changes.size and @changes[id - 1].stage is :published }

  // Each published change is listed exactly once.
  claim every i in 0..@published.size {
    every j in 0..i { @published[i] != @published[j] }
  }

  claim every i in 0..@changes.size {
    if @changes[i].stage is :published { @published.has(i + 1) != @unlisted.has(i + 1) }
  }

  claim every id in @unlisted { id <= @changes.size and @changes[id - 1].stage is :published }
  claim every method except [restore, restore_change, restore_publication] {
    identical(@unlisted, old @unlisted)
  }

  // `pending` has exactly the changes that are blocked, waiting or claimed.
  claim @pending.is_valid()
  claim every entry in @pending.entries() {
    entry.key <= @changes.size
      and @changes[entry.key - 1].stage is :blocked | :waiting | :claimed(_, _)
  }

  claim every i in 0..@changes.size {
    if @changes[i].stage is :blocked | :waiting | :claimed(_, _) { @pending.has(i + 1) }
  }

  // `unblocked` has exactly those that are waiting or claimed.
  claim @unblocked.is_valid()
  claim every entry in @unblocked.entries() {
    entry.key <= @changes.size and @changes[entry.key - 1].stage is :waiting | :claimed(_, _)
  }

  claim every i in 0..@changes.size {
    if @changes[i].stage is :waiting | :claimed(_, _) { @unblocked.has(i + 1) }
  }

  // `held` has exactly the claims, so nobody has two changes at once.
  claim every reviewer, id in @held { id <= @changes.size and @changes[id - 1].is_with(reviewer) }
  claim every i in 0..@changes.size {
    if @changes[i].stage is :claimed(holder, _) { @held.get(holder) == i + 1 }
  }

  // A snapshot's history is its part of the published list.
  claim every snapshot: Snapshot {
    ids_for(@histories, snapshot) == ids_to(snapshot, @published, @changes)
  }

  // `versioned` misses no pending change that has a base, and keeps them in order.
  claim every i in 0..@changes.size {
    if @changes[i].is_pending() and @changes[i].base is not none {
      ids_for(@versioned, @changes[i].snapshot).has(i + 1)
    }
  }

  claim every snapshot: Snapshot {
    are_ascending_ids_to(ids_for(@versioned, snapshot), snapshot, @changes)
  }

  // A follower is newer than the change that it follows.
  claim every i in 0..@changes.size {
    if @changes[i].follows is some(followed) { followed <= i }
  }

  claim every method { keeps_history(old self, self) }

  // The exceptions only do part of a command or of a restore.
  claim every method except [
    add,
    reassess,
    reassess_change,
    restore,
    restore_change,
    restore_publication,
  ] {
    if (old self).is_in_order() { @is_in_order() and respects_bases(old self, self) }
  }

  // A restore only reads back what was saved.
  claim every method except [restore, restore_change] {
    if is_within_quota(old @changes) { is_within_quota(@changes) }
  }

  claim every method except [restore, restore_change] { limits_submitters(old @changes, @changes) }

  // Only taking a claim back can end it with nothing on the record.
  claim every method except [take_back] { remembers_holders(old self, self) }

  claim every method except [hand_over] { keeps_authors(old @changes, @changes) }

// No change is removed or replaced, each only moves on as its own rules allow, and a published one
// keeps its position.
pub spec fn keeps_history(before: Desk, after: Desk) -> Bool {
  before.changes.size <= after.changes.size
    and (every i in 0..before.changes.size { can_become(before.changes[i], after.changes[i]) })
    and before.published.size <= after.published.size
    and every i in 0..before.published.size { after.published[i] == before.published[i] }
}

pub spec fn remembers_holders(before: Desk, after: Desk) -> Bool {
  before.changes.size <= after.changes.size
    and every i in 0..before.changes.size { remembers_holder(before.changes[i], after.changes[i]) }
}

pub spec fn keeps_authors(before: [Change], after: [Change]) -> Bool {
  before.size <= after.size and every i in 0..before.size { after[i].author == before[i].author }
}

// Those of `ids` that are changes to this snapshot.
pub spec fn ids_to(snapshot: Snapshot, ids: [Id], changes: [Change]) -> [Id] {
  opaque

  claim every id in result { ids.has(id) and changes.get(id - 1)?.snapshot == snapshot }

  ids.filter(id => changes.get(id - 1)?.snapshot == snapshot)
}

spec fn are_ascending_ids_to(ids: [Id], snapshot: Snapshot, changes: [Change]) -> Bool {
  (every id in ids { id <= changes.size and changes[id - 1].snapshot == snapshot })
    and every i in 0..ids.size {
      every j in 0..i { ids[j] < ids[i] }
    }
}

fn ids_for(index: Map<Snapshot, List<Id>>, snapshot: Snapshot) -> [Id] {
  if index.get(snapshot) is some(ids) { ids } else { [] }
}

pub fn Desk.new() -> Desk {
  claim result.changes.is_empty() and result.is_whole() and result.is_in_order()
  claim is_within_quota(result.changes)

  Desk {}
}

// True unless the desk is partway through a restore.
pub spec fn Desk.is_whole(self) -> Bool { @unlisted.is_empty() }

pub fn Desk.at(self, id: Id) -> read Change fails Refusal {
  @changes.get(id - 1) else fail Refusal.missing
}

// A snapshot's published changes, oldest first. The one at index n made version n + 1.
pub fn Desk.history(self, snapshot: Snapshot) -> [Id] {
  claim result == ids_to(snapshot, @published, @changes)

  ids_for(@histories, snapshot)
}

pub fn Desk.version(self, snapshot: Snapshot) -> Version { @history(snapshot).size }

pub spec fn Desk.can_own_more(self, author: Name) -> Bool {
  @changes.count(each => each.is_pending() and each.author == author) < 1000
}

pub spec fn Desk.can_submit(self, author: Name) -> Bool {
  @can_own_more(author)
    and @changes.count(each => each.is_pending() and each.submitter() == author) < 1000
}

pub spec fn is_within_quota(changes: [Change]) -> Bool {
  every author: Name {
    changes.count(each => each.is_pending() and each.author == author) <= 1000
  }
}

// However changes are passed around, one person's submissions can't take up more than one quota.
// An older build may have let them take more, and then they take no more than they did.
pub spec fn limits_submitters(before: [Change], after: [Change]) -> Bool {
  every person: Name {
    after.count(each => each.is_pending() and each.submitter() == person)
      <= max(1000, before.count(each => each.is_pending() and each.submitter() == person))
  }
}

pub fn Desk.submit(edit self, author: Name, snapshot: Snapshot, diff: Diff) -> Id {
  claim succeeds == (old self).can_submit(author)
  claim if succeeds {
    @changes == old @changes + [Change(author, snapshot, diff)] and result == @changes.size
  }

  claim if fails { identical(self, old self) }

  @add(Change(author, snapshot, diff))
}

pub spec fn Desk.can_propose(self, author: Name, snapshot: Snapshot, base: Version) -> Bool {
  base == @version(snapshot) and @can_submit(author)
}

pub fn Desk.propose(edit self, author: Name, snapshot: Snapshot, base: Version, diff: Diff) -> Id {
  claim succeeds == (old self).can_propose(author, snapshot, base)
  claim if succeeds {
    @changes == old @changes + [Change(author, snapshot, diff, base)] and result == @changes.size
  }

  claim if fails { identical(self, old self) }

  if base != @version(snapshot) { fail Refusal.stale }
  @add(Change(author, snapshot, diff, base))
}

pub spec fn Desk.can_follow(self, author: Name, id: Id) -> Bool {
  @changes.get(id - 1) is some(followed)
    and followed.author == author
    and followed.base is not none
    and (followed.is_pending() or @history(followed.snapshot).last() == id)
    and @can_submit(author)
}

pub spec fn adds_follower(id: Id, diff: Diff, before: [Change], after: [Change]) -> Bool {
  id <= before.size
    and after.size == before.size + 1
    and after[..before.size] == before
    and is_new_follower(after[before.size], before[id - 1], id, diff)
}

pub fn Desk.follow(edit self, author: Name, id: Id, diff: Diff) -> Id {
  claim succeeds == (old self).can_follow(author, id)
  claim if succeeds {
    adds_follower(id, diff, old @changes, @changes) and result == @changes.size
  }

  claim if fails { identical(self, old self) }

  followed = @at(id)
  if followed.author != author { fail Refusal.missing }
  follower = followed.follower(id, diff)
  if not followed.is_pending() and @history(followed.snapshot).last() != id { fail Refusal.stale }
  @add(follower)
}

fn Desk.add(edit self, take added: Change) -> Id {
  require added.stage is :blocked | :waiting and added.submitted_by is none
  require if added.follows is some(followed) { followed <= @changes.size }

  usage = @quota_usage(added.author)
  if max(usage.owned, usage.submitted) >= max_pending_per_person { fail Refusal.quota }
  id = @changes.size + 1
  if added.base is not none { @versioned.get_or_insert(added.snapshot, []).push(id) }
  if added.stage is :waiting { _ = @unblocked.put(id, ()) }
  @changes.push(added)
  _ = @pending.put(id, ())
  id
}

pub spec fn Desk.can_withdraw(self, person: Name, id: Id) -> Bool {
  id <= @changes.size
    and @changes[id - 1].author == person
    and @changes[id - 1].stage is not :published | :returned | :stale(_)
}

pub fn Desk.withdraw(edit self, person: Name, id: Id) {
  claim succeeds == (old self).can_withdraw(person, id)
  claim if succeeds {
    spreads_only_from(id, old @changes, @changes)
      and is_withdrawal((old @changes)[id - 1], @changes[id - 1])
      and reassesses_others(id, old self, self)
  }

  claim @published == old @published and identical(@histories, old @histories)
  claim if fails { identical(self, old self) }

  @check_exists(id)
  stage = copy @changes[id - 1].stage
  @changes[id - 1].withdraw(person)
  if stage is :claimed(holder, _) { @held.swap_remove(holder) }
  _ = @pending.remove(id)
  _ = @unblocked.remove(id)
  @reassess(@changes[id - 1].snapshot)
}

pub spec fn Desk.can_hand_over(self, person: Name, id: Id, colleague: Name) -> Bool {
  colleague != person
    and @changes.get(id - 1) is some(handed)
    and handed.author == person
    and handed.is_pending()
    and @can_own_more(colleague)
    and not handed.is_with(colleague)
    and every review in handed.reviews { review.reviewer != colleague or review.verdict is none }
}

pub fn Desk.hand_over(edit self, person: Name, id: Id, colleague: Name) {
  claim succeeds == (old self).can_hand_over(person, id, colleague)
  claim if succeeds {
    differs_only_at(id, old @changes, @changes)
      and is_handover(colleague, (old @changes)[id - 1], @changes[id - 1])
  }

  claim if fails { identical(self, old self) }

  if colleague == person { fail Refusal.bad }
  handed = @at(id)
  if handed.author != person { fail Refusal.missing }
  if not handed.is_pending() { fail Refusal.final }
  if @quota_usage(colleague).owned >= max_pending_per_person { fail Refusal.quota }
  @changes[id - 1].hand_over(colleague)
}

// How many pending changes a person has, and how many they first submitted.
data QuotaUsage { owned: Int, submitted: Int }

fn Desk.quota_usage(self, person: Name) -> QuotaUsage {
  claim result.owned == @changes.count(each => each.is_pending() and each.author == person)
  claim result.submitted == @changes.count(each => each.is_pending() and each.submitter() == person)

  var owned = 0, submitted = 0
  for entry in @pending.iter() {
    invariant owned + count_owned(@changes, _rest.entries(), person)
      == count_owned(@changes, @pending.entries(), person)
    invariant submitted + count_submitted(@changes, _rest.entries(), person)
      == count_submitted(@changes, @pending.entries(), person)

    counted = @changes[entry.key - 1]
    if counted.author == person { owned += 1 }
    if counted.submitter() == person { submitted += 1 }
  }

  proof index_counts_alike(@changes, @pending.entries(), person)
  QuotaUsage { owned, submitted }
}

// The first `limit` of an author's ids that are over `after`, and at most `last`.
pub spec fn ids_by(changes: [Change], author: Name, after: Int, limit: Int, last: Int) -> [Int] {
  decreases last - after
  claim every id in result { 1 <= id <= changes.size and changes[id - 1].author == author }

  if last <= after { return [] }
  earlier = ids_by(changes, author, after, limit, last - 1)
  if earlier.size < limit and changes.get(last - 1)?.author == author {
    earlier + [last]
  } else {
    earlier
  }
}

// Returns up to `limit` of an author's changes, oldest first, skipping ids up to `after`.
pub fn Desk.changes_by(self, author: Name, after: Cursor, limit: Size) -> List<Id> {
  claim result == ids_by(@changes, author, after, limit, @changes.size)

  var ids = List<Id>()
  for index in after..@changes.size {
    invariant ids.size <= limit

    proof full_page_stays(@changes, author, after, limit, index, @changes.size)
    if ids.size == limit { break }
    if @changes[index].author == author { ids.push(index + 1) }
  }

  ids
}

// ## Reviewing

pub spec fn Desk.is_free(self, reviewer: Name) -> Bool {
  every each in @changes { not each.is_with(reviewer) }
}

// A reviewer may be given the change that they have, or if they have none, one that needs them.
pub spec fn Desk.can_give(self, reviewer: Name, id: Id, now: Moment) -> Bool {
  id <= @changes.size and match @changes[id - 1].stage {
    :claimed(holder, deadline) => holder == reviewer and now < deadline
    :waiting => @is_free(reviewer)
      and reviewer != @changes[id - 1].author
      and reviewer != @changes[id - 1].submitter()
      and every review in @changes[id - 1].reviews { review.reviewer != reviewer }
    :blocked | :published | :returned | :withdrawn(_) | :stale(_) => false
  }
}

pub spec fn Desk.can_judge(self, reviewer: Name, id: Id, now: Moment) -> Bool {
  id <= @changes.size
    and @changes[id - 1].stage is :claimed(holder, deadline)
    and holder == reviewer
    and now < deadline
}

pub spec fn Desk.has_work_for(self, reviewer: Name, now: Moment) -> Bool {
  any i in 0..@changes.size { @can_give(reviewer, i + 1, now) }
}

pub spec fn Desk.is_oldest_for(self, reviewer: Name, id: Id, now: Moment) -> Bool {
  @can_give(reviewer, id, now) and every i in 0..id - 1 { not @can_give(reviewer, i + 1, now) }
}

pub spec fn differs_only_at(id: Id, before: [Change], after: [Change]) -> Bool {
  id <= before.size
    and after.size == before.size
    and every i in 0..before.size { i == id - 1 or after[i] == before[i] }
}

// Returns an offer for the first of `reviewers` who has work to do.
pub fn Desk.first_offer(self, reviewers: [Name], now: Moment) -> Offer? {
  claim (result is not none) == any reviewer in reviewers { @has_work_for(reviewer, now) }
  claim if result is some(offer) {
    @is_oldest_for(offer.reviewer, offer.id, now) and offer.is_new == @is_free(offer.reviewer)
  }

  // Nobody is passed over who has work to do.
  claim if result is some(offer) {
    any place in 0..reviewers.size {
      reviewers[place] == offer.reviewer
        and every ahead in reviewers[..place] { not @has_work_for(ahead, now) }
    }
  }

  for reviewer in reviewers {
    if @work_for(reviewer, now) is some(id) {
      return Offer { reviewer, id, is_new: not @held.has(reviewer) }
    }
  }

  none
}

// A reviewer has one change at a time, so that asking again after a lost reply loses nothing.
fn Desk.work_for(self, reviewer: Name, now: Moment) -> Id? {
  claim if result is some(id) { @is_oldest_for(reviewer, id, now) }
  claim (result is not none) == @has_work_for(reviewer, now)

  if @held.get(reviewer) is some(id) {
    return if @changes[id - 1].is_overdue(now) { none } else { id }
  }

  // The index is in the order of ids, so the first change that needs them is the oldest.
  proof @unblocked.is_ascending_when_valid()
  spec var done = 0
  for entry in @unblocked.iter() {
    invariant 0 <= done <= @unblocked.entries().size
      and identical(_rest.entries(), @unblocked.entries()[done..])

    // None of the older changes needs them.
    invariant every k in 0..done { not @can_give(reviewer, @unblocked.entries()[k].key, now) }

    spec done += 1
    if @changes[entry.key - 1].needs(reviewer) { return entry.key }
  }

  none
}

// Gives a change to a reviewer until `deadline`. If they already have it, their deadline stays.
pub fn Desk.give(edit self, reviewer: Name, id: Id, now: Moment, deadline: Moment) {
  claim succeeds == (old self).can_give(reviewer, id, now)
  claim if succeeds and (old self).is_free(reviewer) {
    differs_only_at(id, old @changes, @changes)
      and @changes[id - 1].stage == :claimed(reviewer, deadline)
  } else {
    identical(self, old self)
  }

  claim if succeeds {
    id <= @changes.size and @changes[id - 1].stage is :claimed(holder, _) and holder == reviewer
  }

  @check_exists(id)
  if @held.has(reviewer) { return @changes[id - 1].check_held_by(reviewer, now) }
  @changes[id - 1].give_to(reviewer, deadline)
  @held[reviewer] = id
}

pub fn Desk.take_back(edit self, reviewer: Name, id: Id) {
  claim succeeds == (id <= old @changes.size and (old @changes)[id - 1].was_given_to(reviewer))
  claim if succeeds {
    differs_only_at(id, old @changes, @changes)
      and is_taking_back((old @changes)[id - 1], @changes[id - 1])
  }

  claim if fails { identical(self, old self) }

  @check_exists(id)
  @changes[id - 1].take_back(reviewer)
  if @held.get(reviewer) == id { @held.swap_remove(reviewer) }
}

pub fn Desk.judge(edit self, reviewer: Name, id: Id, verdict: Verdict, now: Moment) {
  claim succeeds == (old self).can_judge(reviewer, id, now)
  claim if succeeds {
    @changes[id - 1].reviews == (old @changes)[id - 1].reviews + [Review { reviewer, verdict }]
  }

  claim if succeeds and @changes[id - 1].stage is :published { @published == old @published + [id] }
  claim if succeeds { spreads_only_from(id, old @changes, @changes) }
  claim if fails { identical(self, old self) }

  @check_exists(id)
  @changes[id - 1].judge(reviewer, verdict, now)
  @held.swap_remove(reviewer)
  if @changes[id - 1].is_pending() { return }

  _ = @pending.remove(id)
  _ = @unblocked.remove(id)
  if @changes[id - 1].stage is :published {
    @published.push(id)
    @histories.get_or_insert(@changes[id - 1].snapshot, []).push(id)
  }

  spec judged = @changes
  @reassess(@changes[id - 1].snapshot)
  proof verdict_keeps_order(id, old @changes, judged, @changes, old @histories, @histories)
}

pub fn Desk.has_overdue_claim(self, now: Moment) -> Bool {
  claim result == any each in @changes { each.stage is :claimed(_, deadline) and now >= deadline }

  @held.any((_, id) => @changes[id - 1].is_overdue(now))
}

pub fn Desk.expire_claims(edit self, now: Moment) {
  claim @changes.size == old @changes.size
    and every i in 0..@changes.size { is_expiry_at(now, (old @changes)[i], @changes[i]) }

  holders = copy @held
  for reviewer, id in holders {
    // The proof is slow without this: a change is untouched until its holder is reached.
    invariant @changes.size == old @changes.size and every i in 0..@changes.size {
      if (old @changes)[i].stage is :claimed(holder, _) and not _rest.has(holder) {
        is_expiry_at(now, (old @changes)[i], @changes[i])
      } else {
        identical(@changes[i], (old @changes)[i])
      }
    }

    if @changes[id - 1].is_overdue(now) {
      @changes[id - 1].expire(now)
      @held.swap_remove(reviewer)
    }
  }
}

fn Desk.check_exists(self, id: Id) {
  if id > @changes.size { fail Refusal.missing }
}

// ## Conflicts

// Each published change is where its base puts it, and each pending one still can be. This isn't a
// claim of the type, since it doesn't hold partway through a restore or before a `reassess`.
pub spec fn Desk.is_in_order(self) -> Bool { are_in_order(@changes, @histories) }

spec fn are_in_order(changes: [Change], histories: Map<Snapshot, List<Id>>) -> Bool {
  (every snapshot: Snapshot { is_valid_history(ids_for(histories, snapshot), changes) })
    and every each in changes {
      not each.is_pending() or has_a_turn_coming(each, ids_for(histories, each.snapshot), changes)
    }
}

spec fn is_valid_history(history: [Id], changes: [Change]) -> Bool {
  every version, id in history {
    changes.get(id - 1) is some(listed) and fits_after(listed, version, history.get(version - 1))
  }
}

// Whether a change may come straight after this version, which the change `latest` made.
spec fn fits_after(next: Change, version: Int, latest: Id?) -> Bool {
  (next.base is none or next.base == version) and (next.follows is none or next.follows == latest)
}

// A blocked change has its turn after the one that it follows, and any other has it now.
spec fn has_a_turn_coming(pending: Change, history: [Id], changes: [Change]) -> Bool {
  if pending.stage is not :blocked { return fits_after(pending, history.size, history.last()) }
  pending.follows is some(id)
    and changes.get(id - 1) is some(followed)
    and followed.is_pending()
    and pending.is_on_top_of(followed)
}

// Whatever happens now, it could never be published that way.
pub spec fn Desk.is_too_late_for(self, late: Change) -> Bool {
  history = @history(late.snapshot)
  match late.follows {
    none => late.base is some(base) and base < history.size
    some(id) =>
      @changes.get(id - 1) is some(followed) and not followed.is_pending() and history.last() != id
  }
}

// A change is only published in its turn, and goes stale exactly when it has missed it.
pub spec fn respects_bases(before: Desk, after: Desk) -> Bool {
  before.changes.size <= after.changes.size and every i, was in before.changes {
    not was.is_pending() or match after.changes[i].stage {
      :published => {
        history = before.history(was.snapshot)
        fits_after(was, history.size, history.last())
          and after.history(was.snapshot) == history + [i + 1]
      }
      :stale(_) => after.is_too_late_for(was)
      :blocked | :waiting | :claimed(_, _) => not after.is_too_late_for(was)
      :returned | :withdrawn(_) => true
    }
  }
}

// The other changes are left alone, unless this one has ended, and they go stale or are unblocked.
pub spec fn spreads_only_from(id: Id, before: [Change], after: [Change]) -> Bool {
  id <= before.size and after.size == before.size and every i in 0..before.size {
    i == id - 1
      or after[i] == before[i]
      or (not after[id - 1].is_pending()
        and before[i].snapshot == before[id - 1].snapshot
        and (is_going_stale(before[i], after[i]) or is_unblocking(before[i], after[i])))
  }
}

pub spec fn reassesses_others(id: Id, before: Desk, after: Desk) -> Bool {
  snapshot = before.changes.get(id - 1)?.snapshot else return false
  every i in 0..before.changes.size {
    i == id - 1
      or is_reassessed(i, snapshot, after.version(snapshot), before.changes, after.changes)
  }
}

// What becomes of the change at index `i` once its snapshot is at `version`.
spec fn is_reassessed(
  i: Int,
  snapshot: Snapshot,
  version: Int,
  before: [Change],
  after: [Change],
) -> Bool {
  was = before.get(i) else return false
  now = after.get(i) else return false
  base = was.base else return now == was
  followed = if was.follows is some(id) { after.get(id - 1)?.stage } else { none }
  if not was.is_pending() or was.snapshot != snapshot {
    now == was
  } else if base < version or followed is some(:returned | :withdrawn(_) | :stale(_)) {
    is_going_stale(was, now)
  } else if was.stage is :blocked and followed is some(:published) {
    is_unblocking(was, now)
  } else {
    now == was
  }
}

// Has to be called whenever one of a snapshot's changes has ended. One pass is enough for a whole
// chain, since a follower is newer than the change that it follows.
fn Desk.reassess(edit self, snapshot: Snapshot) {
  claim @published == old @published and identical(@histories, old @histories)
  claim @changes.size == old @changes.size and every i in 0..@changes.size {
    is_reassessed(i, snapshot, @version(snapshot), old @changes, @changes)
  }

  ids = copy ids_for(@versioned, snapshot)
  for place, id in ids {
    invariant @published == old @published and identical(@histories, old @histories)
    invariant identical(@versioned, old @versioned)
    invariant @changes.size == old @changes.size and every i in 0..@changes.size {
      if place == ids.size or i + 1 < ids[place] {
        is_reassessed(i, snapshot, @version(snapshot), old @changes, @changes)
      } else {
        identical(@changes[i], (old @changes)[i])
      }
    }

    @reassess_change(id)
  }

  remaining = ids.filter(id => @changes[id - 1].is_pending())
  if remaining.is_empty() {
    @versioned.swap_remove(snapshot)
  } else {
    @versioned[snapshot] = remaining
  }
}

fn Desk.reassess_change(edit self, id: Id) {
  require id <= @changes.size

  spec snapshot = (old @changes)[id - 1].snapshot
  claim @published == old @published and identical(@histories, old @histories)
  claim identical(@versioned, old @versioned) and differs_only_at(id, old @changes, @changes)
  claim is_reassessed(id - 1, snapshot, @version(snapshot), old @changes, @changes)

  assessed = @changes[id - 1]
  if not assessed.is_pending() { return }
  if @is_ruled_out(assessed) {
    if assessed.stage is :claimed(holder, _) { @held.swap_remove(holder) }
    _ = @pending.remove(id)
    _ = @unblocked.remove(id)
    @changes[id - 1].go_stale()
  } else if assessed.stage is :blocked
      and assessed.follows is some(followed)
      and @changes[followed - 1].stage is :published {
    _ = @unblocked.put(id, ())
    @changes[id - 1].unblock()
  }
}

// Whether a pending change's snapshot has moved past its base, or will now never reach it.
fn Desk.is_ruled_out(self, assessed: Change) -> Bool {
  base = assessed.base else return false
  if base < @version(assessed.snapshot) { return true }
  followed = assessed.follows else return false
  @changes[followed - 1].stage is :returned | :withdrawn(_) | :stale(_)
}

// ## Saving

pub type SavedRow = change(Change) | publication(Id)
pub SavedRow is Bytes

pub Desk is state_machine.InRows {
  Row = SavedRow

  fn each_row(self, save: fn(take SavedRow)) {
    for saved in @changes { save(:change(saved)) }
    for id in @published { save(:publication(id)) }
  }

  fn restore(edit self, row: SavedRow) {
    match row {
      :change(saved) => @restore_change(saved)
      :publication(id) => @restore_publication(id)
    }
  }
}

fn Desk.restore_change(edit self, saved: Change) {
  require saved.stage is not :claimed(reviewer, _) or not @held.has(reviewer),
    "a reviewer has only one change"
  require saved.follows is not some(followed) or followed <= @changes.size,
    "a follower is saved after the change that it follows"
  require max(@pending.size, @unblocked.size) < (1 << 48) - 1  // A SortedMap holds no more.

  claim never panics
  claim @changes == old @changes + [saved] and @published == old @published
  claim identical(@histories, old @histories)

  @changes.push(saved)
  if saved.is_pending() { _ = @pending.put(@changes.size, ()) }
  if saved.stage is :waiting | :claimed(_, _) { _ = @unblocked.put(@changes.size, ()) }
  if saved.is_pending() and saved.base is not none {
    @versioned.get_or_insert(saved.snapshot, []).push(@changes.size)
  }

  if saved.stage is :published { @unlisted.add(@changes.size) }
  if saved.stage is :claimed(reviewer, _) { @held[reviewer] = @changes.size }
}

fn Desk.restore_publication(edit self, id: Id) {
  require @unlisted.has(id), "only published ids are saved, and each once"

  claim identical(@changes, old @changes) and @published == old @published + [id]

  @unlisted.swap_remove(id)
  if @unlisted.is_empty() { @unlisted = Set() }  // This frees its room.
  @published.push(id)
  @histories.get_or_insert(@changes[id - 1].snapshot, []).push(id)
}
