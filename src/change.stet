// One change to a snapshot, and the rules of its review. Other modules can't write its fields.
import bytes { Bytes }
import ./refusal { Refusal }
import ./words { Diff, Name, Reason, Snapshot, Team }

// Changes are numbered from 1, in the order that they were submitted.
pub type Id = Int where it >= 1

// How many changes to a snapshot have been published.
pub type Version = Int where it >= 0

pub type Verdict = approved(Reason?) | rejected(Reason)

// A review with no verdict is one that timed out.
pub data Review { reviewer: Name, verdict: Verdict? }

pub type Stage =
  | waiting
  | claimed(reviewer: Name, deadline: Moment)
  | published
  | returned
  | withdrawn(taken_from: Name?)  // The reviewer who had it then, if anyone did.
  | stale(taken_from: Name?)      // The same goes for this.
  | blocked                       // The change that it follows is pending.

pub type Change {
  pub readonly author: Name,
  pub readonly snapshot: Snapshot,
  pub readonly diff: Diff,
  pub readonly reviews: List<Review> = [],
  pub readonly stage: Stage = :waiting,
  pub readonly base: Version? = none,       // The version that the diff was written against.
  pub readonly follows: Id? = none,         // The change that makes that version.
  pub readonly submitted_by: Name? = none,  // Who first submitted it, unless that's its author.
}
  claim @submitted_by != @author

  // Nobody reviews their own change, though one who timed out may be handed it afterwards. These
  // claims are tested as a change is read, so they can't call its methods.
  claim every review in @reviews {
    review.reviewer != @submitted_by
      and (review.reviewer != @author or (review.verdict is none and @submitted_by is not none))
  }

  // Nobody reviews a change twice.
  // allow(slow-guard): a change has at most one review for each person on the team.
  claim every i in 0..@reviews.size {
    every j in 0..i { @reviews[i].reviewer != @reviews[j].reviewer }
  }

  // A change is never with its author or submitter, or with someone who has judged it or timed out.
  claim if @stage is :claimed(holder, _) {
    holder != @author
      and holder != @submitted_by
      and every review in @reviews { review.reviewer != holder }
  }

  // It's published exactly when it has two approvals, and returned exactly when it's rejected.
  claim (@stage is :published) == (@reviews.count(review => review.is_approval()) >= 2)
  claim (@stage is :returned) == @reviews.any(review => review.verdict is some(:rejected(_)))

  // Nothing conflicts with a change that has no base.
  claim if @stage is :stale(_) or @follows is not none { @base is not none }
  claim if @stage is :blocked { @follows is not none }

  claim every method { can_become(old self, self) }
  claim every method except [take_back] { remembers_holder(old self, self) }
  claim every method except [hand_over] { @author == old @author }

pub Change is Bytes

fn Review.is_approval(self) -> Bool {
  claim result == (@verdict is some(:approved(_)))

  @verdict is some(:approved(_))
}

// What any one step leaves alone.
pub spec fn can_become(before: Change, after: Change) -> Bool {
  // What's published is what the reviewers saw, and no review is forgotten.
  keeps_submission = after.submitter() == before.submitter()
    and after.snapshot == before.snapshot
    and after.diff == before.diff
    and after.base == before.base
    and after.follows == before.follows
  keeps_reviews = before.reviews.size <= after.reviews.size
    and every i in 0..before.reviews.size { after.reviews[i] == before.reviews[i] }

  keeps_submission and keeps_reviews and match before.stage {
    :blocked => after.reviews.size == before.reviews.size and after.stage is not :claimed(_, _)
    :waiting => after.reviews.size == before.reviews.size and after.stage is not :blocked
    // Only its holder can add a review, and nobody can take it from them.
    :claimed(holder, _) => (after.stage == before.stage
        or after.stage is not :claimed(_, _) | :blocked)
      and every i in before.reviews.size..after.reviews.size { after.reviews[i].reviewer == holder }
    :published | :returned => after == before
    :withdrawn(_) => is_withdrawal(before, after)
    :stale(_) => is_going_stale(before, after)
  }
}

// Whoever had the change still has it, or is on its record and so can never have it again, or has
// lost it because it was withdrawn or went stale.
pub spec fn remembers_holder(before: Change, after: Change) -> Bool {
  if before.stage is :claimed(holder, _) {
    after.stage == before.stage
      or after.stage == :withdrawn(holder)
      or after.stage == :stale(holder)
      or any review in after.reviews { review.reviewer == holder }
  } else {
    before.stage is not :withdrawn(_) | :stale(_) or after.stage == before.stage
  }
}

// A claim whose deadline has come is recorded as a timeout, and nothing else is touched.
pub spec fn is_expiry_at(now: Moment, before: Change, after: Change) -> Bool {
  if before.stage is :claimed(reviewer, deadline) and now >= deadline {
    after.stage is :waiting
      and after.reviews == before.reviews + [Review { reviewer, verdict: none }]
  } else {
    after == before
  }
}

// The change is withdrawn with its reviews, and names nobody who didn't have it.
pub spec fn is_withdrawal(before: Change, after: Change) -> Bool {
  after.reviews == before.reviews and match after.stage {
    :withdrawn(some(reviewer)) => before.was_given_to(reviewer)
    :withdrawn(none) => true
    else => false
  }
}

// The change is stale with its reviews, and names nobody who didn't have it.
pub spec fn is_going_stale(before: Change, after: Change) -> Bool {
  after.reviews == before.reviews and match after.stage {
    :stale(some(reviewer)) => before.was_given_to(reviewer)
    :stale(none) => true
    else => false
  }
}

pub spec fn is_unblocking(before: Change, after: Change) -> Bool {
  before.stage is :blocked and after.stage is :waiting and after.reviews == before.reviews
}

pub spec fn is_taking_back(before: Change, after: Change) -> Bool {
  after.reviews == before.reviews and match before.stage {
    :withdrawn(_) => after.stage is :withdrawn(none)
    :stale(_) => after.stage is :stale(none)
    else => after.stage is :waiting
  }
}

// Only the author is different.
pub spec fn is_handover(colleague: Name, before: Change, after: Change) -> Bool {
  after.author == colleague
    and after.stage == before.stage
    and after.reviews == before.reviews
    and can_become(before, after)
}

pub fn Change.new(author: Name, snapshot: Snapshot, diff: Diff, base: Version? = none) -> Change {
  claim result.author == author and result.snapshot == snapshot and result.diff == diff
  claim result.stage is :waiting and result.reviews.is_empty() and result.base == base
  claim result.follows is none and result.submitter() == author

  Change { author, snapshot, diff, base }
}

// Returns a change on top of this one, whose id is `id`.
pub fn Change.follower(self, id: Id, diff: Diff) -> Change {
  claim succeeds == (@base is not none)
  claim if succeeds { is_new_follower(result, self, id, diff) }

  base = @base else fail Refusal.unversioned
  stage: Stage = if @is_pending() { :blocked } else { :waiting }
  Change {
    author: @author,
    snapshot: @snapshot,
    diff,
    stage,
    base: base + 1,
    follows: id,
    submitted_by: none,
  }
}

pub spec fn is_new_follower(follower: Change, followed: Change, id: Id, diff: Diff) -> Bool {
  follower.author == followed.author
    and follower.submitter() == followed.author
    and follower.diff == diff
    and follower.reviews.is_empty()
    and follower.follows == id
    and follower.is_on_top_of(followed)
    and follower.stage == if followed.is_pending() { :blocked } else { :waiting }
}

pub spec fn Change.is_on_top_of(self, followed: Change) -> Bool {
  @snapshot == followed.snapshot
    and @base is some(base)
    and followed.base is some(earlier)
    and base == earlier + 1
}

pub fn Change.submitter(self) -> read Name {
  if @submitted_by is some(first) { first } else { @author }
}

pub fn Change.approvals(self) -> Int { @reviews.count(review => review.is_approval()) }

// The people who have approved the change, in the order that they did.
pub fn Change.approvers(self) -> List<Name> {
  @reviews.filter(review => review.is_approval()).map(review => review.reviewer)
}

pub fn Change.is_pending(self) -> Bool {
  claim result == (@stage is not :published | :returned | :withdrawn(_) | :stale(_))

  @stage is :blocked | :waiting | :claimed(_, _)
}

pub spec fn Change.is_with(self, reviewer: Name) -> Bool {
  @stage is :claimed(holder, _) and holder == reviewer
}

// The change is with this reviewer, or was when it was withdrawn or went stale.
pub spec fn Change.was_given_to(self, reviewer: Name) -> Bool {
  @is_with(reviewer) or @stage == :withdrawn(reviewer) or @stage == :stale(reviewer)
}

// A claim is overdue from the very moment of its deadline.
pub fn Change.is_overdue(self, now: Moment) -> Bool {
  @stage is :claimed(_, deadline) and now >= deadline
}

// Whether the change is with this reviewer, and they still have time.
pub fn Change.is_held_by(self, reviewer: Name, now: Moment) -> Bool {
  @stage is :claimed(holder, _) and holder == reviewer and not @is_overdue(now)
}

// Whether the change could be given to this reviewer now.
pub fn Change.needs(self, reviewer: Name) -> Bool {
  @stage is :waiting
    and reviewer != @author
    and reviewer != @submitter()
    and not @reviews.any(review => review.reviewer == reviewer)
}

// Whether the change is waiting for more approvals than this team has left to give.
pub fn Change.is_stuck(self, team: Team) -> Bool {
  claim result == (@stage is :waiting and not @can_be_published_by(team))

  if @stage is not :waiting { return false }
  first = team.first_where(person => @needs(person)) else return true

  // Anyone who has approved it is the second person.
  prove every review in @reviews {
    if review.is_approval() {
      review.reviewer != first and @may_count_on(review.reviewer, team)
    }
  }

  @approvals() == 0 and not team.any(person => person != first and @needs(person))
}

// Two different people have each approved the change, or are on the team and still may.
pub spec fn Change.can_be_published_by(self, team: Team) -> Bool {
  any first: Name {
    any second: Name {
      first != second and @may_count_on(first, team) and @may_count_on(second, team)
    }
  }
}

spec fn Change.may_count_on(self, person: Name, team: Team) -> Bool {
  has_approved = any review in @reviews {
    review.reviewer == person and review.verdict is some(:approved(_))
  }

  is_new = person != @author
    and person != @submitter()
    and every review in @reviews { review.reviewer != person }
  has_approved or (team.has(person) and is_new)
}

pub fn Change.give_to(edit self, reviewer: Name, deadline: Moment) {
  claim succeeds
    == (old @stage is :waiting
      and reviewer != @author
      and reviewer != @submitter()
      and every review in old @reviews { review.reviewer != reviewer })
  claim if succeeds { @stage == :claimed(reviewer, deadline) } else { self == old self }

  if not @needs(reviewer) { fail Refusal.unclaimed }
  @stage = :claimed(reviewer, deadline)
}

// Undoes `give_to` for a reviewer who was never sent the change, so it doesn't count as a review.
pub fn Change.take_back(edit self, reviewer: Name) {
  claim succeeds == (old self).was_given_to(reviewer)
  claim if succeeds { is_taking_back(old self, self) } else { self == old self }

  @stage = match @stage {
    :claimed(holder, _) if holder == reviewer => :waiting
    :withdrawn(some(holder)) if holder == reviewer => :withdrawn(none)
    :stale(some(holder)) if holder == reviewer => :stale(none)
    else => fail Refusal.unclaimed
  }
}

// Fails unless the change is with this reviewer, and they still have time.
pub fn Change.check_held_by(self, reviewer: Name, now: Moment) {
  if @is_held_by(reviewer, now) { return }
  if @stage is :claimed(holder, _) and holder == reviewer { fail Refusal.expired }
  if @stage == :withdrawn(reviewer) { fail Refusal.withdrawn }
  if @stage == :stale(reviewer) { fail Refusal.stale }
  review = @reviews.first_where(review => review.reviewer == reviewer) else fail Refusal.unclaimed
  fail if review.verdict is none { Refusal.expired } else { Refusal.judged }
}

pub fn Change.judge(edit self, reviewer: Name, verdict: Verdict, now: Moment) {
  claim succeeds
    == (old @stage is :claimed(holder, deadline) and holder == reviewer and now < deadline)
  claim if succeeds { @reviews == old @reviews + [Review { reviewer, verdict }] }
  claim if fails { self == old self }

  @check_held_by(reviewer, now)
  stage: Stage = match verdict {
    :rejected(_) => :returned
    :approved(_) => if @approvals() == 1 { :published } else { :waiting }
  }

  @reviews.push(Review { reviewer, verdict })
  @stage = stage
}

// Ends the claim if its deadline has come.
pub fn Change.expire(edit self, now: Moment) {
  claim is_expiry_at(now, old self, self)

  if @stage is :claimed(reviewer, _) and @is_overdue(now) {
    @reviews.push(Review { reviewer, verdict: none })
    @stage = :waiting
  }
}

// Ends a pending change for good. A reviewer who has it loses it, which doesn't count as a review.
pub fn Change.withdraw(edit self, person: Name) {
  claim succeeds == (person == @author and old @stage is not :published | :returned | :stale(_))
  claim if succeeds { is_withdrawal(old self, self) } else { self == old self }

  if person != @author { fail Refusal.missing }
  match @stage {
    :blocked | :waiting => @stage = :withdrawn(none)
    :claimed(holder, _) => @stage = :withdrawn(holder)
    :withdrawn(_) => {}
    :published | :returned | :stale(_) => fail Refusal.final
  }
}

// An overdue claim counts until its timeout is recorded, and a timeout isn't a verdict.
pub fn Change.is_claimed_or_judged_by(self, person: Name) -> Bool {
  (@stage is :claimed(holder, _) and holder == person)
    or @reviews.any(review => review.reviewer == person and review.verdict is not none)
}

pub fn Change.hand_over(edit self, colleague: Name) {
  require @is_pending()

  claim succeeds == not (old self).is_claimed_or_judged_by(colleague)
  claim if succeeds { is_handover(colleague, old self, self) } else { self == old self }

  // They'd keep their claim or their approval, and so be a reviewer of their own change.
  if @is_claimed_or_judged_by(colleague) { fail Refusal.reviewer }
  submitter = copy @submitter()
  @submitted_by = if submitter == colleague { none } else { submitter }
  @author = colleague
}

pub fn Change.unblock(edit self) {
  require @stage is :blocked

  claim is_unblocking(old self, self)

  @stage = :waiting
}

// Ends a change that can no longer be published. A reviewer loses it as they do to a withdrawal.
pub fn Change.go_stale(edit self) {
  require @is_pending() and @base is not none

  claim is_going_stale(old self, self)

  @stage = if @stage is :claimed(holder, _) { :stale(holder) } else { :stale(none) }
}

// A published change has the approvals of two people, neither of whom submitted it or is its
// author.
pub proof fn two_others_approved(change: Change) {
  claim if change.stage is :published {
    any first in change.reviews {
      any second in change.reviews {
        first.verdict is some(:approved(_))
          and second.verdict is some(:approved(_))
          and first.reviewer != second.reviewer
          and first.reviewer != change.author
          and second.reviewer != change.author
          and first.reviewer != change.submitter()
          and second.reviewer != change.submitter()
      }
    }
  }
}
