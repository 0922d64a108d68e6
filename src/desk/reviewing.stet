// Finds work for reviewers, and records their claims, verdicts and timeouts.
part of desk

// A change that a reviewer could be given. It isn't new if they already have it.
pub data Offer { reviewer: Name, id: Id, is_new: Bool }

pub spec fn Desk.is_free(self, reviewer: Name) -> Bool {
  every each in @changes { not each.is_with(reviewer) }
}

// A reviewer may be given the change that they have, or if they have none, one that needs them.
pub spec fn Desk.can_give(self, reviewer: Name, id: Id, now: Moment) -> Bool {
  id <= @changes.size and match @changes[id - 1].stage {
    :claimed(holder, deadline) => holder == reviewer and now < deadline
    :waiting => @is_free(reviewer)
      and reviewer != @changes[id - 1].author
      and reviewer != @changes[id - 1].submitter()
      and every review in @changes[id - 1].reviews { review.reviewer != reviewer }
    :blocked | :published | :returned | :withdrawn(_) | :stale(_) => false
  }
}

pub spec fn Desk.can_judge(self, reviewer: Name, id: Id, now: Moment) -> Bool {
  id <= @changes.size
    and @changes[id - 1].stage is :claimed(holder, deadline)
    and holder == reviewer
    and now < deadline
}

pub spec fn Desk.has_work_for(self, reviewer: Name, now: Moment) -> Bool {
  any i in 0..@changes.size { @can_give(reviewer, i + 1, now) }
}

pub spec fn Desk.is_oldest_for(self, reviewer: Name, id: Id, now: Moment) -> Bool {
  @can_give(reviewer, id, now) and every i in 0..id - 1 { not @can_give(reviewer, i + 1, now) }
}

// Returns an offer for the first of `reviewers` who has work to do.
pub fn Desk.first_offer(self, reviewers: [Name], now: Moment) -> Offer? {
  claim (result is not none) == any reviewer in reviewers { @has_work_for(reviewer, now) }
  claim if result is some(offer) {
    @is_oldest_for(offer.reviewer, offer.id, now) and offer.is_new == @is_free(offer.reviewer)
  }

  // Nobody is passed over who has work to do.
  claim if result is some(offer) {
    any place in 0..reviewers.size {
      reviewers[place] == offer.reviewer
        and every ahead in reviewers[..place] { not @has_work_for(ahead, now) }
    }
  }

  for reviewer in reviewers {
    if @work_for(reviewer, now) is some(id) {
      return Offer { reviewer, id, is_new: not @pending.held.has(reviewer) }
    }
  }

  none
}

// A reviewer has one change at a time, so that asking again after a lost reply loses nothing.
fn Desk.work_for(self, reviewer: Name, now: Moment) -> Id? {
  claim if result is some(id) { @is_oldest_for(reviewer, id, now) }
  claim (result is not none) == @has_work_for(reviewer, now)

  if @pending.held.get(reviewer) is some(id) {
    return if @changes[id - 1].is_overdue(now) { none } else { id }
  }

  // The index is in the order of ids, so the first change that needs them is the oldest.
  proof @pending.unblocked.is_ascending_when_valid()
  spec var done = 0
  for entry in @pending.unblocked.iter() {
    invariant 0 <= done <= @pending.unblocked.entries().size
      and identical(_rest.entries(), @pending.unblocked.entries()[done..])

    // None of the older changes needs them.
    invariant every k in 0..done {
      not @can_give(reviewer, @pending.unblocked.entries()[k].key, now)
    }

    spec done += 1
    if @changes[entry.key - 1].needs(reviewer) { return entry.key }
  }

  none
}

// Gives a change to a reviewer until `deadline`. If they already have it, their deadline stays.
pub fn Desk.give(edit self, reviewer: Name, id: Id, now: Moment, deadline: Moment) {
  claim succeeds == (old self).can_give(reviewer, id, now)
  claim if succeeds and (old self).is_free(reviewer) {
    differs_only_at(id, old @changes, @changes)
      and @changes[id - 1].stage == :claimed(reviewer, deadline)
  } else {
    identical(self, old self)
  }

  @check_exists(id)
  if @pending.held.has(reviewer) { return @changes[id - 1].check_held_by(reviewer, now) }
  @changes[id - 1].give_to(reviewer, deadline)
  @pending.held[reviewer] = id
}

pub fn Desk.take_back(edit self, reviewer: Name, id: Id) {
  claim succeeds == (id <= old @changes.size and (old @changes)[id - 1].was_given_to(reviewer))
  claim if succeeds {
    differs_only_at(id, old @changes, @changes)
      and is_taking_back((old @changes)[id - 1], @changes[id - 1])
  }

  claim if fails { identical(self, old self) }

  @check_exists(id)
  @changes[id - 1].take_back(reviewer)
  if @pending.held.get(reviewer) == id { @pending.held.swap_remove(reviewer) }
}

pub fn Desk.judge(edit self, reviewer: Name, id: Id, verdict: Verdict, now: Moment) {
  claim succeeds == (old self).can_judge(reviewer, id, now)
  claim if succeeds {
    @changes[id - 1].reviews == (old @changes)[id - 1].reviews + [Review { reviewer, verdict }]
  }

  claim if succeeds and @changes[id - 1].stage is :published { @published == old @published + [id] }
  claim if succeeds { spreads_only_from(id, old @changes, @changes) }
  claim if fails { identical(self, old self) }

  @check_exists(id)
  stage = copy @changes[id - 1].stage
  @changes[id - 1].judge(reviewer, verdict, now)
  if @changes[id - 1].is_pending() {
    @pending.held.swap_remove(reviewer)
    return
  }

  @pending.remove(id, stage)
  if @changes[id - 1].stage is :published {
    @published.push(id)
    @histories.get_or_insert(@changes[id - 1].snapshot, []).push(id)
  }

  spec judged = @changes
  @reassess(@changes[id - 1].snapshot)
  proof verdict_keeps_order(id, old @changes, judged, @changes, old @histories, @histories)
}

pub fn Desk.has_overdue_claim(self, now: Moment) -> Bool {
  claim result == any each in @changes { each.stage is :claimed(_, deadline) and now >= deadline }

  @pending.held.any((_, id) => @changes[id - 1].is_overdue(now))
}

pub fn Desk.expire_claims(edit self, now: Moment) {
  claim @changes.size == old @changes.size
    and every i in 0..@changes.size { is_expiry_at(now, (old @changes)[i], @changes[i]) }

  holders = copy @pending.held
  for reviewer, id in holders {
    // The proof is slow without this: a change is untouched until its holder is reached.
    invariant @changes.size == old @changes.size and every i in 0..@changes.size {
      if (old @changes)[i].stage is :claimed(holder, _) and not _rest.has(holder) {
        is_expiry_at(now, (old @changes)[i], @changes[i])
      } else {
        identical(@changes[i], (old @changes)[i])
      }
    }

    if @changes[id - 1].is_overdue(now) {
      @changes[id - 1].expire(now)
      @pending.held.swap_remove(reviewer)
    }
  }
}
