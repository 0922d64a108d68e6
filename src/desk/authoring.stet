// What authors do: they submit changes, withdraw them and hand them over.
part of desk

// ## Submitting

pub fn Desk.submit(edit self, author: Name, snapshot: Snapshot, diff: Diff) -> Id {
  claim succeeds == (old self).can_submit(author)
  claim if succeeds {
    @changes == old @changes + [Change(author, snapshot, diff)] and result == @changes.size
  }

  claim if fails { identical(self, old self) }

  @add(Change(author, snapshot, diff))
}

pub spec fn Desk.can_propose(self, author: Name, snapshot: Snapshot, base: Version) -> Bool {
  base == @version(snapshot) and @can_submit(author)
}

pub fn Desk.propose(edit self, author: Name, snapshot: Snapshot, base: Version, diff: Diff) -> Id {
  claim succeeds == (old self).can_propose(author, snapshot, base)
  claim if succeeds {
    @changes == old @changes + [Change(author, snapshot, diff, base)] and result == @changes.size
  }

  claim if fails { identical(self, old self) }

  if base != @version(snapshot) { fail Refusal.stale }
  @add(Change(author, snapshot, diff, base))
}

pub spec fn Desk.can_follow(self, author: Name, id: Id) -> Bool {
  @changes.get(id - 1) is some(followed)
    and followed.author == author
    and followed.base is not none
    and (followed.is_pending() or @history(followed.snapshot).last() == id)
    and @can_submit(author)
}

pub spec fn adds_follower(id: Id, diff: Diff, before: [Change], after: [Change]) -> Bool {
  id <= before.size
    and after.size == before.size + 1
    and after[..before.size] == before
    and is_new_follower(after[before.size], before[id - 1], id, diff)
}

pub fn Desk.follow(edit self, author: Name, id: Id, diff: Diff) -> Id {
  claim succeeds == (old self).can_follow(author, id)
  claim if succeeds {
    adds_follower(id, diff, old @changes, @changes) and result == @changes.size
  }

  claim if fails { identical(self, old self) }

  followed = @at(id)
  if followed.author != author { fail Refusal.missing }
  follower = followed.follower(id, diff)
  if not followed.is_pending() and @history(followed.snapshot).last() != id { fail Refusal.stale }
  @add(follower)
}

fn Desk.add(edit self, take added: Change) -> Id {
  require added.stage is :blocked | :waiting and added.submitted_by is none
  require if added.follows is some(followed) { followed <= @changes.size }

  usage = @quota_usage(added.author)
  if max(usage.owned, usage.submitted) >= max_pending_per_person { fail Refusal.quota }
  id = @changes.size + 1
  @pending.add(id, added)
  @changes.push(added)
  id
}

// ## Withdrawing

pub spec fn Desk.can_withdraw(self, person: Name, id: Id) -> Bool {
  id <= @changes.size
    and @changes[id - 1].author == person
    and @changes[id - 1].stage is not :published | :returned | :stale(_)
}

pub fn Desk.withdraw(edit self, person: Name, id: Id) {
  claim succeeds == (old self).can_withdraw(person, id)
  claim if succeeds {
    spreads_only_from(id, old @changes, @changes)
      and is_withdrawal((old @changes)[id - 1], @changes[id - 1])
      and reassesses_others(id, old self, self)
  }

  claim @published == old @published and identical(@histories, old @histories)
  claim if fails { identical(self, old self) }

  @check_exists(id)
  stage = copy @changes[id - 1].stage
  @changes[id - 1].withdraw(person)
  @pending.remove(id, stage)
  @reassess(@changes[id - 1].snapshot)
}

// ## Handing over

pub spec fn Desk.can_hand_over(self, person: Name, id: Id, colleague: Name) -> Bool {
  colleague != person
    and @changes.get(id - 1) is some(handed)
    and handed.author == person
    and handed.is_pending()
    and @can_own_more(colleague)
    and not handed.is_with(colleague)
    and every review in handed.reviews { review.reviewer != colleague or review.verdict is none }
}

pub fn Desk.hand_over(edit self, person: Name, id: Id, colleague: Name) {
  claim succeeds == (old self).can_hand_over(person, id, colleague)
  claim if succeeds {
    differs_only_at(id, old @changes, @changes)
      and is_handover(colleague, (old @changes)[id - 1], @changes[id - 1])
  }

  claim if fails { identical(self, old self) }

  if colleague == person { fail Refusal.bad }
  handed = @at(id)
  if handed.author != person { fail Refusal.missing }
  if not handed.is_pending() { fail Refusal.final }
  if @quota_usage(colleague).owned >= max_pending_per_person { fail Refusal.quota }
  @changes[id - 1].hand_over(colleague)
}
