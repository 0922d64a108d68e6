// Runs commands on the Desk one at a time, and logs each before its caller gets the reply.
import bytes { Bytes }
import error
import server/state_machine
import ./change {
  Change, Id, Review, Verdict, Version, is_expiry_at, is_handover, is_taking_back, is_withdrawal,
}
import ./desk {
  Cursor, Desk, Offer, adds_follower, differs_only_at, is_within_quota, keeps_history,
  limits_submitters, remembers_holders, respects_bases, spreads_only_from,
}
import ./replies
import ./refusal { Refusal }
import ./words { Diff, Name, Snapshot, Team }

pub type Command =
  | submit(author: Name, snapshot: Snapshot, diff: Diff)
  | give(reviewer: Name, id: Id, now: Moment, deadline: Moment)
  | take_back(reviewer: Name, id: Id)
  | judge(reviewer: Name, id: Id, verdict: Verdict, now: Moment)
  | expire_claims(now: Moment)
  | withdraw(person: Name, id: Id)
  | propose(author: Name, snapshot: Snapshot, base: Version, diff: Diff)
  | follow(author: Name, id: Id, diff: Diff)
  | hand_over(person: Name, id: Id, colleague: Name)

pub Command is Bytes

// What a client can ask to see.
pub type Question =
  | list(after: Cursor)
  | show(id: Id)
  | published(after: Cursor)
  | version(snapshot: Snapshot)
  | history(snapshot: Snapshot, after: Cursor)

pub type Query =
  | ask(person: Name, question: Question, now: Moment)
  | first_offer(reviewers: List<Name>, now: Moment)

// The engine's look-ups can't fail, so a refusal comes back as a finding.
pub type Finding = reply(Text) | refused(Refusal) | offer(Offer?)

pub shared port Engine = state_machine.Machine<Desk, Command, Query, Text, Refusal, Finding>

// Loads the desk from `folder`, and keeps it there for as long as `serve` runs.
pub fn run(folder: Path, team: Team, serve: concurrent fn() fails error.Error) {
  state_machine.run(
    Engine,
    folder,
    Desk.new,
    state_machine.Config<Command> { may_grow: is_submission },
    execute: apply,
    look_up: (state, query) => find(state, team, query),
    serve: serve,
    precheck: precheck,
  )
}

// When memory is short, only submissions are refused, so that pending changes can still be judged.
fn is_submission(command: Command) -> Bool {
  command is :submit(_, _, _) | :propose(_, _, _, _) | :follow(_, _, _)
}

// Returns the reply for the client, once the command is on disk.
pub fn execute(command: Command) -> Text {
  claim before state_machine.execute<Desk, Command, Query, Text>(_, sent) { sent == command }

  state_machine.execute(Engine, command)
}

pub fn ask(person: Name, question: Question, now: Moment) -> Text {
  claim before state_machine.look_up<Desk, Command, Query, Text, Refusal, Finding>(_, query) {
    query == :ask(person, question, now)
  }

  match state_machine.look_up(Engine, :ask(person, question, now)) {
    :reply(reply) => reply
    :refused(refusal) => fail refusal
    :offer(_) => panic("a question is answered or refused")
  }
}

pub fn first_offer(reviewers: List<Name>, now: Moment) -> Offer? {
  :offer(offer) = state_machine.look_up(Engine, :first_offer(reviewers, now))
    else panic("this query finds an offer")
  offer
}

// Keeps a round with nothing due out of the log, since a command that's refused here isn't saved.
fn precheck(state: Desk, command: Command) fails Refusal {
  claim fails == (command is :expire_claims(now) and not state.has_overdue_claim(now))

  if command is :expire_claims(now) and not state.has_overdue_claim(now) {
    fail Refusal.nothing_due
  }
}

// Every edit of a running desk is made here, so these claims cover any command that's added.
fn apply(edit state: Desk, command: Command) -> Text fails Refusal {
  claim keeps_history(old state, state) and state.is_whole() == (old state).is_whole()
  claim command is :take_back(_, _) or remembers_holders(old state, state)
  claim succeeds == is_allowed(command, old state)
  claim if succeeds { carries_out(command, (old state).changes, state.changes) }

  claim if (old state).is_in_order() { state.is_in_order() and respects_bases(old state, state) }

  claim if is_within_quota((old state).changes) { is_within_quota(state.changes) }
  claim limits_submitters((old state).changes, state.changes)

  // No change can be added when memory is short.
  claim is_submission(command) or state.changes.size == (old state).changes.size

  // The engine doesn't roll a refused command back.
  claim if fails { identical(state, old state) }

  // A reviewer is only sent a change that's with them.
  claim if succeeds and command is :give(reviewer, id, _, _) {
    state.changes[id - 1].is_with(reviewer) and result == replies.work(id, state.changes[id - 1])
  }

  // A verdict on a change that was never theirs tells a person only that its number is in use.
  claim if command is :judge(reviewer, id, _, _)
      and (old state).changes.get(id - 1) is some(other)
      and not other.was_given_to(reviewer)
      and not other.reviews.any(review => review.reviewer == reviewer) {
    fails Refusal.unclaimed
  }

  // Trying to withdraw or follow someone else's change tells a person nothing.
  claim if command is :withdraw(person, id) | :follow(person, id, _)
      and (old state).changes.get(id - 1)?.author != person {
    fails Refusal.missing
  }

  // Nor does trying to hand it over.
  claim if command is :hand_over(person, id, colleague)
      and colleague != person
      and (old state).changes.get(id - 1)?.author != person {
    fails Refusal.missing
  }

  // A change only ever gets a new author at the request of the one that it has.
  claim every i, was in (old state).changes {
    state.changes[i].author == was.author
      or command == :hand_over(was.author, i + 1, state.changes[i].author)
  }

  // A change is only ever withdrawn at its author's request.
  claim every i in 0..state.changes.size {
    if state.changes[i].stage is :withdrawn(_) {
      (old state).changes.get(i)?.stage is some(:withdrawn(_))
        or command == :withdraw(state.changes[i].author, i + 1)
    }
  }

  match command {
    :submit(author, snapshot, diff) => "OK {state.submit(author, snapshot, diff)}"
    :propose(author, snapshot, base, diff) => "OK {state.propose(author, snapshot, base, diff)}"
    :follow(author, id, diff) => "OK {state.follow(author, id, diff)}"
    :give(reviewer, id, now, deadline) => {
      state.give(reviewer, id, now, deadline)
      replies.work(id, state.at(id))
    }
    :take_back(reviewer, id) => {
      state.take_back(reviewer, id)
      "OK"
    }
    :judge(reviewer, id, verdict, now) => {
      state.judge(reviewer, id, verdict, now)
      "OK {replies.stage_word(state.at(id).stage)}"
    }
    :expire_claims(now) => {
      state.expire_claims(now)
      "OK"
    }
    :withdraw(person, id) => {
      state.withdraw(person, id)
      "OK withdrawn"
    }
    :hand_over(person, id, colleague) => {
      state.hand_over(person, id, colleague)
      "OK {colleague}"
    }
  }
}

spec fn is_allowed(command: Command, state: Desk) -> Bool {
  match command {
    :submit(author, _, _) => state.can_submit(author)
    :propose(author, snapshot, base, _) => state.can_propose(author, snapshot, base)
    :follow(author, id, _) => state.can_follow(author, id)
    :give(reviewer, id, now, _) => state.can_give(reviewer, id, now)
    :take_back(reviewer, id) =>
      id <= state.changes.size and state.changes[id - 1].was_given_to(reviewer)
    :judge(reviewer, id, _, now) => state.can_judge(reviewer, id, now)
    :expire_claims(_) => true
    :withdraw(person, id) => state.can_withdraw(person, id)
    :hand_over(person, id, colleague) => state.can_hand_over(person, id, colleague)
  }
}

spec fn carries_out(command: Command, before: [Change], after: [Change]) -> Bool {
  match command {
    :submit(author, snapshot, diff) => after == before + [Change(author, snapshot, diff)]
    :propose(author, snapshot, base, diff) =>
      after == before + [Change(author, snapshot, diff, base)]
    :follow(_, id, diff) => adds_follower(id, diff, before, after)
    :give(reviewer, id, _, _) =>
      differs_only_at(id, before, after) and after[id - 1].is_with(reviewer)
    :take_back(reviewer, id) => differs_only_at(id, before, after)
      and before[id - 1].was_given_to(reviewer)
      and is_taking_back(before[id - 1], after[id - 1])
    :judge(reviewer, id, verdict, _) => spreads_only_from(id, before, after)
      and after[id - 1].reviews == before[id - 1].reviews + [Review { reviewer, verdict }]
    :expire_claims(now) => after.size == before.size
      and every i in 0..before.size { is_expiry_at(now, before[i], after[i]) }
    :withdraw(_, id) =>
      spreads_only_from(id, before, after) and is_withdrawal(before[id - 1], after[id - 1])
    :hand_over(_, id, colleague) =>
      differs_only_at(id, before, after) and is_handover(colleague, before[id - 1], after[id - 1])
  }
}

pub fn find(state: Desk, team: Team, query: Query) -> Finding {
  match query {
    :ask(person, :list(after), _) => :reply(replies.list(state, team, person, after))
    :ask(person, :show(id), now) => {
      :reply(replies.show(state, team, person, id, now) catch refusal { return :refused(refusal) })
    }
    :ask(_, :published(after), _) => :reply(replies.published(state, after))
    :ask(_, :version(snapshot), _) => :reply("OK {state.version(snapshot)}")
    :ask(_, :history(snapshot, after), _) => :reply(replies.history(state, snapshot, after))
    :first_offer(reviewers, now) => :offer(state.first_offer(reviewers, now))
  }
}
