// The line of reviewers who are waiting for a change.
//
// Reviewers want different changes, so the one at the front can't simply go first. Each wait has a
// key of its own in `Waiters`, and the *usher* gives the *turn* to the earliest one that has work
// to do. There's one turn at a time, and a wait that doesn't have it can't touch any change.
import error
import tasks
import server/listener
import server/state_machine
import server/waiters
import ./desk { Offer }
import ./engine { Engine }
import ./refusal { Refusal }
import ./words { Name }

const line_changed = tasks.Notify.new()

// One wait. A reviewer may have several, on different connections.
pub type Ticket = distinct Int

pub data Place { ticket: Ticket, reviewer: Name }
data Turn { ticket: Ticket, offer: Offer }

pub shared port Line = State { join, leave, places, give_turn, end_turn, whose_turn, offer, answer }

pub type State {
  tickets_issued: Int = 0,
  arrivals: List<Place> = [],
  turn: Turn? = none,
  waiting: waiters.Waiters = waiters.Waiters.new(),
}

pub fn new() -> State { State {} }

fn key_of(ticket: Ticket) -> Text { "{Int(ticket)}" }

// However a wait ends, even in a panic, this gives up its place and its turn.
unique type Visit { ticket: Ticket } cleanup Line.leave(ticket)

fn State.join(edit self, reviewer: Name) -> Visit {
  @tickets_issued += 1
  ticket = Ticket(@tickets_issued)
  @arrivals.push(Place { ticket, reviewer })
  line_changed.wake_all()
  Visit { ticket }
}

fn State.leave(edit self, ticket: Ticket) {
  @arrivals.retain(place => place.ticket != ticket)
  @end_turn(ticket)
}

fn State.places(self) -> List<Place> { @arrivals }

// Returns false if that wait has ended.
fn State.give_turn(edit self, ticket: Ticket, offer: Offer) -> Bool {
  if not @arrivals.any(place => place.ticket == ticket) { return false }
  @turn = Turn { ticket, offer }
  @waiting.wake(key_of(ticket), 1)
  true
}

fn State.end_turn(edit self, ticket: Ticket) {
  if @turn?.ticket == ticket {
    @turn = none
    line_changed.wake_all()
  }
}

fn State.whose_turn(self) -> Ticket? { @turn?.ticket }

fn State.offer(self, ticket: Ticket) -> Offer? {
  if @turn is some(turn) and turn.ticket == ticket { turn.offer } else { none }
}

fn State.answer(edit self, ticket: Ticket, query: waiters.Query) -> waiters.Reply {
  has_turn = @offer(ticket) is not none
  @waiting.answer(query, _ => if has_turn { 1 } else { 0 })
}

// ## The usher

// Records timeouts and gives out turns, until it's canceled. It does one thing at a time, so a
// claim can't time out during the turn that makes it.
pub fn usher() {
  // A reviewer with an overdue claim has no work to do, and would be passed over.
  claim before engine.first_offer(_, now) { expire_claims(now) returned _ }

  while not tasks.is_canceled() {
    // The watches begin first, so that a change during the look-up isn't missed.
    state_machine.on_change().watch(desk_watch => line_changed.watch(line_watch => {
      now = Clock.now()
      has_work = {
        expire_claims(now)
        offer_turn(now)
      } catch _ {
        _ = tasks.sleep(1s)  // The disk is failing, which the engine logs.
        return
      }

      // Nothing wakes this for a deadline, so it looks again each second.
      if not has_work {
        _ = tasks.race(() => desk_watch.wait(1s), () => line_watch.wait())
      }
    }))
  }
}

// Releases the changes of reviewers who have gone quiet. A late verdict is refused whether or not
// this has run.
fn expire_claims(now: Moment) {
  claim before engine.execute(command) { command == :expire_claims(now) }

  _ = engine.execute(:expire_claims(now)) catch Refusal(_) { return }  // Nothing is due.
}

// Gives one turn, and waits for it to end. Returns false if nobody in the line has work to do.
fn offer_turn(now: Moment) -> Bool {
  places = Line.places()
  if places.is_empty() { return false }
  reviewers = Set.of(places.map(place => place.reviewer)).keys()
  offer = engine.first_offer(reviewers, now) else return false
  place = places.first_where(place => place.reviewer == offer.reviewer)
    else panic("the offer is for one of those reviewers")
  if Line.give_turn(place.ticket, offer) {
    _ = line_changed.wait_until(test: () => Line.whose_turn() is none)
  }

  true
}

// ## Waiting

type Attempt = claimed(reply: Text) | failed(error.Error)

// Waits in line, and claims a change for `claim_time`. Returns the reply that carries it, or none
// if `timeout` passes or the server stops first.
pub fn wait_for_change(
  edit connection: listener.Connection,
  reviewer: Name,
  timeout: Duration,
  claim_time: Duration,
) -> Text? {
  // A wait that gets a change doesn't take it back, and one that gets none has claimed nothing or
  // tries to take it back.
  claim if succeeds { undo_turn never called }
  claim if succeeds and result is none { engine.execute never returned _ }
  claim succeeds or engine.execute never returned _ or undo_turn called
  claim never uses Engine except [use_turn, undo_turn]

  visit = Line.join(reviewer)
  attempt = try waiters.wait_in_queue(
    edit connection,
    [key_of(visit.ticket)],
    timeout,
    waiters.WaitOptions {},
    query => Line.answer(visit.ticket, query),
    _ => use_turn(visit.ticket, claim_time),
  )

  // The turn lasts until this returns, so nobody can be sent a change that's about to be taken
  // back.
  match attempt {
    :claimed(reply) => {
      if not has_hung_up(edit connection) { return reply }

      // Nobody is waiting for this reply, and no other claim could be saved meanwhile.
      while not undo_turn(visit.ticket) {
        if tasks.sleep(1s) is not :woke { break }
      }

      fail listener.EndReason.closed
    }
    :failed(failure) => {
      if not failure.had_no_effect() { _ = undo_turn(visit.ticket) }
      fail failure
    }
  }
}

// Returns none if the offer no longer stands, and the reviewer then keeps their place.
fn use_turn(ticket: Ticket, claim_time: Duration) -> Attempt? {
  claim before engine.execute(command) {
    last Line.offer(ticket) returned some(offer)
      and command is :give(reviewer, id, _, _)
      and reviewer == offer.reviewer
      and id == offer.id
  }

  offer = try Line.offer(ticket)
  now = Clock.now()
  reply = engine.execute(:give(offer.reviewer, offer.id, now, now + claim_time)) catch e {
    if e is error.Error(failure) { return :failed(failure) }
    Line.end_turn(ticket)
    return none
  }

  :claimed(reply)
}

// Saving a claim takes time, and the reviewer may have left meanwhile.
fn has_hung_up(edit connection: listener.Connection) -> Bool {
  (connection.wait_for(line_changed, 0s, () => false) is :peer_closed) catch _ { true }
}

// Takes back a claim that this turn made and didn't send. One from an earlier turn stays, since
// the reviewer may have seen that change. Returns false if that couldn't be saved.
fn undo_turn(ticket: Ticket) -> Bool {
  claim before engine.execute(command) {
    last Line.offer(ticket) returned some(offer)
      and offer.is_new
      and command == :take_back(offer.reviewer, offer.id)
  }

  claim engine.execute called or (last Line.offer(ticket) returned some(offer) and not offer.is_new)

  offer = Line.offer(ticket) else panic("a turn that claims a change lasts until its wait ends")
  if not offer.is_new { return true }
  _ = as_cleanup(() => engine.execute(:take_back(offer.reviewer, offer.id))) catch e {
    error.Error(failure) = e else return true  // A refusal means that there's no claim.
    Log.line("couldn't take back change {offer.id}: {failure}")
    return false
  }

  true
}
