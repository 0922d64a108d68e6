// The line of reviewers who are waiting for a change.
//
// Reviewers want different changes, so the one at the front can't simply go first. Each wait has a
// key of its own in `Waiters`, and the *usher* gives the *turn* to the earliest one that has work
// to do. There's one turn at a time, and a wait that doesn't have it can't touch any change.
// Unless a turn ends by sending its new claim, the usher takes that claim back.
import error
import tasks
import server/listener
import server/state_machine
import server/waiters
import ./desk { Offer }
import ./engine { Engine }
import ./refusal { Refusal }
import ./words { Name }

// How much a client may send behind a NEXT. It's enough for the largest request.
const max_bytes_behind_next = 65 << 10

const line_changed = tasks.Notify.new()

// One wait. A reviewer may have several, on different connections.
pub type Ticket = distinct Int

pub data Place { ticket: Ticket, reviewer: Name }
data Turn { ticket: Ticket, offer: Offer }

pub shared port Line = State {
  join,
  leave,
  places,
  give_turn,
  end_turn,
  whose_turn,
  offer,
  answer,
  unsent,
  clear_unsent,
}

pub type State {
  tickets_issued: Int = 0,
  arrivals: List<Place> = [],
  turn: Turn? = none,
  unsent: Offer? = none,  // A new claim that may have been saved, and that its reviewer hasn't had.
  waiting: waiters.Waiters = waiters.Waiters.new(),
}
  claim every method except [give_turn, clear_unsent] { @unsent == old @unsent }

pub fn new() -> State { State {} }

fn key_of(ticket: Ticket) -> Text { "{Int(ticket)}" }

// However a wait ends, even in a panic, this gives up its place and its turn.
unique type Visit { ticket: Ticket } cleanup Line.leave(ticket)

fn State.join(edit self, reviewer: Name) -> Visit {
  @tickets_issued += 1
  ticket = Ticket(@tickets_issued)
  @arrivals.push(Place { ticket, reviewer })
  line_changed.wake_all()
  Visit { ticket }
}

fn State.leave(edit self, ticket: Ticket) {
  @arrivals.retain(place => place.ticket != ticket)
  @end_turn(ticket)
}

fn State.places(self) -> List<Place> { @arrivals }

// Returns false if that wait has ended.
fn State.give_turn(edit self, ticket: Ticket, offer: Offer) -> Bool {
  claim @unsent == if result and offer.is_new { some(offer) } else { old @unsent }

  if not @arrivals.any(place => place.ticket == ticket) { return false }
  @turn = Turn { ticket, offer }

  // A claim from an earlier turn stays, since the reviewer may have seen that change.
  if offer.is_new { @unsent = offer }
  @waiting.wake(key_of(ticket), 1)
  true
}

fn State.end_turn(edit self, ticket: Ticket) {
  if @turn?.ticket == ticket {
    @turn = none
    line_changed.wake_all()
  }
}

fn State.whose_turn(self) -> Ticket? { @turn?.ticket }

fn State.offer(self, ticket: Ticket) -> Offer? {
  if @turn is some(turn) and turn.ticket == ticket { turn.offer } else { none }
}

fn State.unsent(self) -> Offer? {
  claim result == @unsent

  @unsent
}

// Notes that there's nothing to take back, since the claim is being sent, was never saved or is
// gone.
fn State.clear_unsent(edit self) {
  claim @unsent is none

  @unsent = none
}

fn State.answer(edit self, ticket: Ticket, query: waiters.Query) -> waiters.Reply {
  has_turn = @offer(ticket) is not none
  @waiting.answer(query, _ => if has_turn { 1 } else { 0 })
}

// ## The usher

// Takes back unsent claims, records timeouts and gives out turns, until it's canceled. It does one
// thing at a time, so a claim can't time out or be offered again before it's sent or taken back.
pub fn usher() {
  // After a turn, nothing else is done until any unsent claim is gone.
  claim before expire_claims(_) {
    after offer_turn(_) returned _ { take_back_unsent returned _ }
  }

  claim before offer_turn(_) {
    after offer_turn(_) returned _ { take_back_unsent returned _ }
  }

  // A reviewer with an overdue claim has no work to do, and would be passed over.
  claim before engine.first_offer(_, now) { expire_claims(now) returned _ }

  // However the last turn ended, it tries again before it stops.
  claim after offer_turn(_) returned _ { take_back_unsent called }

  while not tasks.is_canceled() {
    // The watches begin first, so that a change during the look-up isn't missed.
    state_machine.on_change().watch(desk_watch => line_changed.watch(line_watch => {
      has_work = {
        take_back_unsent()
        now = Clock.now()
        expire_claims(now)
        offer_turn(now)
      } catch _ {
        _ = tasks.sleep(1s)  // The disk is failing, which the engine logs.
        return
      }

      // Nothing wakes this for a deadline, so it looks again each second.
      if not has_work {
        _ = tasks.race(() => desk_watch.wait(1s), () => line_watch.wait())
      }
    }))
  }

  // The connections have ended by now. If this fails, it's logged and the claim stands.
  as_cleanup(() => take_back_unsent()) catch _ {}
}

fn take_back_unsent() {
  claim before engine.execute(command) {
    last Line.unsent() returned some(offer) and command == :take_back(offer.reviewer, offer.id)
  }

  // It only stops trying once the claim is gone.
  claim if succeeds { Line.unsent returned none or Line.clear_unsent called }
  claim before Line.clear_unsent() {
    engine.execute returned _ or engine.execute failed Refusal(_)
  }

  offer = Line.unsent() else return
  _ = engine.execute(:take_back(offer.reviewer, offer.id)) catch e {
    // A refusal means that there's no claim.
    if e is error.Error(failure) {
      Log.line("couldn't take back change {offer.id}: {failure}")
      fail failure
    }
  }

  Line.clear_unsent()
}

// Releases the changes of reviewers who have gone quiet. A late verdict is refused whether or not
// this has run.
fn expire_claims(now: Moment) {
  claim before engine.execute(command) { command == :expire_claims(now) }
  claim if succeeds {
    engine.execute returned _ or engine.execute failed Refusal(_)
  }

  _ = engine.execute(:expire_claims(now)) catch Refusal(_) { return }  // Nothing is due.
}

// Gives one turn, and waits for it to end. Returns false if nobody in the line has work to do.
fn offer_turn(now: Moment) -> Bool {
  places = Line.places()
  if places.is_empty() { return false }
  reviewers = Set.of(places.map(place => place.reviewer)).keys()
  offer = engine.first_offer(reviewers, now) else return false
  place = places.first_where(place => place.reviewer == offer.reviewer)
    else panic("the offer is for one of those reviewers")
  if Line.give_turn(place.ticket, offer) {
    _ = line_changed.wait_until(test: () => Line.whose_turn() is none)
  }

  true
}

// ## Waiting

type Attempt = claimed(reply: Text) | failed(error.Error)

// Waits in line, and claims a change for `claim_time`. Returns the reply that carries it, or none
// if `timeout` passes or the server stops first.
pub fn wait_for_change(
  edit connection: listener.Connection,
  reviewer: Name,
  timeout: Duration,
  claim_time: Duration,
) -> Text? {
  // A wait that gets a change keeps it. One that gets none has claimed nothing, or leaves its claim
  // for the usher to take back.
  claim if succeeds and result is not none { Line.clear_unsent called }
  claim if succeeds and result is not none { check_still_connected returned _ }
  claim if succeeds and result is none { engine.execute never returned _ }
  claim succeeds
    or Line.clear_unsent never called
    or (last use_turn returned some(:failed(failure)) and failure.had_no_effect())

  // However the wait ends, the connection only goes on if it was still open, with all of its input
  // read and no more than 65 KiB of that.
  claim fails listener.EndReason(_)
    or (last Net.peek returned :quiet and connection.buffered_size() <= 65 << 10)

  claim never uses Engine except [use_turn]

  visit = Line.join(reviewer)
  attempt = waiters.wait_in_queue(
    edit connection,
    [key_of(visit.ticket)],
    timeout,
    waiters.WaitOptions {},
    query => Line.answer(visit.ticket, query),
    _ => use_turn(visit.ticket, claim_time),
  )

  // This comes before any outcome is used. If it fails, a new claim is still marked as unsent and
  // so is taken back, and the connection ends without running the requests behind this one.
  check_still_connected(edit connection)
  match try attempt {
    :claimed(reply) => {
      Line.clear_unsent()
      reply
    }
    :failed(failure) => fail failure
  }
}

// Returns none if the offer no longer stands, and the reviewer then keeps their place.
fn use_turn(ticket: Ticket, claim_time: Duration) -> Attempt? {
  claim before engine.execute(command) {
    last Line.offer(ticket) returned some(offer)
      and command is :give(reviewer, id, _, _)
      and reviewer == offer.reviewer
      and id == offer.id
  }

  offer = try Line.offer(ticket)
  now = Clock.now()
  reply = engine.execute(:give(offer.reviewer, offer.id, now, now + claim_time)) catch e {
    if e is error.Error(failure) {
      // Otherwise the usher would hold everyone up, to take back a claim that was never saved.
      if failure.had_no_effect() { Line.clear_unsent() }
      return :failed(failure)
    }

    Line.end_turn(ticket)
    return none
  }

  :claimed(reply)
}

// Fails if the reviewer has left, during the wait or as their claim was saved. A hang-up only
// arrives after all that they've sent, so this also fails if that's too much to read.
fn check_still_connected(edit connection: listener.Connection) {
  // It only returns on seeing that the connection is open, with nothing left to read.
  claim if succeeds { last Net.peek returned :quiet }

  while connection.buffered_size() <= max_bytes_behind_next {
    match Net.peek(connection.socket) {
      :quiet => return
      :has_input => {
        connection.mark_idle()    // Otherwise the wait would count as time spent sending a request.
        connection.fill_buffer()  // This fails at the end of their input.
      }
      :broken => fail listener.EndReason.aborted
    }
  }

  fail listener.EndReason.too_long
}
