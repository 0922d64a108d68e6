import random
import sim
import tasks

const start = Moment.epoch()
const claim_time = 10s

// Does what the server does for a reviewer who's alone in the line.
fn Desk.ask(edit self, reviewer: Name, now: Moment) -> Id? {
  offer = try @first_offer([reviewer], now)
  @give(reviewer, offer.id, now, now + claim_time)
  offer.id
}

fn desk_of(authors: [Name]) -> Desk {
  var desk = Desk.new()
  for author in authors { _ = desk.submit(author, "web", "+a") }
  desk
}

test "the first reviewer with work to do is offered the oldest change that needs them" {
  desk = desk_of(["ann", "ann"])
  expect desk.first_offer(["ann", "cy", "bob"], start)
    == Offer { reviewer: "cy", id: 1, is_new: true }
  expect desk.first_offer(["ann"], start) is none
  expect desk.first_offer([], start) is none
}

test "asking again gives the same change, and no more time" {
  var desk = desk_of(["ann", "ann"])
  expect desk.ask("bob", start) == 1
  expect desk.ask("bob", start + 9s) == 1
  expect desk.give("bob", 2, start, start + claim_time) fails :unclaimed
  expect desk.judge("bob", 1, :approved(none), start + 10s) fails :expired
}

test "a change that doesn't exist can't be given or judged" {
  var desk = desk_of(["ann"])
  expect desk.give("bob", 2, start, start + claim_time) fails :missing
  expect desk.judge("bob", Int.max_value(), :approved(none), start) fails :missing
}

test "an author may have 1,000 pending changes, and a decided one makes room" {
  var desk = desk_of(List.filled(1000, Name("ann")))
  expect desk.ask("bob", start) == 1
  expect desk.submit("ann", "web", "+a") fails :quota
  expect desk.submit("bob", "web", "+a") == 1001

  desk.judge("bob", 1, :rejected("no"), start)
  expect desk.submit("ann", "web", "+a") == 1002
}

test "a change with a base uses quota until it's stale, and any other refusal comes first" {
  var desk = desk_of(["ann"])
  expect desk.propose("ann", "db", 0, "+a") == 2
  for id in 2..1000 { expect desk.follow("ann", id, "+a") == id + 1 }
  expect desk.submit("bob", "web", "+a") == 1001
  desk.withdraw("ann", 999)
  for id in 1002..=1003 { expect desk.follow("ann", 998, "+a") == id }

  expect desk.submit("ann", "db", "+a") fails :quota
  expect desk.propose("ann", "db", 0, "+a") fails :quota
  expect desk.follow("ann", 2, "+a") fails :quota
  expect desk.propose("ann", "db", 1, "+a") fails :stale
  expect desk.follow("ann", each(999, 1000), "+a") fails :stale
  expect desk.follow("ann", 1, "+a") fails :unversioned
  expect desk.follow("ann", each(1001, 1004), "+a") fails :missing
}

test "a handover's refusals come in order, and it moves a change from one quota to the other" {
  var desk = desk_of(List.filled(1000, Name("ann")) + List.filled(1000, Name("bob")))
  expect desk.ask("bob", start) == 1
  desk.withdraw("ann", 2)
  expect desk.submit("ann", "web", "+a") == 2001

  expect desk.hand_over("ann", each(1, 2, 1001, 2002), "ann") fails :bad
  expect desk.hand_over("cy", each(1, 2, 2002), "bob") fails :missing
  expect desk.hand_over("ann", 2, "bob") fails :final
  expect desk.hand_over("ann", each(1, 3), "bob") fails :quota

  desk.hand_over("bob", 1001, "cy")
  expect desk.hand_over("ann", 1, "bob") fails :reviewer
  desk.hand_over("ann", 3, "bob")
  expect desk.submit(each("ann", "bob"), "web", "+a") fails :quota
  desk.hand_over("cy", 1001, "ann")
}

test "a change counts against whoever submitted it until it ends, and other refusals come first" {
  var desk = desk_of(List.filled(1000, Name("ann")) + ["bob"])
  expect desk.propose("bob", "db", 0, "+a") == 1002
  for id in 1..=1000 {
    desk.hand_over("ann", id, if id <= 500 { "cy" } else { "di" })
  }

  for id in 1001..=1002 { desk.hand_over("bob", id, "ann") }
  desk = desk.reloaded()

  expect desk.submit("ann", "db", "+a") fails :quota
  expect desk.propose("ann", "db", 0, "+a") fails :quota
  expect desk.follow("ann", 1002, "+a") fails :quota
  expect desk.propose("ann", "db", 1, "+a") fails :stale
  expect desk.follow("ann", 1001, "+a") fails :unversioned
  expect desk.follow("ann", 1, "+a") fails :missing

  expect desk.ask("bob", start) == 1
  desk.judge("bob", 1, :rejected("no"), start)
  expect desk.follow("ann", 1002, "+a") == 1003
}

// ## A model, written from the spec

type Person = ann | bob | cy | di

type Action =
  | submit
  | propose
  | follow
  | ask
  | ask_and_leave
  | approve
  | reject
  | withdraw
  | hand_over
  | wait
  | reload

const snapshots: List<Snapshot> = ["web", "db"]

type Entry {
  author: Person,
  submitter: Person,
  snapshot: Snapshot,
  base: Version? = none,
  follows: Id? = none,
  seen_by: List<Person> = [],
  holder: Person? = none,
  seconds_left: Int = 0,
  approvers: List<Person> = [],
  is_rejected: Bool = false,
  is_withdrawn: Bool = false,
  is_stale: Bool = false,
  taken_from: Person? = none,
}

fn Entry.is_pending(self) -> Bool {
  @approvers.size < 2 and not @is_rejected and not @is_withdrawn and not @is_stale
}

fn Entry.is_blocked(self, model: [Entry]) -> Bool {
  @is_pending() and @follows is some(id) and model[id - 1].is_pending()
}

fn Entry.is_open_to(self, person: Person, model: [Entry]) -> Bool {
  @holder is none
    and @is_pending()
    and not @is_blocked(model)
    and @author != person
    and @submitter != person
    and not @seen_by.has(person)
}

// Whether this follows change `id`, either directly or through others.
fn Entry.builds_on(self, id: Id, model: [Entry]) -> Bool {
  @follows is some(followed) and (followed == id or model[followed - 1].builds_on(id, model))
}

// Marks the changes that go stale now that change `id` has ended.
fn mark_stale(edit model: List<Entry>, id: Id) {
  ended = copy model[id - 1]
  for index in 0..model.size {
    if not model[index].is_pending() or model[index].base is none { continue }
    is_on_top = model[index].builds_on(id, model)
    is_rival = model[index].snapshot == ended.snapshot and not is_on_top
    goes_stale = if ended.approvers.size == 2 { is_rival } else { is_on_top }
    if goes_stale {
      model[index].is_stale = true
      model[index].taken_from = model[index].holder.take()
    }
  }
}

fn Entry.expect_matches(self, actual: Change, model: [Entry], now: Moment) {
  stage: change.Stage = if @holder is some(person) {
    :claimed(person.name, now + 1s * @seconds_left)
  } else if @is_withdrawn {
    :withdrawn(@taken_from.map(person => Name(person.name)))
  } else if @is_stale {
    :stale(@taken_from.map(person => Name(person.name)))
  } else if @is_rejected {
    :returned
  } else if @approvers.size == 2 {
    :published
  } else if @is_blocked(model) {
    :blocked
  } else {
    :waiting
  }

  expect actual.stage == stage and actual.approvals() == @approvers.size
  expect actual.author == @author.name
  expect actual.submitted_by
    == if @submitter == @author { none } else { some(Name(@submitter.name)) }
  expect actual.snapshot == @snapshot and actual.base == @base and actual.follows == @follows
}

// A desk and its model. Each action below is taken in both, and expects them to answer alike.
type Trial {
  desk: Desk = Desk.new(),
  model: List<Entry> = [],
  published: List<Id> = [],  // According to the model.
  now: Moment = start,
}

fn Trial.history(self, snapshot: Snapshot) -> List<Id> {
  @published.filter(id => @model[id - 1].snapshot == snapshot)
}

fn Trial.index_held_by(self, person: Person) -> Int? {
  @model.find_where(entry => entry.holder == person)
}

fn Trial.submit(edit self, person: Person, snapshot: Snapshot) {
  @model.push(Entry { author: person, submitter: person, snapshot })
  expect @desk.submit(person.name, snapshot, "+a") == @model.size
}

fn Trial.propose(edit self, person: Person, snapshot: Snapshot) {
  version = @history(snapshot).size
  for base in 0..=version + 1 {
    if base != version {
      expect @desk.propose(person.name, snapshot, base, "+a") fails :stale
    }
  }

  @model.push(Entry { author: person, submitter: person, snapshot, base: version })
  expect @desk.propose(person.name, snapshot, version, "+a") == @model.size
}

// If the change isn't this person's, its author tries after them.
fn Trial.follow(edit self, person: Person, id: Id) {
  if @model.get(id - 1)?.author != person {
    expect @desk.follow(person.name, id, "+a") fails :missing
  }

  followed = copy (@model.get(id - 1) else return)
  author = followed.author
  if followed.base is not some(base) {
    expect @desk.follow(author.name, id, "+a") fails :unversioned
  } else if followed.is_pending() or @history(followed.snapshot).last() == id {
    snapshot = followed.snapshot
    @model.push(Entry { author, submitter: author, snapshot, base: base + 1, follows: id })
    expect @desk.follow(author.name, id, "+a") == @model.size
  } else {
    expect @desk.follow(author.name, id, "+a") fails :stale
  }
}

fn Trial.ask(edit self, person: Person) {
  held = @index_held_by(person)
  found = held else @model.find_where(entry => entry.is_open_to(person, @model))
  expect @desk.ask(person.name, @now) == found.map(index => Id(index + 1))
  if held is none and found is some(index) {
    @model[index].holder = person
    @model[index].seen_by.push(person)
    @model[index].seconds_left = 10
  }
}

// This mustn't leave a trace, so the model does nothing.
fn Trial.ask_and_leave(edit self, person: Person) {
  if @index_held_by(person) is none and @desk.ask(person.name, @now) is some(id) {
    @desk.take_back(person.name, id)
  }
}

// Tries the verdict on every change, and only the one that they have takes it.
fn Trial.judge(edit self, person: Person, verdict: Verdict) {
  held = @index_held_by(person)
  for index, entry in @model {
    if index == held { continue }
    expect @desk.judge(person.name, index + 1, verdict, @now) fails refusal
      and (refusal is :withdrawn) == (entry.taken_from == person and entry.is_withdrawn)
      and (refusal is :stale) == (entry.taken_from == person and entry.is_stale)
  }

  index = held else return
  @desk.judge(person.name, index + 1, verdict, @now)
  edit entry = @model[index]
  entry.holder = none
  if verdict is :approved(_) { entry.approvers.push(person) } else { entry.is_rejected = true }
  if entry.approvers.size == 2 { @published.push(index + 1) }
  if not entry.is_pending() { mark_stale(edit @model, index + 1) }
}

fn Trial.withdraw(edit self, person: Person, id: Id) {
  if @model.get(id - 1)?.author != person {
    expect @desk.withdraw(person.name, id) fails :missing
    return
  }

  edit entry = @model[id - 1]
  if entry.is_rejected or entry.approvers.size == 2 or entry.is_stale {
    expect @desk.withdraw(person.name, id) fails :final
  } else {
    @desk.withdraw(person.name, id)
    entry.is_withdrawn = true
    if entry.holder.take() is some(holder) { entry.taken_from = holder }
    mark_stale(edit @model, id)
  }
}

fn Trial.hand_over(edit self, person: Person, id: Id, colleague: Person) {
  if colleague == person {
    expect @desk.hand_over(person.name, id, colleague.name) fails :bad
  } else if @model.get(id - 1)?.author != person {
    expect @desk.hand_over(person.name, id, colleague.name) fails :missing
  } else if not @model[id - 1].is_pending() {
    expect @desk.hand_over(person.name, id, colleague.name) fails :final
  } else if @model[id - 1].holder == colleague or @model[id - 1].approvers.has(colleague) {
    expect @desk.hand_over(person.name, id, colleague.name) fails :reviewer
  } else {
    @desk.hand_over(person.name, id, colleague.name)
    @model[id - 1].author = colleague
  }
}

fn Trial.wait(edit self) {
  @now += 5s
  @desk.expire_claims(@now)
  for edit entry in @model {
    entry.seconds_left -= 5
    if entry.seconds_left == 0 { entry.holder = none }
  }
}

// Compares every change, the published list, this person's list and this snapshot's history.
fn Trial.expect_agreement(self, person: Person, snapshot: Snapshot) {
  for index, entry in @model { entry.expect_matches(@desk.at(index + 1), @model, @now) }
  expect @desk.changes_by(person.name, 0, @model.size)
    == List.filled_by(@model.size, i => Id(i + 1)).filter(id => @model[id - 1].author == person)
  expect @desk.published == @published
  expect @desk.history(snapshot) == @history(snapshot)
}

// Each step is taken by one person, and asking and approving are the likeliest.
test "the desk agrees with the model" (seed: u64) {
  var rng = random.new(seed), trial = Trial {}
  actions = Action.all.map(action => action)
    + [:follow, :follow]
    + List.filled(6, Action.ask)
    + List.filled(5, Action.approve)
  for _ in 0..265 {
    person = Person.all[rng.below(Person.all.size)]
    snapshot = snapshots[rng.below(snapshots.size)]
    unused_id = trial.model.size + 1  // This is tried as well as those that are in use.
    match actions[rng.below(actions.size)] {
      :submit => trial.submit(person, snapshot)
      :propose => trial.propose(person, snapshot)
      :follow => trial.follow(person, 1 + rng.below(unused_id))
      :ask => trial.ask(person)
      :ask_and_leave => trial.ask_and_leave(person)
      :approve => trial.judge(person, :approved(none))
      :reject => trial.judge(person, :rejected("no"))
      :withdraw => trial.withdraw(person, 1 + rng.below(unused_id))
      :hand_over => for id in 1..=unused_id {
        trial.hand_over(person, id, Person.all[rng.below(Person.all.size)])
      }
      :wait => trial.wait()
      :reload => trial.desk = trial.desk.reloaded()
    }

    trial.expect_agreement(person, snapshot)
  }
}

// ## Restoring

// Returns false if the desk panics, as it should rather than run on rows that break its rules.
fn can_restore(rows: [SavedRow]) -> Bool {
  tasks.isolated(() => {
    var loaded = Desk.new()
    for row in rows { loaded.restore(row) }
    true
  }) catch _ {
    false
  }
}

test "saved rows that give one reviewer two changes are refused" {
  sim.allow_panics(1)
  var desk = desk_of(["ann", "ann"])
  expect desk.ask("bob", start) == 1 and desk.ask("cy", start) == 2
  expect can_restore([:change(desk.at(1)), :change(desk.at(2))])
  expect not can_restore([:change(desk.at(1)), :change(desk.at(1))])
}

test "saved rows that list a change twice, or list one that isn't published, are refused" {
  sim.allow_panics(1)
  var desk = desk_of(["ann", "ann"])
  for reviewer in ["bob", "cy"] {
    expect desk.ask(reviewer, start) == 1
    desk.judge(reviewer, 1, :approved(none), start)
  }

  rows: List<SavedRow> = [:change(desk.at(1)), :change(desk.at(2)), :publication(1)]
  expect can_restore(rows)
  expect not can_restore(rows + [:publication(each(1, 2, 3))])
}

test "saved rows that have a follower ahead of the change that it follows are refused" {
  sim.allow_panics(1)
  var desk = Desk.new()
  expect desk.propose("ann", "web", 0, "+a") == 1 and desk.follow("ann", 1, "+b") == 2
  expect can_restore([:change(desk.at(1)), :change(desk.at(2))])
  expect not can_restore([:change(desk.at(2)), :change(desk.at(1))])
}
