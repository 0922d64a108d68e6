const start = Moment.epoch()
const due = start + 10s

fn held_by(reviewer: Name) -> Change {
  var change = Change("ann", "web", "+a")
  change.give_to(reviewer, due)
  change
}

test "the second approval publishes a change" {
  var change = held_by("bob")
  change.judge("bob", :approved(none), start)
  expect change.stage is :waiting

  expect change.give_to(each("ann", "bob"), due) fails :unclaimed
  expect change.judge("bob", :approved(none), start) fails :judged
  change.give_to("cy", due)
  change.judge("cy", :approved("fine"), start)
  expect change.stage is :published and not change.needs("di")
}

test "a rejection returns a change, even after an approval" {
  var change = held_by("bob")
  change.judge("bob", :approved(none), start)
  change.give_to("cy", due)
  change.judge("cy", :rejected("wrong port"), start)
  expect change.stage is :returned and not change.needs("di")
}

test "nobody else can take or judge a change that's claimed" {
  var change = held_by("bob")
  expect change.give_to("cy", due) fails :unclaimed
  expect change.judge(each("ann", "cy"), :approved(none), start) fails :unclaimed
}

test "a claim ends exactly at its deadline, and its reviewer doesn't get another" {
  var change = held_by("bob")
  change.expire(due - 1ms)
  change.check_held_by("bob", due - 1ms)
  expect change.judge("bob", :approved(none), due) fails :expired

  change.expire(due)
  expect change.needs("cy") and not change.needs("bob")
  expect change.judge("bob", :approved(none), start) fails :expired
}

test "a change that's taken back is exactly as it was" {
  var change = held_by("bob")
  expect change.take_back("cy") fails :unclaimed
  change.take_back("bob")
  expect change == Change("ann", "web", "+a")
}

test "whoever submitted a change never reviews it, and whoever is handed it can't until it moves on" {
  var change = Change("ann", "web", "+a")
  change.hand_over("bob")
  expect change.give_to(each("ann", "bob"), due) fails :unclaimed
  change.hand_over("cy")
  expect change.needs("bob") and not change.needs("ann") and not change.needs("cy")

  change.hand_over("ann")
  expect change == Change("ann", "web", "+a")
}

test "a change can't be handed to someone who has it or has approved it" {
  var change = held_by("bob")
  if each(false, true) { change.judge("bob", :approved(none), start) }
  before = copy change
  expect change.hand_over("bob") fails :reviewer
  expect change == before
}

test "someone who timed out can be handed a change, and is still never given it again" {
  var change = held_by("bob")
  change.expire(due)
  change.hand_over("bob")
  expect change.author == "bob"
  change.hand_over("cy")
  expect not change.needs("bob")
}

test "in a team of three, a change is stuck until it's handed back" {
  trio: Team = ["ann", "bob", "cy"]
  var change = Change("ann", "web", "+a")
  change.hand_over("bob")
  expect change.is_stuck(trio) and not change.is_stuck(trio + ["di"])
  change.hand_over("ann")
  expect not change.is_stuck(trio)
}
