test "an author's changes are listed 100 at a time" {
  var state = Desk.new()
  for _ in 0..101 {
    _ = state.submit("ann", "web", "+a")
    _ = state.submit("bob", "web", "+b")
  }

  team: Team = ["bob", "cy"]
  first_page = list(state, team, "ann", 0)
  expect first_page.starts_with("OK 100\n1 web") and first_page.ends_with("\n199 web waiting 0")
  expect list(state, team, "ann", 199) == "OK 1\n201 web waiting 0"
}

test "published changes are listed 100 at a time" {
  var state = Desk.new()
  now = Moment.epoch()
  for _ in 0..101 {
    id = state.submit("ann", "web", "+a")
    for reviewer in ["bob", "cy"] {
      state.give(reviewer, id, now, now + 1s)
      state.judge(reviewer, id, :approved(none), now)
    }
  }

  expect published(state, 0).ends_with("\n100 100 web")
  expect published(state, 100) == "OK 1\n101 101 web"
}

test "a snapshot's versions are listed 100 at a time, apart from another's" {
  var state = Desk.new()
  now = Moment.epoch()
  for i in 0..202 {
    id = state.submit("ann", if i % 2 == 0 { "db" } else { "web" }, "+a")
    for reviewer in ["cy", "bob"] {
      state.give(reviewer, id, now, now + 1s)
      state.judge(reviewer, id, :approved(none), now)
    }
  }

  first_page = history(state, "web", 0)
  expect first_page.starts_with("OK 100\n1 2 ann cy bob\n2 4 ann cy bob\n")
  expect first_page.ends_with("\n100 200 ann cy bob")
  expect history(state, "web", 100) == "OK 1\n101 202 ann cy bob"
  expect history(state, "web", each(101, Int.max_value())) == "OK 0"
}
