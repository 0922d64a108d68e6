// What the scenes share. A *scene* is a test that runs the real main on a simulated network, disk
// and clock. Each connection has a name, which is usually that of the person who signed in on it.
import tasks
import server/scenarios {
  close, move_clock, set_disk_fault, start, wait, write_bytes, write_bytes_until,
}
import ../main

// ## The server

pub const team: List<Text> = ["ann", "bob", "cy", "di"]
pub const quintet: List<Text> = ["ann", "bob", "cy", "di", "ed"]
pub const trio: List<Text> = ["ann", "bob", "cy"]

pub fn token_of(person: Str) -> Text { "{person}-0123456789abcdef" }

// Someone who's listed twice gets a second token.
pub fn settings_for(people: [Text], claim_time: Duration) -> List<Text> {
  tokens = List.filled_by(people.size, i => {
    "{people[i]}:{token_of(people[i])}{"x".repeat(people[..i].count(other => other == people[i]))}"
  })

  ["TOKENS={tokens.join(",")}", "--listen", "127.0.0.1:8090", "--claim-time", "{claim_time}"]
}

// Runs `scenario` with each of `people` signed in, on a connection that has their name.
pub fn with_server(people: [Text] = team, claim_time: Duration = 1m, scenario: fn()) {
  settings = settings_for(people, claim_time)
  scenarios.run(main.main, settings: settings.map(setting => setting[..]), () => {
    for person in people { connect(person, person) }
    scenario()
  })
}

pub fn restart(people: [Text] = team) {
  start([])
  for person in people {
    close(person)
    connect(person, person)
  }
}

// Restarts the server for a new team. All of `was` are signed in beforehand.
pub fn change_team(was: [Text], people: [Text], claim_time: Duration = 1m) {
  for person in Set.of(was) { close(person) }
  start(settings_for(people, claim_time))
  for person in Set.of(people) { connect(person, person) }
}

// ## Connections

pub fn connect(connection: Str, person: Str) {
  expect send(connection, "AUTH {token_of(person)}") == "OK {person}"
}

// Sends a line, and returns what arrives within a second.
pub fn send(connection: Str, line: Str) -> Text {
  write_bytes(connection, "{line}\n", 1s).bytes().utf8_lossy().trim_end()
}

pub fn receive(connection: Str) -> Text {
  write_bytes(connection, "", 1s).bytes().utf8_lossy().trim_end()
}

// Sends requests without waiting for their replies, which have to be one line each. Returns all
// that arrives until each is answered.
pub fn send_many(connection: Str, requests: Str) -> Text {
  count = requests.count("\n")
  replies = write_bytes_until(connection, requests, 1m, heard => {
    heard.bytes().count(byte => byte == '\n') == count
  })

  replies.bytes().utf8_lossy()
}

// Sends two requests at once, with either of them first. The replies are in the arguments' order.
pub fn race(first: (Str, Str), second: (Str, Str)) -> (Text, Text) {
  is_swapped = each(false, true)
  requests = if is_swapped { [second, first] } else { [first, second] }
  replies = simulate(only: [], () => tasks.map(requests, ((person, text)) => send(person, text)))
  if is_swapped { (replies[1], replies[0]) } else { (replies[0], replies[1]) }
}

// Returns the number of the change that a reply gives to a reviewer.
pub fn id_in(reply: Str) -> Int? { (try reply.strip_prefix("CHANGE ")).cut(' ').0.to_int() }

// ## Setting changes up

// Has a reviewer ask for work, get change `id`, and answer with `verdict`.
pub fn review(person: Str, id: Int, verdict: Str, reason: Str = "") {
  expect id_in(send(person, "NEXT")) == id
  expect send(person, "{verdict} {id} {reason}").starts_with("OK ")
}

pub type Standing = new | claimed | approved | claimed_again | stuck | published | returned

// Submits ann's change 1, and brings it that far. If anyone then has it, it's cy.
pub fn bring_to(standing: Standing, submission: Str = "SUBMIT web +a") {
  expect send("ann", submission) == "OK 1"
  if standing is :approved | :claimed_again | :published { review("bob", 1, "APPROVE") }
  match standing {
    :new | :approved => {}
    :claimed | :claimed_again => expect id_in(send("cy", "NEXT")) == 1
    :stuck => for person in ["bob", "cy"] {
      expect id_in(send(person, "NEXT")) == 1
      move_clock(1m)
    }
    :published => review("cy", 1, "APPROVE")
    :returned => review("cy", 1, "REJECT", "no")
  }

  wait(2s)
}

// Change 1 needs only di's approval, and he has it. Change 2 is its rival, and bob has approved it.
pub fn set_up_rivals(first: Str = "PROPOSE web 0 +a") {
  expect send("ann", first) == "OK 1"
  expect send("ann", "PROPOSE web 0 +b") == "OK 2"
  for id in 1..=2 { review("bob", id, "APPROVE") }
  expect id_in(send("di", "NEXT")) == 1
}

// Submits `count` changes, the first of which is to get `first_id`.
pub fn submit_many(person: Str, count: Size, first_id: Int) {
  expect send_many(person, "SUBMIT db +d\n".repeat(count)) == acceptances(count, first_id)
}

// The replies to `count` new changes in a row.
pub fn acceptances(count: Size, first_id: Int) -> Text {
  List.filled_by(count, i => "OK {first_id + i}\n").join("")
}

// Hands each of ann's changes with these ids to bob if it's even, and otherwise to cy.
pub fn hand_out(first_id: Int, count: Size) {
  colleagues = List.filled_by(count, i => if (first_id + i) % 2 == 0 { "bob" } else { "cy" })
  lines = List.filled_by(count, i => "HANDOVER {first_id + i} {colleagues[i]}\n").join("")
  expect send_many("ann", lines) == colleagues.map(colleague => "OK {colleague}\n").join("")
}

// Asks for a change, and hangs up while the claim is being saved.
pub fn ask_and_leave(person: Str) {
  connect("leaver", person)
  set_disk_fault(:slow(3s))
  expect send("leaver", "NEXT") == ""
  close("leaver")
}
