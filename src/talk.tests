// Scripted authors and reviewers race for the same changes over simulated sockets. The rules are
// checked against what those clients see, and nothing else.
import fake_net
import random
import system { FakeDisk, FakeEnv }
import test_peers { Client, PeerEvent, Step, with_peers }
import ./main

const port = 8090
const claim_ms = 2000
const regulars: List<Text> = ["ann", "bob", "cy", "di"]
const flake = "ed"  // He keeps asking for work and hanging up.

fn token_of(person: Str) -> Text { "{person}-0123456789abcdef" }

fn environment() -> FakeEnv {
  tokens = (regulars + [flake]).map(person => "{person}:{token_of(person)}").join(",")
  FakeEnv {
    vars: Map.of_pairs([("TOKENS", tokens)]),
    arguments: ["--listen", "127.0.0.1:{port}", "--claim-time", "{claim_ms}ms"],
    trusts_arguments: true,
  }
}

with fake_net, Env = environment(), Fs, Disk, FileInfo, FileControl = FakeDisk.new()

// Connects as `person`, and sends `lines`.
fn arrive(after_ms: Int, person: Str, lines: Str) -> List<Step> {
  [Step { after_ms, action: :dial(port) }, test_peers.send(0, "AUTH {token_of(person)}\n{lines}")]
}

// What the reviewers have seen of one change.
type Sighting {
  author: Text,
  seen_by: Set<Text> = Set(),
  held_until_ms: Int = 0,
  approvals: Int = 0,
  is_rejected: Bool = false,
}

type Race {
  rng: random.Rng,
  changes: Map<Int, Sighting> = Map(),
  expected_replies: Map<Text, Deque<Text>> = Map(),
  published: List<Text> = [],
}

fn Race.hear(edit self, event: PeerEvent, text: Str) -> List<Step> {
  match text.words().list() {
    ["CHANGE", id, _, author, ..] => return @review(event, id.to_int() else panic("no id"), author)
    ["OK", "waiting" | "published" | "returned"] | ["ERR", _] => {
      expect @expected_replies.get_or_insert(event.peer, Deque()).pop_front() == text
    }
    ["OK", _] => {}
    [_, id, _] if event.peer == "reader" => @published.push(id)
    else => panic("an unexpected reply: {text}")
  }

  []
}

// Checks that this reviewer may have this change, and picks what they do with it.
fn Race.review(edit self, event: PeerEvent, id: Int, author: Str) -> List<Step> {
  reviewer = event.peer.cut('/').0
  edit sighting = @changes.get_or_insert(id, Sighting { author })
  expect reviewer != author
  expect sighting.approvals < 2 and not sighting.is_rejected

  // The flake never answers, so he's sent his change again whenever he asks while it's still his.
  if reviewer == flake and sighting.seen_by.has(flake) { return [] }
  expect sighting.seen_by.add(reviewer)
  expect event.at_ms >= sighting.held_until_ms

  // The claim began before the change was sent, by up to the time that it takes to save it.
  sighting.held_until_ms = event.at_ms + claim_ms - 100
  if reviewer == flake { return [] }

  edit expected = @expected_replies.get_or_insert(reviewer, Deque())
  choice = @rng.below(6)
  if choice == 0 {
    expected.push_back("ERR expired")
    return [test_peers.send(claim_ms + 1, "APPROVE {id}\nNEXT\n")]
  }

  delay_ms = @rng.below(4)
  sighting.held_until_ms = event.at_ms + delay_ms
  if choice == 1 {
    sighting.is_rejected = true
    expected.push_back("OK returned")
    return [test_peers.send(delay_ms, "REJECT {id} no\nNEXT\n")]
  }

  sighting.approvals += 1
  expected.push_back(if sighting.approvals == 2 { "OK published" } else { "OK waiting" })
  [test_peers.send(delay_ms, "APPROVE {id}\nNEXT\n")]
}

fn cast(edit rng: random.Rng) -> List<Client> {
  var clients = List<Client>()
  for person in regulars {
    clients.push(Client { name: person, steps: arrive(500 + rng.below(5), person, "NEXT\n") })
    submissions = arrive(500 + rng.below(5), person, "SUBMIT web +a\nSUBMIT web +b\n")
    clients.push(Client { name: "{person}-submits", steps: submissions })
  }

  for visit in 0..6 {
    hang_up = Step { after_ms: 1 + rng.below(8), action: :close }
    steps = arrive(495 + 5 * visit, flake, "NEXT\n") + [hang_up]
    clients.push(Client { name: "{flake}/{visit}", steps })
  }

  clients.push(Client { name: "reader", steps: arrive(59_000, "ann", "PUBLISHED\n") })
  clients
}

test "however reviewers race, stall and hang up, each change gets a fair review" (seed: u64) {
  var race = Race { rng: random.new(seed) }
  clients = cast(edit race.rng)
  outcome = with_peers(
    60s,
    [],
    clients,
    (event, received) => {
      var steps = List<Step>()
      while test_peers.read_line(edit received) is some(reply) {
        steps += race.hear(event, reply.utf8_lossy())
      }

      steps
    },
    () => main.main(),
  )

  expect outcome.result is none and outcome.unfinished_steps.is_empty()
  expect race.expected_replies.all((_, replies) => replies.is_empty())
  expect race.changes.size == 8
  for id, sighting in race.changes {
    expect race.published.count(listed => listed == "{id}") == Int(sighting.approvals == 2)

    // No change is left waiting while someone who could review it is waiting too.
    if sighting.approvals < 2 and not sighting.is_rejected {
      expect regulars.all(person => person == sighting.author or sighting.seen_by.has(person))
    }
  }
}

test "a public address that keeps guessing tokens is told to come back later" {
  guessers = List.filled_by(40, i => Client {
    name: "guesser/{i}",
    steps: [
      Step { after_ms: 500 + 20 * i, action: :set_source("8.8.8.8") },
      Step { action: :dial(port) },
      test_peers.send(0, "AUTH guess-{i}\n"),
    ],
  })

  var replies = List<Text>()
  _ = with_peers(
    2s,
    [],
    guessers,
    (_, received) => {
      reply = test_peers.read_line(edit received) else return []
      replies.push(reply.utf8_lossy())
      [Step { action: :close }]
    },
    () => main.main(),
  )

  expect replies.map(reply => reply[..])
    == List.filled(30, "ERR auth") + List.filled(10, "ERR busy")
}

type Pause = Int where 0 <= it <= 70  // In seconds.

test "however a client spreads out its first line, it has exactly a minute" (pauses: [Pause; 3]) {
  var steps: List<Step> = [Step { after_ms: 500, action: :dial(port) }]
  for i, piece in ["AUTH ", token_of("ann"), "\n"] {
    steps.push(test_peers.send(1000 * pauses[i] + 100, piece))  // None arrives on the deadline.
  }

  var heard = "", ending: PeerEvent? = none
  _ = with_peers(
    90s,
    [],
    [Client { name: "slow", steps }],
    (event, received) => {
      if ending is none and event.kind is :ended | :reset { ending = event }
      heard = received.utf8_lossy()
      []
    },
    () => main.main(),
  )

  if pauses.sum() < 60 {
    expect heard == "OK ann\n" and ending is none
  } else {
    expect heard == ""
    expect ending is some(event) and event.kind is :ended and 60_500 <= event.at_ms <= 61_500
  }
}
