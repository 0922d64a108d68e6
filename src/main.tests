// These tests run the real main on a simulated network, disk and clock.
import server/scenarios { checkpoint, close, power_loss, send_sigterm, start, write_bytes }

with scenarios

const team: List<Text> = ["ann", "bob", "cy", "di"]

fn token_of(person: Str) -> Text { "{person}-0123456789abcdef" }

// Runs `scenario` with each of the team signed in, on a connection that has their name.
fn with_server(scenario: fn()) {
  tokens = team.map(person => "{person}:{token_of(person)}").join(",")
  scenarios.run(main, settings: ["TOKENS={tokens}", "--listen", "127.0.0.1:8090"], () => {
    for person in team { connect(person, person) }
    scenario()
  })
}

fn restart() {
  start([])
  for person in team {
    close(person)
    connect(person, person)
  }
}

fn connect(connection: Str, person: Str) {
  expect send(connection, "AUTH {token_of(person)}") == "OK {person}"
}

// Sends a line, and returns what arrives within a second.
fn send(connection: Str, line: Str) -> Text {
  write_bytes(connection, "{line}\n", 1s).bytes().utf8_lossy().trim_end()
}

test "submissions are numbered, and are kept through a power failure and a shutdown" {
  with_server(() => {
    expect send("ann", "SUBMIT web +a") == "OK 1"
    expect send("bob", "SUBMIT web") == "ERR bad"

    power_loss()
    restart()
    expect send("bob", "SUBMIT web +b") == "OK 2"

    restart()
    expect send("ann", "SUBMIT web +c") == "OK 3"
  })
}

test "nothing is run for a client without a valid token" {
  with_server(() => {
    first_line = each("AUTH wrong", "AUTH ", "AUTH ann", "SUBMIT web +a")
    reply = write_bytes("stranger", "{first_line}\nSUBMIT web +a\n", 1s)
    expect reply.bytes() == "ERR auth\n" and reply.is_closed()
    expect send("ann", "SUBMIT web +a") == "OK 1"
  })
}

test "a line that's too long or isn't a command closes the connection" {
  with_server(() => {
    unknown = write_bytes("ann", "HELLO\nSUBMIT web +a\n", 1s)
    expect unknown.bytes() == "ERR unknown\n" and unknown.is_closed()
    long = write_bytes("bob", "SUBMIT web {"x".repeat(70_000)}\nSUBMIT web +a\n", 1s)
    expect long.bytes() == "ERR long\n" and long.is_closed()
    expect send("cy", "SUBMIT web +a") == "OK 1"
  })
}

test "the server won't start if one person could have two spellings" {
  with_server(() => {
    send_sigterm()
    since = checkpoint()
    start(["TOKENS=ann:{token_of("ann")},Ann:{token_of("Ann")}", "--listen", "127.0.0.1:8090"])
    expect since.exit_codes() == [2]
  })
}
