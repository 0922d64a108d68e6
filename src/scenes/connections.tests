// Signing in, and how many connections a person may have.
import fake_net
import tasks
import server/listener
import server/scenarios { checkpoint, close, set_disk_fault, start, wait, write_bytes }
import ../main
import ./helpers { connect, quintet, send, settings_for, token_of, with_server }

with scenarios

// ## Tokens

test "nothing is run for a client without a valid token" {
  with_server(() => {
    first_line = each("AUTH wrong", "AUTH ", "AUTH ann", "SUBMIT web +a")
    reply = write_bytes("stranger", "{first_line}\nSUBMIT web +a\n", 1s)
    expect reply.bytes() == "ERR auth\n" and reply.is_closed()
    expect send("ann", "SUBMIT web +a") == "OK 1"
  })
}

test "a token that's too long can't sign in, but its owner is still one of the team" {
  scenarios.run(main.main, autostart: false, () => {
    longest = "b".repeat(1019)
    too_long = "c".repeat(1100)
    start([
      "TOKENS=ann:{token_of("ann")},bob:{longest},cy:{too_long}",
      "--listen",
      "127.0.0.1:8090",
    ])
    expect send("bob", "AUTH {longest}") == "OK bob"
    reply = write_bytes("cy", "AUTH {too_long}\n", 1s)
    expect reply.bytes() == "ERR long\n" and reply.is_closed()

    // Without cy, this would be stuck.
    connect("ann", "ann")
    expect send("ann", "SUBMIT web +a") == "OK 1"
    expect send("ann", "LIST") == "OK 1\n1 web waiting 0"
  })
}

// ## The minute to sign in

// Waits until this long after `since`.
fn wait_until(since: scenarios.Checkpoint, time: Duration) {
  wait(time - Duration.from_ms(checkpoint().at - since.at))
}

test "the minute to sign in doesn't start again when a client begins its line" {
  with_server(quintet, 15m, () => {
    since = checkpoint()
    for name in ["prompt", "slow"] { expect write_bytes(name, "", 10ms).bytes() == "" }
    wait_until(since, 55s)
    for name in ["prompt", "slow"] { expect write_bytes(name, "AUTH ", 10ms).bytes() == "" }
    wait_until(since, 57s)
    expect send("prompt", token_of("ann")) == "OK ann"

    wait_until(since, 62s)
    reply = write_bytes("slow", "", 10ms)
    expect reply.bytes() == "" and reply.is_closed()
    wait_until(since, 130s)
    expect send("prompt", "VERSION web") == "OK 0"
  })
}

test "however late a client signed in, it may then be silent, and has a minute for a line" {
  with_server(() => {
    expect write_bytes("slow", "AUTH ", 10ms).bytes() == ""
    wait(each(0s, 58s))
    expect send("slow", token_of("ann")) == "OK ann"
    wait(each(0s, 5m))
    expect write_bytes("slow", "LIST", 10ms).bytes() == ""
    pause = each(59s, 61s)
    wait(pause)
    reply = write_bytes("slow", "\n", 1s)
    expect reply.bytes() == if pause < 1m { "OK 0\n" } else { "" }
    expect reply.is_closed() == (pause > 1m)
  })
}

// ## Many connections

// Signs in on `count` new connections, named `{prefix}0` and so on.
fn connect_many(prefix: Str, person: Str, token: Str, count: Size) {
  for i in 0..count { expect send("{prefix}{i}", "AUTH {token}") == "OK {person}" }
}

fn expect_busy(person: Str) {
  reply = write_bytes("refused", "AUTH {token_of(person)}\nSUBMIT web +a\n", 1s)
  expect reply.bytes() == "ERR busy\n" and reply.is_closed()
  close("refused")
}

test "a person may have 100 connections across their tokens, and one that ends makes room" {
  scenarios.run(main.main, autostart: false, () => {
    start(settings_for(quintet + ["ann"], 15m))
    connect_many("first", "ann", token_of("ann"), 50)
    connect_many("second", "ann", token_of("ann") + "x", 50)
    for _ in 0..30 { expect_busy("ann") }
    connect("bob", "bob")
    for i in 0..50 {
      for prefix in ["first", "second"] { expect send("{prefix}{i}", "VERSION web") == "OK 0" }
    }

    expect send("first0", "NEXT") == ""
    close("first0")
    wait(1s)
    connect("after-hang-up", "ann")
    expect_busy("ann")

    unknown = write_bytes("second0", "HELLO\n", 1s)
    expect unknown.bytes() == "ERR unknown\n" and unknown.is_closed()
    wait(1s)
    connect("after-unknown", "ann")
    expect_busy("ann")
    expect send("after-unknown", "LIST") == "OK 0"
  })
}

type Exit =
  | stay
  | keep_waiting
  | hang_up
  | hang_up_waiting
  | hang_up_saving
  | hang_up_in_line
  | unknown_line
  | long_line
  | unfinished_line
  | stop_reading

fn begin_exit(connection: Str, exit: Exit) {
  sent = match exit {
    :stay | :hang_up => ""
    :keep_waiting | :hang_up_waiting => "NEXT\n"
    :hang_up_saving => "SUBMIT web +a\n"
    :hang_up_in_line | :unfinished_line => "LIST"
    :unknown_line => "HELLO\n"
    :long_line => "x".repeat(70_000)
    :stop_reading => "SHOW 1\n".repeat(5)
  }

  expect write_bytes(connection, sent, 100ms).bytes() == match exit {
    :unknown_line => "ERR unknown\n"
    :long_line => "ERR long\n"
    else => ""
  }

  if exit is :hang_up | :hang_up_waiting | :hang_up_saving | :hang_up_in_line { close(connection) }
}

test "however a person's connections end, they can have exactly 100, and others still get in" (
  exits: [Exit; 3],
) {
  with_server(["ann", "bob"], () => {
    expect send("ann", "SUBMIT web {"+".repeat(60_000)}") == "OK 1"
    connect_many("ann", "ann", token_of("ann"), 99)

    // This holds up replies until the clients have stopped listening for them.
    set_disk_fault(:slow(5s))
    expect send("ann", "SUBMIT web +a") == ""
    for i, exit in exits { begin_exit("ann{i}", exit) }
    set_disk_fault(:ok)
    wait(70s)

    ended = exits.count(exit => exit is not :stay | :keep_waiting)
    replies = tasks.map_index(5, i => send("late{i}", "AUTH {token_of("ann")}"))
    expect replies.sorted().map(reply => reply[..])
      == List.filled(5 - ended, "ERR busy") + List.filled(ended, "OK ann")
    connect("bob-again", "bob")
  })
}

test "a reset frees the places of a person's connections, whatever they were doing" {
  with_server(["ann"], () => {
    connect_many("early", "ann", token_of("ann"), 99)
    for i, exit in [Exit.keep_waiting, Exit.unfinished_line] { begin_exit("early{i}", exit) }
    fake_net.reset_connections()
    wait(1s)
    connect_many("late", "ann", token_of("ann"), 100)
    expect_busy("ann")
  })
}

// Sends a first line from an Internet address, whose wrong tokens are limited.
fn send_from_outside(line: Str) -> Text {
  fake_net.at("8.8.8.8")
  :ok(socket) = Net.connect("127.0.0.1", scenarios.port) else panic("it's listening")
  var connection = listener.wrap_outgoing(socket.id(), 1s)
  connection.send("{line}\n")
  connection.read_line(100).utf8_lossy()
}

test "being refused for too many connections doesn't count as a wrong token" {
  with_server(["ann"], () => {
    connect_many("ann", "ann", token_of("ann"), 99)
    for _ in 0..40 {
      expect send_from_outside("AUTH {token_of("ann")}") == "ERR busy"
    }

    for _ in 0..30 { expect send_from_outside("AUTH wrong") == "ERR auth" }
    expect List.filled_by(10, _ => send_from_outside("AUTH wrong")).has("ERR busy")
  })
}
