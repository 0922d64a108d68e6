// These tests run the real main on a simulated network, disk and clock.
import fake_net
import random
import tasks
import time
import server/listener
import server/scenarios {
  checkpoint, close, move_clock, power_loss, send_sigterm, set_disk_fault, start, wait, write_bytes,
}
import ./scenes/helpers {
  connect, id_in, quintet, receive, restart, send, settings_for, team, token_of, with_server,
}

with scenarios

test "submissions are numbered, and are kept through a power failure and a shutdown" {
  with_server(() => {
    expect send("ann", "SUBMIT web +a") == "OK 1"
    expect send("bob", "SUBMIT web") == "ERR bad"

    power_loss()
    restart()
    expect send("bob", "SUBMIT web +b") == "OK 2"

    restart()
    expect send("ann", "SUBMIT web +c") == "OK 3"
  })
}

test "nothing is run for a client without a valid token" {
  with_server(() => {
    first_line = each("AUTH wrong", "AUTH ", "AUTH ann", "SUBMIT web +a")
    reply = write_bytes("stranger", "{first_line}\nSUBMIT web +a\n", 1s)
    expect reply.bytes() == "ERR auth\n" and reply.is_closed()
    expect send("ann", "SUBMIT web +a") == "OK 1"
  })
}

test "a line that's too long or isn't a command closes the connection" {
  with_server(() => {
    unknown = write_bytes("ann", "HELLO\nSUBMIT web +a\n", 1s)
    expect unknown.bytes() == "ERR unknown\n" and unknown.is_closed()
    long = write_bytes("bob", "SUBMIT web {"x".repeat(70_000)}\nSUBMIT web +a\n", 1s)
    expect long.bytes() == "ERR long\n" and long.is_closed()
    expect send("cy", "SUBMIT web +a") == "OK 1"
  })
}

test "a diff can't hold a hidden character, though a reason can" {
  with_server(() => {
    for hidden in ["\u{200b}", "\u{ad}", "\u{fe0f}", "\u{e0041}"] {
      expect send("bob", "SUBMIT acl +deny=mal{hidden}lory") == "ERR bad"
    }

    expect send("bob", "SUBMIT acl +name=é✓") == "OK 1"
    expect id_in(send("cy", "NEXT")) == 1
    expect send("cy", "REJECT 1 n\u{200c}o") == "OK returned"
  })
}

test "the server won't start if one person could have two spellings" {
  with_server(() => {
    send_sigterm()
    since = checkpoint()
    start(["TOKENS=ann:{token_of("ann")},Ann:{token_of("Ann")}", "--listen", "127.0.0.1:8090"])
    expect since.exit_codes() == [2]
  })
}

// ## The minute to sign in

// Waits until this long after `since`.
fn wait_until(since: scenarios.Checkpoint, time: Duration) {
  wait(time - Duration.from_ms(checkpoint().at - since.at))
}

test "the minute to sign in doesn't start again when a client begins its line" {
  with_server(quintet, 15m, () => {
    since = checkpoint()
    for name in ["prompt", "slow"] { expect write_bytes(name, "", 10ms).bytes() == "" }
    wait_until(since, 55s)
    for name in ["prompt", "slow"] { expect write_bytes(name, "AUTH ", 10ms).bytes() == "" }
    wait_until(since, 57s)
    expect send("prompt", token_of("ann")) == "OK ann"

    wait_until(since, 62s)
    reply = write_bytes("slow", "", 10ms)
    expect reply.bytes() == "" and reply.is_closed()
    wait_until(since, 130s)
    expect send("prompt", "VERSION web") == "OK 0"
  })
}

test "however late a client signed in, it may then be silent, and has a minute for a line" {
  with_server(() => {
    expect write_bytes("slow", "AUTH ", 10ms).bytes() == ""
    wait(each(0s, 58s))
    expect send("slow", token_of("ann")) == "OK ann"
    wait(each(0s, 5m))
    expect write_bytes("slow", "LIST", 10ms).bytes() == ""
    pause = each(59s, 61s)
    wait(pause)
    reply = write_bytes("slow", "\n", 1s)
    expect reply.bytes() == if pause < 1m { "OK 0\n" } else { "" }
    expect reply.is_closed() == (pause > 1m)
  })
}

// ## Many connections

// Signs in on `count` new connections, named `{prefix}0` and so on.
fn connect_many(prefix: Str, person: Str, token: Str, count: Size) {
  for i in 0..count { expect send("{prefix}{i}", "AUTH {token}") == "OK {person}" }
}

fn expect_busy(person: Str) {
  reply = write_bytes("refused", "AUTH {token_of(person)}\nSUBMIT web +a\n", 1s)
  expect reply.bytes() == "ERR busy\n" and reply.is_closed()
  close("refused")
}

test "a person may have 100 connections across their tokens, and one that ends makes room" {
  scenarios.run(main, autostart: false, () => {
    start(settings_for(quintet + ["ann"], 15m))
    connect_many("first", "ann", token_of("ann"), 50)
    connect_many("second", "ann", token_of("ann") + "x", 50)
    for _ in 0..30 { expect_busy("ann") }
    connect("bob", "bob")
    for i in 0..50 {
      for prefix in ["first", "second"] { expect send("{prefix}{i}", "VERSION web") == "OK 0" }
    }

    expect send("first0", "NEXT") == ""
    close("first0")
    wait(1s)
    connect("after-hang-up", "ann")
    expect_busy("ann")

    unknown = write_bytes("second0", "HELLO\n", 1s)
    expect unknown.bytes() == "ERR unknown\n" and unknown.is_closed()
    wait(1s)
    connect("after-unknown", "ann")
    expect_busy("ann")
    expect send("after-unknown", "LIST") == "OK 0"
  })
}

type Exit =
  | stay
  | keep_waiting
  | hang_up
  | hang_up_waiting
  | hang_up_saving
  | hang_up_in_line
  | unknown_line
  | long_line
  | unfinished_line
  | stop_reading

fn begin_exit(connection: Str, exit: Exit) {
  sent = match exit {
    :stay | :hang_up => ""
    :keep_waiting | :hang_up_waiting => "NEXT\n"
    :hang_up_saving => "SUBMIT web +a\n"
    :hang_up_in_line | :unfinished_line => "LIST"
    :unknown_line => "HELLO\n"
    :long_line => "x".repeat(70_000)
    :stop_reading => "SHOW 1\n".repeat(5)
  }

  expect write_bytes(connection, sent, 100ms).bytes() == match exit {
    :unknown_line => "ERR unknown\n"
    :long_line => "ERR long\n"
    else => ""
  }

  if exit is :hang_up | :hang_up_waiting | :hang_up_saving | :hang_up_in_line { close(connection) }
}

test "however a person's connections end, they can have exactly 100, and others still get in" (
  exits: [Exit; 3],
) {
  with_server(["ann", "bob"], () => {
    expect send("ann", "SUBMIT web {"+".repeat(60_000)}") == "OK 1"
    connect_many("ann", "ann", token_of("ann"), 99)

    // This holds up replies until the clients have stopped listening for them.
    set_disk_fault(:slow(5s))
    expect send("ann", "SUBMIT web +a") == ""
    for i, exit in exits { begin_exit("ann{i}", exit) }
    set_disk_fault(:ok)
    wait(70s)

    ended = exits.count(exit => exit is not :stay | :keep_waiting)
    replies = tasks.map_index(5, i => send("late{i}", "AUTH {token_of("ann")}"))
    expect replies.sorted().map(reply => reply[..])
      == List.filled(5 - ended, "ERR busy") + List.filled(ended, "OK ann")
    connect("bob-again", "bob")
  })
}

test "a reset frees the places of a person's connections, whatever they were doing" {
  with_server(["ann"], () => {
    connect_many("early", "ann", token_of("ann"), 99)
    for i, exit in [Exit.keep_waiting, Exit.unfinished_line] { begin_exit("early{i}", exit) }
    fake_net.reset_connections()
    wait(1s)
    connect_many("late", "ann", token_of("ann"), 100)
    expect_busy("ann")
  })
}

// Sends a first line from an Internet address, whose wrong tokens are limited.
fn send_from_outside(line: Str) -> Text {
  fake_net.at("8.8.8.8")
  :ok(socket) = Net.connect("127.0.0.1", scenarios.port) else panic("it's listening")
  var connection = listener.wrap_outgoing(socket.id(), 1s)
  connection.send("{line}\n")
  connection.read_line(100).utf8_lossy()
}

test "being refused for too many connections doesn't count as a wrong token" {
  with_server(["ann"], () => {
    connect_many("ann", "ann", token_of("ann"), 99)
    for _ in 0..40 {
      expect send_from_outside("AUTH {token_of("ann")}") == "ERR busy"
    }

    for _ in 0..30 { expect send_from_outside("AUTH wrong") == "ERR auth" }
    expect List.filled_by(10, _ => send_from_outside("AUTH wrong")).has("ERR busy")
  })
}

// ## Waiting for work

test "a reviewer blocks until there's a change, and gets it with their deadline" {
  with_server(() => {
    expect send("bob", each("NEXT", "NEXT {Int.max_value()}")) == ""
    wait(5m)
    submitted_at = Moment.from_ms(checkpoint().at)
    expect send("ann", "SUBMIT prod/web  -port 80 +port 443") == "OK 1"

    (deadline, diff) = receive("bob").trim_prefix("CHANGE 1 prod/web ann ").cut(' ')
    expect diff == " -port 80 +port 443"
    expect time.parse(deadline) is some(moment) and 1m <= moment - submitted_at < 1m + 100ms
  })
}

test "reviewers are served in arrival order, and an author who's passed over keeps their place" {
  with_server(() => {
    for person in ["ann", "di", "bob", "cy"] { expect send(person, "NEXT") == "" }
    connect("ann-submits", "ann")
    connect("di-submits", "di")

    expect send("ann-submits", "SUBMIT web +a") == "OK 1"
    expect team.map(person => id_in(receive(person))) == [none, none, none, 1]
    expect send("di-submits", "SUBMIT web +b") == "OK 2"
    expect team.map(person => id_in(receive(person))) == [2, none, none, none]
    expect send("di-submits", "SUBMIT web +c") == "OK 3"
    expect team.map(person => id_in(receive(person))) == [none, 3, none, none]
  })
}

test "a wait that times out, hangs up or is stopped takes nothing, then or later" {
  with_server(() => {
    connect("leaver", "cy")
    expect send("leaver", "NEXT") == ""
    close("leaver")
    expect send("bob", "NEXT 2") == ""
    wait(1s)
    expect receive("bob") == "NONE"
    expect send("ann", "SUBMIT web +a") == "OK 1"

    expect send("ann", "NEXT") == ""
    since = checkpoint()
    send_sigterm()

    // server/waiters looks once a second for a shutdown.
    expect since.exit_codes() == [0] and checkpoint().at - since.at < 1200
    expect receive("ann") == "NONE"

    restart()
    expect id_in(send("di", "NEXT")) == 1
  })
}

test "a claim outlasts its connection and the server, and asking again gives the same reply" {
  with_server(() => {
    for id in 1..=2 { expect send("ann", "SUBMIT web +a") == "OK {id}" }
    reply = send("bob", "NEXT")
    expect id_in(reply) == 1

    if each(false, true) { power_loss() }
    restart()
    expect id_in(send("cy", "NEXT")) == 2
    expect send("di", "NEXT") == ""
    expect send("bob", "NEXT") == reply
  })
}

// ## Verdicts

test "a second reviewer's approval publishes a change, and the first can't give both" {
  with_server(() => {
    expect send("ann", "SUBMIT web +a") == "OK 1"
    expect id_in(send("bob", "NEXT")) == 1
    for person in ["ann", "cy"] { expect send(person, "APPROVE 1") == "ERR unclaimed" }

    connect("bob-again", "bob")
    expect send("bob", "APPROVE 1") == "OK waiting"
    expect send("bob-again", "APPROVE 1") == "ERR judged"
    expect send("bob-again", "NEXT") == ""

    expect id_in(send("cy", "NEXT")) == 1
    expect send("cy", "APPROVE 2") == "ERR missing"
    expect send("cy", "APPROVE 1 fine by me") == "OK published"
    expect send("di", "NEXT") == "" and receive("bob-again") == ""
  })
}

test "an approval passes a change to the next in line, and a rejection doesn't" {
  with_server(() => {
    expect send("ann", "SUBMIT web +a") == "OK 1"
    expect id_in(send("bob", "NEXT")) == 1
    for person in ["cy", "di"] { expect send(person, "NEXT") == "" }

    expect send("bob", "APPROVE 1") == "OK waiting"
    expect id_in(receive("cy")) == 1
    expect send("cy", "REJECT 1 wrong port") == "OK returned"
    expect receive("di") == ""
  })
}

// ## Deadlines

test "a reviewer who goes quiet loses the change to the next, and never gets it again" {
  with_server(() => {
    expect send("ann", "SUBMIT web +a") == "OK 1"
    expect id_in(send("bob", "NEXT")) == 1
    expect send("cy", "NEXT") == ""
    wait(57s)
    expect receive("cy") == ""
    wait(2s)
    expect id_in(receive("cy")) == 1

    expect send("bob", "APPROVE 1") == "ERR expired"
    expect send("cy", "APPROVE 1") == "OK waiting"
    restart()
    expect send("bob", "NEXT") == ""
    expect id_in(send("di", "NEXT")) == 1
  })
}

test "a deadline passes while the server is down" {
  with_server(() => {
    for id in 1..=2 { expect send("ann", "SUBMIT web +a") == "OK {id}" }
    expect id_in(send("bob", "NEXT")) == 1
    power_loss()
    wait(2m)
    restart()
    expect id_in(send("bob", "NEXT")) == 2
    expect send("bob", "APPROVE 1") == "ERR expired"
    expect id_in(send("cy", "NEXT")) == 1
  })
}

test "a reviewer whose deadline has just passed isn't passed over for the next change" {
  with_server(() => {
    expect send("ann", "SUBMIT web +a") == "OK 1"
    expect id_in(send("bob", "NEXT")) == 1
    power_loss()
    wait(2m)
    restart()
    for person in ["bob", "ann"] { expect write_bytes(person, "NEXT\n", 10ms).bytes() == "" }
    expect send("cy", "SUBMIT web +b") == "OK 2"
    expect id_in(receive("bob")) == 2
  })
}

type Past = approved | timed_out | timed_out_just_now | timed_out_while_down

test "whatever their past, each change goes to the first in line who may review it" (
  past: Past,
  seed: u64,
) {
  var rng = random.new(seed), line = copy team
  rng.shuffle(edit line)
  second_author = team[rng.below(team.size)]
  with_server(() => {
    expect send("ann", "SUBMIT web +a") == "OK 1"
    expect id_in(send("bob", "NEXT")) == 1
    match past {
      :approved => expect send("bob", "APPROVE 1") == "OK waiting"
      :timed_out => wait(62s)
      :timed_out_just_now => move_clock(1m)
      :timed_out_while_down => {
        power_loss()
        move_clock(1m)
        restart()
      }
    }

    connect("author", second_author)
    expect send("author", "SUBMIT web +b") == "OK 2"
    replies = line.map(person => write_bytes(person, "NEXT\n", 10ms).bytes().utf8_lossy())

    first = line.find_where(person => person != "ann" and person != "bob")
    second = line.find_where(person => person != second_author and line.find(person) != first)
    for place, person in line {
      expected: Int? = if place == first { 1 } else if place == second { 2 } else { none }
      expect id_in(replies[place] + receive(person)) == expected
    }
  })
}

test "an idle server writes nothing, and keeps a silent reviewer's connection" {
  with_server(() => {
    set_disk_fault(:full, optional: true)
    since = checkpoint()
    wait(5m)
    expect since.log_lines() == []
    expect send("bob", "NEXT") == ""
    set_disk_fault(:ok)
    expect send("ann", "SUBMIT web +a") == "OK 1"
    expect id_in(receive("bob")) == 1
  })
}
