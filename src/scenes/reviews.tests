// Reviewers wait in line for a change, and judge it before their deadline.
import random
import time
import server/scenarios {
  checkpoint, close, move_clock, power_loss, send_sigterm, set_disk_fault, wait, write_bytes,
}
import ./helpers {
  bring_to, change_team, connect, id_in, receive, restart, send, send_many, team, with_server,
}

with scenarios

// ## Waiting for work

test "a reviewer blocks until there's a change, and gets it with their deadline" {
  with_server(() => {
    expect send("bob", each("NEXT", "NEXT {Int.max_value()}")) == ""
    wait(5m)
    submitted_at = Moment.from_ms(checkpoint().at)
    expect send("ann", "SUBMIT prod/web  -port 80 +port 443") == "OK 1"

    (deadline, diff) = receive("bob").trim_prefix("CHANGE 1 prod/web ann ").cut(' ')
    expect diff == " -port 80 +port 443"
    expect time.parse(deadline) is some(moment) and 1m <= moment - submitted_at < 1m + 100ms
  })
}

test "reviewers are served in arrival order, and an author who's passed over keeps their place" {
  with_server(() => {
    for person in ["ann", "di", "bob", "cy"] { expect send(person, "NEXT") == "" }
    connect("ann-submits", "ann")
    connect("di-submits", "di")

    expect send("ann-submits", "SUBMIT web +a") == "OK 1"
    expect team.map(person => id_in(receive(person))) == [none, none, none, 1]
    expect send("di-submits", "SUBMIT web +b") == "OK 2"
    expect team.map(person => id_in(receive(person))) == [2, none, none, none]
    expect send("di-submits", "SUBMIT web +c") == "OK 3"
    expect team.map(person => id_in(receive(person))) == [none, 3, none, none]
  })
}

test "a wait that times out, hangs up or is stopped takes nothing, then or later" {
  with_server(() => {
    connect("leaver", "cy")
    expect send("leaver", "NEXT") == ""
    close("leaver")
    expect send("bob", "NEXT 2") == ""
    wait(1s)
    expect receive("bob") == "NONE"
    expect send("ann", "SUBMIT web +a") == "OK 1"

    expect send("ann", "NEXT") == ""
    since = checkpoint()
    send_sigterm()

    // server/waiters looks once a second for a shutdown.
    expect since.exit_codes() == [0] and checkpoint().at - since.at < 1200
    expect receive("ann") == "NONE"

    restart()
    expect id_in(send("di", "NEXT")) == 1
  })
}

test "a claim outlasts its connection and the server, and asking again gives the same reply" {
  with_server(() => {
    for id in 1..=2 { expect send("ann", "SUBMIT web +a") == "OK {id}" }
    reply = send("bob", "NEXT")
    expect id_in(reply) == 1

    if each(false, true) { power_loss() }
    restart()
    expect id_in(send("cy", "NEXT")) == 2
    expect send("di", "NEXT") == ""
    expect send("bob", "NEXT") == reply
  })
}

// ## Verdicts

test "a second reviewer's approval publishes a change, and the first can't give both" {
  with_server(() => {
    expect send("ann", "SUBMIT web +a") == "OK 1"
    expect id_in(send("bob", "NEXT")) == 1
    for person in ["ann", "cy"] { expect send(person, "APPROVE 1") == "ERR unclaimed" }

    connect("bob-again", "bob")
    expect send("bob", "APPROVE 1") == "OK waiting"
    expect send("bob-again", "APPROVE 1") == "ERR judged"
    expect send("bob-again", "NEXT") == ""

    expect id_in(send("cy", "NEXT")) == 1
    expect send("cy", "APPROVE 2") == "ERR missing"
    expect send("cy", "APPROVE 1 fine by me") == "OK published"
    expect send("di", "NEXT") == "" and receive("bob-again") == ""
  })
}

test "an approval passes a change to the next in line, and a rejection doesn't" {
  with_server(() => {
    expect send("ann", "SUBMIT web +a") == "OK 1"
    expect id_in(send("bob", "NEXT")) == 1
    for person in ["cy", "di"] { expect send(person, "NEXT") == "" }

    expect send("bob", "APPROVE 1") == "OK waiting"
    expect id_in(receive("cy")) == 1
    expect send("cy", "REJECT 1 wrong port") == "OK returned"
    expect receive("di") == ""
  })
}

// ## Deadlines

test "a reviewer who goes quiet loses the change to the next, and never gets it again" {
  with_server(() => {
    expect send("ann", "SUBMIT web +a") == "OK 1"
    expect id_in(send("bob", "NEXT")) == 1
    expect send("cy", "NEXT") == ""
    wait(57s)
    expect receive("cy") == ""
    wait(2s)
    expect id_in(receive("cy")) == 1

    expect send("bob", "APPROVE 1") == "ERR expired"
    expect send("cy", "APPROVE 1") == "OK waiting"
    restart()
    expect send("bob", "NEXT") == ""
    expect id_in(send("di", "NEXT")) == 1
  })
}

test "a deadline passes while the server is down" {
  with_server(() => {
    for id in 1..=2 { expect send("ann", "SUBMIT web +a") == "OK {id}" }
    expect id_in(send("bob", "NEXT")) == 1
    power_loss()
    wait(2m)
    restart()
    expect id_in(send("bob", "NEXT")) == 2
    expect send("bob", "APPROVE 1") == "ERR expired"
    expect id_in(send("cy", "NEXT")) == 1
  })
}

test "a reviewer whose deadline has just passed isn't passed over for the next change" {
  with_server(() => {
    expect send("ann", "SUBMIT web +a") == "OK 1"
    expect id_in(send("bob", "NEXT")) == 1
    power_loss()
    wait(2m)
    restart()
    for person in ["bob", "ann"] { expect write_bytes(person, "NEXT\n", 10ms).bytes() == "" }
    expect send("cy", "SUBMIT web +b") == "OK 2"
    expect id_in(receive("bob")) == 2
  })
}

type Past = approved | timed_out | timed_out_just_now | timed_out_while_down

test "whatever their past, each change goes to the first in line who may review it" (
  past: Past,
  seed: u64,
) {
  var rng = random.new(seed), line = copy team
  rng.shuffle(edit line)
  second_author = team[rng.below(team.size)]
  with_server(() => {
    expect send("ann", "SUBMIT web +a") == "OK 1"
    expect id_in(send("bob", "NEXT")) == 1
    match past {
      :approved => expect send("bob", "APPROVE 1") == "OK waiting"
      :timed_out => wait(62s)
      :timed_out_just_now => move_clock(1m)
      :timed_out_while_down => {
        power_loss()
        move_clock(1m)
        restart()
      }
    }

    connect("author", second_author)
    expect send("author", "SUBMIT web +b") == "OK 2"
    replies = line.map(person => write_bytes(person, "NEXT\n", 10ms).bytes().utf8_lossy())

    first = line.find_where(person => person != "ann" and person != "bob")
    second = line.find_where(person => person != second_author and line.find(person) != first)
    for place, person in line {
      expected: Int? = if place == first { 1 } else if place == second { 2 } else { none }
      expect id_in(replies[place] + receive(person)) == expected
    }
  })
}

test "an idle server writes nothing, and keeps a silent reviewer's connection" {
  with_server(() => {
    set_disk_fault(:full, optional: true)
    since = checkpoint()
    wait(5m)
    expect since.log_lines() == []
    expect send("bob", "NEXT") == ""
    set_disk_fault(:ok)
    expect send("ann", "SUBMIT web +a") == "OK 1"
    expect id_in(receive("bob")) == 1
  })
}

// ## When the team changes

test "someone who's renamed is a new person, who may review their old change" {
  with_server(claim_time: 15m, () => {
    bring_to(:approved)
    change_team(team, ["anne", "cy", "di"], 15m)
    expect send("anne", "LIST") == "OK 0"
    expect send("anne", "WITHDRAW 1") == "ERR missing"
    expect id_in(send("anne", "NEXT")) == 1
    expect send("anne", "APPROVE 1") == "OK published"
    expect send("anne", "HISTORY web") == "OK 1\n1 1 ann bob anne"
  })
}

test "a claim stands when its reviewer is removed, and a shorter claim time doesn't end it" {
  with_server(claim_time: 15m, () => {
    bring_to(:new)
    expect id_in(send("bob", "NEXT")) == 1
    change_team(team, ["ann", "cy", "di"], 1s)
    expect send_many("cy", "NEXT 3\n") == "NONE\n"
    expect send("ann", "LIST") == "OK 1\n1 web claimed 0 bob"
  })
}

test "a reviewer can reject the change of an author who has been removed" {
  with_server(() => {
    bring_to(:new)
    change_team(team, ["bob", "cy", "di"])
    expect id_in(send("bob", "NEXT")) == 1
    expect send("bob", "REJECT 1 ann has left") == "OK returned"
  })
}
