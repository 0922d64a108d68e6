// A change with a base is only published as the version just after it.
import server/scenarios { kill, move_clock, power_loss, set_disk_fault, wait, write_bytes }
import ./helpers {
  Standing, acceptances, ask_and_leave, bring_to, id_in, receive, restart, review, send, send_many,
  set_up_rivals, team, trio, with_server,
}

with scenarios

// ## Versions

test "a snapshot's history is in the order of publication, and names only those who approved" {
  with_server(() => {
    for i, snapshot in ["web", "Web", "web", "web"] {
      expect send("ann", "SUBMIT {snapshot} +a") == "OK {i + 1}"
    }

    expect id_in(send("di", "NEXT")) == 1
    for id in 2..=3 {
      for person in ["cy", "bob"] { review(person, id, "APPROVE", "looks right") }
    }

    review("bob", 4, "REJECT", "no")
    wait(62s)
    for person in ["bob", "cy"] { review(person, 1, "APPROVE") }

    if each(false, true) { power_loss() }
    restart()
    expect ["web", "Web", "we"].map(snapshot => send("di", "VERSION {snapshot}"))
      == ["OK 2", "OK 1", "OK 0"]
    expect send("di", "HISTORY web") == "OK 2\n1 3 ann cy bob\n2 1 ann bob cy"
    expect send("di", "HISTORY Web") == "OK 1\n1 2 ann cy bob"
  })
}

// ## Stale changes

test "only a snapshot's present version can be proposed against" {
  with_server(() => {
    expect send("ann", "PROPOSE web 1 +a") == "ERR stale"
    expect send("ann", "PROPOSE web 0 +a") == "OK 1"
    for person in ["bob", "cy"] { review(person, 1, "APPROVE") }
    for base in [0, 2, Int.max_value()] {
      expect send("di", "PROPOSE web {base} +b") == "ERR stale"
    }

    expect send("di", "PROPOSE web 1 +b") == "OK 2"
    expect send("di", "SHOW 2") == "OK 4\n2 web waiting 0\nauthor di\ndiff +b\nbase 1"
  })
}

test "any publication makes a rival stale for good, and its reviewer loses it" {
  with_server(() => {
    set_up_rivals(each("PROPOSE web 0 +a", "SUBMIT web +a"))
    is_held = each(false, true)
    if is_held { expect id_in(send("cy", "NEXT")) == 2 }
    expect send("ann", "SUBMIT web +c") == "OK 3"
    expect send("ann", "PROPOSE Web 0 +d") == "OK 4"
    restart()
    expect send("di", "APPROVE 1") == "OK published"

    // Any old deadline passes, and the change is read back from the log or from a snapshot.
    if each(false, true) { power_loss() }
    move_clock(1h)
    restart()
    for verdict in ["APPROVE 2", "REJECT 2 no"] {
      expect team.map(person => send(person, verdict)) == [
        "ERR unclaimed",
        "ERR judged",
        if is_held { "ERR stale" } else { "ERR unclaimed" },
        "ERR unclaimed",
      ]
    }

    expect send("ann", "WITHDRAW 2") == "ERR final"
    for line in ["SHOW 2", "WITHDRAW 2"] { expect send("cy", line) == "ERR missing" }
    expect send("ann", "SHOW 2") == "OK 5\n2 web stale 1\nauthor ann\ndiff +b\nbase 0\napproved bob"
    expect send("ann", "LIST 2") == "OK 2\n3 web waiting 0\n4 Web waiting 0"
    expect id_in(send("cy", "NEXT")) == 3
  })
}

test "a reviewer who was never sent a change isn't told that it went stale" {
  with_server(() => {
    set_up_rivals()
    ask_and_leave("cy")
    expect send("di", "APPROVE 1") == ""
    set_disk_fault(:ok)
    wait(5s)
    expect receive("di") == "OK published"
    expect send("cy", "APPROVE 2") == "ERR unclaimed"
    expect send("ann", "LIST 1") == "OK 1\n2 web stale 1"
  })
}

// ## Followers

test "wherever a change stands, only its author can follow it, and only if it can still lead" {
  with_server(trio, () => {
    standing = each(Standing.all)
    has_base = each(false, true)
    bring_to(standing, if has_base { "PROPOSE web 0 +a" } else { "SUBMIT web +a" })
    expect send("bob", "FOLLOW 1 +b") == "ERR missing"

    reply = send("ann", "FOLLOW 1 +b")
    if not has_base {
      expect reply == "ERR unversioned"
    } else if standing is :returned {
      expect reply == "ERR stale"
    } else {
      expect reply == "OK 2"
      restart(trio)
      stage = if standing is :published { "waiting" } else { "blocked" }
      expect send("ann", "SHOW 2")
        == "OK 5\n2 web {stage} 0\nauthor ann\ndiff +b\nbase 1\nfollows 1"
      expect (id_in(send("bob", "NEXT")) == 2) == (standing is :published)
    }
  })
}

test "a publication unblocks its own followers, oldest first, and they're then rivals" {
  with_server(() => {
    bring_to(:claimed_again, "PROPOSE web 0 +a")
    for i, followed in [1, 1, 2, 3] { expect send("ann", "FOLLOW {followed} +b") == "OK {i + 2}" }
    for person in ["di", "bob"] { expect send(person, "NEXT") == "" }

    expect write_bytes("cy", "APPROVE 1\n", 10ms).bytes() == "OK published\n"
    expect ["di", "bob"].map(person => id_in(write_bytes(person, "", 10ms).bytes().utf8_lossy()))
      == [2, 3]
    expect send("ann", "LIST 3") == "OK 2\n4 web blocked 0\n5 web blocked 0"

    expect send("bob", "APPROVE 3") == "OK waiting"
    review("cy", 3, "APPROVE")
    expect send("di", "APPROVE 2") == "ERR stale"
    expect send("ann", "LIST 1")
      == "OK 4\n2 web stale 0\n3 web published 2\n4 web stale 0\n5 web waiting 0"
  })
}

test "a withdrawal or a rejection makes only the changes on top of that one stale" {
  with_server(() => {
    for i, line in ["PROPOSE db 0 +a", "FOLLOW 1 +b", "FOLLOW 2 +c", "FOLLOW 1 +d"] {
      expect send("ann", line) == "OK {i + 1}"
    }

    expect send("ann", "WITHDRAW 2") == "OK withdrawn"
    expect send("ann", "LIST").lines()
      == ["OK 4", "1 db waiting 0", "2 db withdrawn 0", "3 db stale 0", "4 db blocked 0"]
    review("bob", 1, "REJECT", "no")
    expect send("ann", "LIST").lines()
      == ["OK 4", "1 db returned 0 bob no", "2 db withdrawn 0", "3 db stale 0", "4 db stale 0"]
    expect send("ann", "VERSION db") == "OK 0"
  })
}

test "a chain can fill a quota, and withdrawing its first change frees all of that" {
  with_server(() => {
    expect send("ann", "PROPOSE big 0 +a") == "OK 1"
    chain = List.filled_by(999, i => "FOLLOW {i + 1} +a\n").join("")
    expect send_many("ann", chain) == acceptances(999, first_id: 2)
    expect send("ann", "FOLLOW 1000 +a") == "ERR quota"
    expect send("ann", "PROPOSE big 5 +a") == "ERR stale"
    expect send("ann", "WITHDRAW 1") == "OK withdrawn"
    expect send("ann", "LIST 999") == "OK 1\n1000 big stale 0"
    expect send("ann", "PROPOSE big 0 +a") == "OK 1001"
  })
}

// ## One snapshot over time

// Each step is defined below, and carries on from the changes that the last one left.
test "on one desk, changes are published in the order of their bases, and the rest go stale" {
  with_server(claim_time: 15m, () => {
    propose_two_rival_chains()
    publish_one_of_the_rivals()
    publish_its_follower()
    fail_to_build_on_the_wrong_base()
    publish_a_change_without_a_base()
  })
}

fn propose_two_rival_chains() {
  for line in ["VERSION web", "HISTORY web"] { expect send("ann", line) == "OK 0" }
  expect send("ann", "PROPOSE web 0 -port=80 +port=443") == "OK 1"
  expect send("ann", "FOLLOW 1 -port=443 +port=8443") == "OK 2"
  expect send("ann", "PROPOSE web 0 -port=80 +port=81") == "OK 3"
  expect send("ann", "FOLLOW 3 +tls=off") == "OK 4"
  expect send("ann", "LIST").lines()
    == ["OK 4", "1 web waiting 0", "2 web blocked 0", "3 web waiting 0", "4 web blocked 0"]
  for id in [1, 3] { review("bob", id, "APPROVE") }
  expect write_bytes("bob", "NEXT 1\n", 2s).bytes() == "NONE\n"
}

fn publish_one_of_the_rivals() {
  expect id_in(send("cy", "NEXT")) == 1
  expect id_in(send("di", "NEXT")) == 3
  expect send("bob", "NEXT") == ""
  expect send("cy", "APPROVE 1") == "OK published"
  work = receive("bob")
  expect work.words().list() is ["CHANGE", "2", "web", "ann", _, "-port=443", "+port=8443"]
  expect ["di", "bob", "cy"].map(person => send(person, "APPROVE 3"))
    == ["ERR stale", "ERR judged", "ERR unclaimed"]

  kill()
  restart()
  expect send("ann", "LIST").lines()
    == ["OK 4", "1 web published 2", "2 web claimed 0 bob", "3 web stale 1", "4 web stale 0"]
  expect send("ann", "SHOW 4").lines()
    == ["OK 5", "4 web stale 0", "author ann", "diff +tls=off", "base 1", "follows 3"]
  expect send("di", "SHOW 3") == "ERR missing"
}

fn publish_its_follower() {
  expect send("bob", "APPROVE 2") == "OK waiting"
  review("di", 2, "APPROVE")
  expect send("cy", "VERSION web") == "OK 2"
  expect send("cy", "VERSION Web") == "OK 0"
  expect send("cy", "HISTORY web") == "OK 2\n1 1 ann bob cy\n2 2 ann bob di"
  expect send("cy", "HISTORY web 1") == "OK 1\n2 2 ann bob di"
  expect send("cy", "HISTORY web 9") == "OK 0"
  expect send("cy", "SHOW 2").lines() == [
    "OK 7",
    "2 web published 2",
    "author ann",
    "diff -port=443 +port=8443",
    "base 1",
    "follows 1",
    "approved bob",
    "approved di",
  ]
}

// Changes 1 and 2 have made version 2, and changes 3 and 4 are stale.
fn fail_to_build_on_the_wrong_base() {
  for line in ["PROPOSE web 1 +a", "PROPOSE web 3 +a", "FOLLOW 1 +a", "FOLLOW 3 +a"] {
    expect send("ann", line) == "ERR stale"
  }

  expect send("ann", "WITHDRAW 3") == "ERR final"
  for line in ["PROPOSE web 2", "PROPOSE web -1 +a", "FOLLOW 99", "VERSION web 1", "HISTORY"] {
    expect send("ann", line) == "ERR bad"
  }

  for line in ["PROPOSE web 2 +a", "FOLLOW 2 +a"] {
    expect send("ann", "{line}\u{200b}") == "ERR bad"
  }

  expect send("ann", "FOLLOW 99 +a") == "ERR missing"
  for id in 2..=3 { expect send("bob", "FOLLOW {id} +a") == "ERR missing" }
}

fn publish_a_change_without_a_base() {
  for i, line in ["SUBMIT web +x", "SUBMIT web +y", "FOLLOW 2 +z"] {
    expect send("ann", line) == "OK {i + 5}"
  }

  expect send("ann", "LIST 6") == "OK 1\n7 web waiting 0"
  expect send("ann", "FOLLOW 5 +z") == "ERR unversioned"
  for person in ["bob", "cy"] { review(person, 5, "APPROVE") }
  expect send("ann", "VERSION web") == "OK 3"
  expect send("ann", "LIST 4") == "OK 3\n5 web published 2\n6 web waiting 0\n7 web stale 0"
  expect send("ann", "SHOW 6") == "OK 3\n6 web waiting 0\nauthor ann\ndiff +y"
  expect send("ann", "WITHDRAW 6") == "OK withdrawn"
}
