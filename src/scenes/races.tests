// Clients send requests at the same moment.
import tasks
import server/scenarios { set_disk_fault, wait }
import ./helpers {
  bring_to, connect, hand_out, id_in, race, receive, send, set_up_rivals, submit_many, team,
  with_server,
}

with scenarios

test "when reviewers ask at once, exactly one gets the change" {
  with_server(() => {
    requests = [("ann", "SUBMIT web +a"), ("bob", "NEXT"), ("cy", "NEXT"), ("di", "NEXT")]
    replies = simulate(only: [], () => tasks.map(requests, ((person, text)) => send(person, text)))
    expect replies[0] == "OK 1"
    expect replies[1..].filter(reply => reply != "").map(reply => id_in(reply)) == [1]
  })
}

test "a reviewer who approves on two connections at once counts once" {
  with_server(() => {
    expect send("ann", "SUBMIT web +a") == "OK 1"
    connect("bob-again", "bob")
    simulate(only: [], () => {
      expect tasks.map(["bob", "bob-again"], name => id_in(send(name, "NEXT"))) == [1, 1]
      verdicts = tasks.map(["bob", "bob-again"], name => send(name, "APPROVE 1"))
      expect verdicts.sorted() == ["ERR judged", "OK waiting"]
    })

    expect send("ann", "LIST") == "OK 1\n1 web waiting 1"
  })
}

test "of a withdrawal and a second approval at once, exactly one succeeds" {
  with_server(() => {
    bring_to(:claimed_again)
    replies = race(("ann", "WITHDRAW 1"), ("cy", "APPROVE 1"))
    outcome = (replies, send("ann", "LIST"), send("di", "PUBLISHED"))
    expect outcome is (("OK withdrawn", "ERR withdrawn"), "OK 1\n1 web withdrawn 1", "OK 0")
      | (("ERR final", "OK published"), "OK 1\n1 web published 2", "OK 1\n1 1 web")
  })
}

test "of two rivals that get their second approvals at once, exactly one is published" {
  with_server(() => {
    set_up_rivals()
    expect id_in(send("cy", "NEXT")) == 2
    replies = race(("di", "APPROVE 1"), ("cy", "APPROVE 2"))
    listings = (send("ann", "LIST"), send("ann", "HISTORY web"))
    if replies is ("OK published", "ERR stale") {
      expect listings is ("OK 2\n1 web published 2\n2 web stale 1", "OK 1\n1 1 ann bob di")
    } else {
      expect replies is ("ERR stale", "OK published")
      expect listings is ("OK 2\n1 web stale 1\n2 web published 2", "OK 1\n1 2 ann bob cy")
    }
  })
}

test "a follower that's made as its change is decided is never left blocked" {
  with_server(() => {
    bring_to(:claimed_again, "PROPOSE web 0 +a")
    verdict = each("APPROVE 1", "REJECT 1 no")
    replies = race(("ann", "FOLLOW 1 +b"), ("cy", verdict))
    outcome = (replies, send("ann", "LIST 1"))
    expect outcome is (("OK 2", "OK published"), "OK 1\n2 web waiting 0")
      | (("OK 2", "OK returned"), "OK 1\n2 web stale 0")
      | (("ERR stale", "OK returned"), "OK 0")
  })
}

test "a proposal that's made as its snapshot moves on is refused or goes stale" {
  with_server(() => {
    bring_to(:claimed_again)
    replies = race(("di", "PROPOSE web 0 +b"), ("cy", "APPROVE 1"))
    outcome = (replies, send("di", "LIST"))
    expect outcome is (("OK 2", "OK published"), "OK 1\n2 web stale 0")
      | (("ERR stale", "OK published"), "OK 0")
  })
}

test "a reviewer who asks as a change is withdrawn either loses it or keeps their place" {
  with_server(() => {
    bring_to(:new)
    (reply, work) = race(("ann", "WITHDRAW 1"), ("bob", "NEXT"))
    expect reply == "OK withdrawn"
    if id_in(work) == 1 {
      expect send("bob", "APPROVE 1") == "ERR withdrawn"
      expect send("bob", "NEXT") == ""
    }

    expect send("cy", "NEXT") == ""
    expect send("ann", "SUBMIT web +b") == "OK 2"
    expect id_in(receive("bob")) == 2 and receive("cy") == ""
    expect send("ann", "LIST") == "OK 2\n1 web withdrawn 0\n2 web claimed 0 bob"
  })
}

test "of two handovers of one change at once, exactly one succeeds" {
  with_server(() => {
    bring_to(:new)
    connect("ann-again", "ann")
    replies = race(("ann", "HANDOVER 1 bob"), ("ann-again", "HANDOVER 1 cy"))
    expect replies is ("OK bob", "ERR missing") | ("ERR missing", "OK cy")
    author = if replies.0 == "OK bob" { "bob" } else { "cy" }
    expect team.filter(person => send(person, "LIST") != "OK 0") == [author]
  })
}

test "of a handover and a submission at once, exactly one gets the last of a quota" {
  with_server(() => {
    bring_to(:new)
    submit_many("bob", 999, first_id: 2)
    replies = race(("ann", "HANDOVER 1 bob"), ("bob", "SUBMIT db +e"))
    expect replies is ("OK bob", "ERR quota") | ("ERR quota", "OK 1001")
  })
}

test "of two submissions at once, exactly one gets the last of a quota that was handed out" {
  with_server(() => {
    submit_many("ann", 999, first_id: 1)
    hand_out(first_id: 1, count: 2)
    connect("ann-again", "ann")
    replies = race(("ann", "SUBMIT db +e"), ("ann-again", "PROPOSE db 0 +e"))
    expect replies is ("OK 1000", "ERR quota") | ("ERR quota", "OK 1000")
  })
}

test "a colleague who asks for work as they're handed a change gets it in only one of those ways" {
  with_server(() => {
    bring_to(:new)
    (reply, work) = race(("ann", "HANDOVER 1 bob"), ("bob", "NEXT"))
    if reply == "OK bob" {
      // He keeps his place in the line.
      expect work == "" and send("cy", "SUBMIT db +b") == "OK 2" and id_in(receive("bob")) == 2
    } else {
      expect reply == "ERR reviewer" and id_in(work) == 1
    }
  })
}

test "a change that's handed over as it's published has one author in every listing" {
  with_server(() => {
    bring_to(:claimed_again)
    (reply, verdict) = race(("ann", "HANDOVER 1 di"), ("cy", "APPROVE 1"))
    expect verdict == "OK published" and reply is "OK di" | "ERR final"
    author = if reply == "OK di" { "di" } else { "ann" }
    expect send("bob", "HISTORY web") == "OK 1\n1 1 {author} bob cy"
    expect team.filter(person => send(person, "LIST") != "OK 0") == [author]
  })
}

test "a reviewer whose offer no longer stands keeps their place in the line" {
  with_server(() => {
    expect send("ann", "SUBMIT web +a") == "OK 1"
    expect id_in(send("bob", "NEXT")) == 1
    connect("bob-again", "bob")

    // While the disk holds up the offer of the change that he has, Bob rejects it.
    set_disk_fault(:slow(10s))
    expect send("cy", "APPROVE 1") == ""
    for person in ["bob-again", "di"] { expect send(person, "NEXT") == "" }
    expect send("bob", "REJECT 1 no") == ""
    set_disk_fault(:ok)
    wait(10s)

    expect send("ann", "SUBMIT web +b") == "OK 2"
    expect id_in(receive("bob-again")) == 2 and receive("di") == ""
  })
}
