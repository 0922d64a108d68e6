// Whatever the server confirms survives crashes and disk faults.
import server/scenarios { power_loss, wait }
import ./helpers { bring_to, id_in, restart, review, send, set_up_rivals, with_server }

with scenarios

test "whatever fails, a confirmed submission is kept, and one that was refused isn't" {
  with_server(() => {
    reply = simulate(() => send("ann", "SUBMIT web +a"))
    power_loss()
    restart()
    listed = send("ann", "LIST")
    was_kept = listed == "OK 1\n1 web waiting 0" and reply != "ERR down"
    expect was_kept or (listed == "OK 0" and reply != "OK 1")
  })
}

test "whatever fails, a change that was sent stays with its reviewer, and a verdict is kept" {
  with_server(() => {
    expect send("ann", "SUBMIT web +a") == "OK 1"
    review("bob", 1, "APPROVE")
    (work, verdict) = simulate(() => (send("cy", "NEXT"), send("cy", "APPROVE 1")))
    power_loss()
    restart()

    reviews = send("ann", "SHOW 1").lines()
    expect reviews.has("approved bob")
    is_published = send("di", "PUBLISHED") == "OK 1\n1 1 web"
    expect is_published == reviews.has("approved cy")
    if verdict == "OK published" { expect is_published }
    if id_in(work) == 1 and not is_published {
      expect reviews[1] == "1 web claimed 1 cy" or reviews.has("timed-out cy")
    }

    // The desk still works, so the change can be finished.
    if not is_published {
      wait(62s)
      review("di", 1, "APPROVE")
      expect send("di", "PUBLISHED") == "OK 1\n1 1 web"
    }
  })
}

test "whatever fails, a confirmed withdrawal is kept, and one that was refused isn't" {
  with_server(claim_time: 1h, () => {
    bring_to(:claimed_again)
    reply = simulate(() => send("ann", "WITHDRAW 1"))
    power_loss()
    restart()
    verdict = send("cy", "APPROVE 1")
    was_kept = verdict == "ERR withdrawn" and reply != "ERR down"
    expect was_kept or (verdict == "OK published" and reply != "OK withdrawn")
    expect send("ann", "WITHDRAW 1") == if was_kept { "OK withdrawn" } else { "ERR final" }
  })
}

test "whatever fails, a confirmed handover is kept, and one that was refused isn't" {
  with_server(claim_time: 1h, () => {
    bring_to(:claimed_again)
    reply = simulate(() => send("ann", "HANDOVER 1 di"))
    power_loss()
    restart()
    lists = (send("ann", "LIST"), send("di", "LIST"))
    listed = "OK 1\n1 web claimed 1 cy"
    was_kept = lists == ("OK 0", listed) and reply != "ERR down"
    expect was_kept or (lists == (listed, "OK 0") and reply != "OK di")
  })
}

test "whatever fails, a publication is kept with all that it does to other changes, or not at all" {
  with_server(claim_time: 1h, () => {
    set_up_rivals()
    expect id_in(send("cy", "NEXT")) == 2
    for id in 1..=2 { expect send("ann", "FOLLOW {id} +c") == "OK {id + 2}" }
    reply = simulate(() => send("di", "APPROVE 1"))
    power_loss()
    restart()

    listed = send("ann", "LIST").lines()[1..].join(", ")
    if send("ann", "VERSION web") == "OK 1" {
      expect reply != "ERR down"
      expect listed == "1 web published 2, 2 web stale 1, 3 web waiting 0, 4 web stale 0"
      expect send("cy", "APPROVE 2") == "ERR stale"
    } else {
      expect reply != "OK published"
      expect listed == "1 web claimed 1 di, 2 web claimed 1 cy, 3 web blocked 0, 4 web blocked 0"
      expect send("cy", "APPROVE 2") == "OK published"
      expect send("ann", "LIST 2") == "OK 2\n3 web stale 0\n4 web waiting 0"
    }
  })
}
