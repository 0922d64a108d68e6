// An author may withdraw a change until it has ended.
import server/scenarios { kill, move_clock, power_loss, set_disk_fault, wait }
import ./helpers {
  Standing, ask_and_leave, bring_to, id_in, receive, restart, review, send, team, trio, with_server,
}

with scenarios

test "a reviewer loses a change that's withdrawn, and goes on to the next" {
  with_server(trio, 15m, () => {
    expect send("ann", "SUBMIT db +a") == "OK 1"
    expect send("ann", "SUBMIT db +b") == "OK 2"
    review("bob", 1, "APPROVE")
    expect id_in(send("cy", "NEXT")) == 1
    expect send("cy", "WITHDRAW 1") == "ERR missing"
    expect send("ann", "WITHDRAW 1") == "OK withdrawn"
    expect send("cy", "APPROVE 1") == "ERR withdrawn"
    expect send("bob", "APPROVE 1") == "ERR judged"
    expect id_in(send("cy", "NEXT")) == 2
    expect send("cy", "PUBLISHED") == "OK 0"

    kill()
    restart(trio)
    expect send("ann", "LIST") == "OK 2\n1 db withdrawn 1\n2 db claimed 0 cy"
    expect send("cy", "APPROVE 2") == "OK waiting"
    expect id_in(send("bob", "NEXT")) == 2
    expect send("bob", "APPROVE 2") == "OK published"
  })
}

test "a withdrawal is refused unless it names one unpublished change of your own" {
  with_server(trio, () => {
    bring_to(:published)
    expect send("ann", "WITHDRAW 1") == "ERR final"
    expect send("bob", "WITHDRAW 1") == "ERR missing"
    expect send("ann", "WITHDRAW 99") == "ERR missing"
    for line in ["WITHDRAW", "WITHDRAW 1 now"] { expect send("ann", line) == "ERR bad" }
  })
}

test "wherever a change stands, only its author can end it, and only while it's pending" {
  with_server(() => {
    standing = each(Standing.all)
    bring_to(standing)
    holder: Str? = if standing is :claimed | :claimed_again { "cy" } else { none }
    others = team.filter(person => person != holder)
    refusals = others.map(person => send(person, "APPROVE 1"))
    shown = send("ann", "SHOW 1")
    for person in team[1..] { expect send(person, "WITHDRAW 1") == "ERR missing" }
    expect send("ann", "SHOW 1") == shown

    is_final = standing is :published | :returned
    for _ in 0..2 {
      expect send("ann", "WITHDRAW 1") == if is_final { "ERR final" } else { "OK withdrawn" }
    }

    // Any old deadline passes, and the change is read back from the log or from a snapshot.
    if each(false, true) { power_loss() }
    move_clock(1h)
    restart()
    expect others.map(person => send(person, "APPROVE 1")) == refusals
    if holder is some(person) {
      expect send(person, each("APPROVE 1", "REJECT 1 no")) == "ERR withdrawn"
    }

    for person in team[1..] { expect send(person, "WITHDRAW 1") == "ERR missing" }

    approvals = shown.count("approved")
    listed = if is_final { shown.lines()[1] } else { "1 web withdrawn {approvals}" }
    expect send("ann", "SHOW 1").lines() == [shown.lines()[0], listed] + shown.lines()[2..]
    expect (send("cy", "SHOW 1") != "ERR missing") == (standing is :published)
    expect (send("cy", "PUBLISHED") != "OK 0") == (standing is :published)
    for person in team { expect send(person, "NEXT") == "" }
  })
}

test "a reviewer who was never sent a change isn't told that it was withdrawn" {
  with_server(() => {
    bring_to(:new)
    ask_and_leave("bob")
    expect send("ann", "WITHDRAW 1") == ""
    set_disk_fault(:ok)
    wait(5s)
    expect receive("ann") == "OK withdrawn"
    expect send("bob", "APPROVE 1") == "ERR unclaimed"
    expect send("ann", "SHOW 1") == "OK 3\n1 web withdrawn 0\nauthor ann\ndiff +a"
  })
}
