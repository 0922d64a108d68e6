// A change is stuck when the team has too few people left to approve it.
import server/scenarios { send_sigterm, wait }
import ./helpers { change_team, connect, id_in, restart, review, send, team, trio, with_server }

with scenarios

test "a stuck change is still given out, waits again for a new person, and can be withdrawn" {
  with_server(trio, 3s, () => {
    // In a team of three, one timeout leaves too few reviewers.
    expect send("ann", "SUBMIT prod/web -port=80 +port=443") == "OK 1"
    expect send("ann", "LIST") == "OK 1\n1 prod/web waiting 0"
    expect id_in(send("bob", "NEXT")) == 1
    wait(5s)
    expect send("ann", "LIST") == "OK 1\n1 prod/web stuck 0"
    expect id_in(send("cy", "NEXT")) == 1
    expect send("ann", "LIST") == "OK 1\n1 prod/web claimed 0 cy"
    expect send("cy", "APPROVE 1") == "OK waiting"
    expect send("ann", "LIST") == "OK 1\n1 prod/web stuck 1"

    // A new person frees it, and a new token doesn't.
    change_team(trio, team, 3s)
    expect send("ann", "LIST") == "OK 1\n1 prod/web waiting 1"
    change_team(team, trio + ["cy"], 15m)
    expect send("ann", "LIST") == "OK 1\n1 prod/web stuck 1"

    for _ in 0..2 { expect send("ann", "WITHDRAW 1") == "OK withdrawn" }
    expect send("ann", "SHOW 1").lines() == [
      "OK 5",
      "1 prod/web withdrawn 1",
      "author ann",
      "diff -port=80 +port=443",
      "timed-out bob",
      "approved cy",
    ]
    expect send("cy", "SHOW 1") == "ERR missing"
  })
}

test "a deadline that passes during an outage leaves a change stuck in a team of three" {
  with_server(trio, 3s, () => {
    expect send("ann", "PROPOSE web 0 +a") == "OK 1"
    expect send("ann", "FOLLOW 1 +b") == "OK 2"
    expect id_in(send("bob", "NEXT")) == 1
    send_sigterm()
    wait(5s)
    restart(trio)
    wait(2s)
    expect send("ann", "LIST") == "OK 2\n1 web stuck 0\n2 web blocked 0"

    expect send("ann", "WITHDRAW 1") == "OK withdrawn"
    expect send("ann", "LIST") == "OK 2\n1 web withdrawn 0\n2 web stale 0"
    expect send("ann", "PROPOSE web 0 +a") == "OK 3"
    expect id_in(send("bob", "NEXT")) == 3
  })
}

type Part = none_yet | approval | timeout
type TokenCount = Int where 0 <= it <= 2

// The team then does all that it can, which shows whether the change really was stuck.
test "whatever its past and whoever is left, a change is stuck exactly if they can't publish it" (
  parts: [Part; 3],
  token_counts: [TokenCount; 4],
) {
  var people: List<Text> = ["ann"]
  for i, person in ["bob", "cy", "di", "ed"] { people.grow_by(token_counts[i], person) }
  with_server(claim_time: 5s, () => {
    expect send("ann", "SUBMIT web +a") == "OK 1"
    var approvals = 0
    for i, person in team[1..] {
      if parts[i] is :approval and approvals == 0 {
        review(person, 1, "APPROVE")
        approvals += 1
      } else if parts[i] is :timeout {
        expect id_in(send(person, "NEXT")) == 1
        wait(7s)
      }
    }

    change_team(team, people)
    listed = send("ann", "LIST").lines()[1]
    shown = send("ann", "SHOW 1").lines()[1]
    for person in Set.of(people) {
      if id_in(send(person, "NEXT 1")) == 1 { expect send(person, "APPROVE 1").starts_with("OK ") }
    }

    connect("reader", "ann")
    stage = if send("reader", "PUBLISHED") == "OK 1\n1 1 web" { "waiting" } else { "stuck" }
    expect listed == "1 web {stage} {approvals}" and shown == listed
  })
}
