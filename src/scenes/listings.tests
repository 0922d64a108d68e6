// What LIST, PUBLISHED and SHOW tell each person.
import server/scenarios { kill, set_disk_fault, wait }
import ./helpers { Standing, bring_to, connect, id_in, quintet, restart, review, send, with_server }

with scenarios

// ## Listings

test "an author sees where each of their own changes stands" {
  with_server(() => {
    for id in 1..=5 { expect send("ann", "SUBMIT s{id} +a") == "OK {id}" }
    expect send("di", "SUBMIT other +a") == "OK 6"
    for person in ["bob", "cy"] { review(person, 1, "APPROVE") }
    review("bob", 2, "REJECT", "wrong port")
    for id in 3..=4 { review("bob", id, "APPROVE") }
    expect id_in(send("cy", "NEXT")) == 3

    expect send("ann", "LIST").lines() == [
      "OK 5",
      "1 s1 published 2",
      "2 s2 returned 0 bob wrong port",
      "3 s3 claimed 1 cy",
      "4 s4 waiting 1",
      "5 s5 waiting 0",
    ]
    expect send("di", "LIST") == "OK 1\n6 other waiting 0"
    expect send("bob", "LIST") == "OK 0"
    expect send("ann", "LIST 4") == "OK 1\n5 s5 waiting 0"
    expect send("ann", "LIST {Int.max_value()}") == "OK 0"
    expect send("ann", "LIST -1") == "ERR bad"
  })
}

test "anyone can read what's published, in the order of the second approvals" {
  with_server(() => {
    for id in 1..=3 { expect send("ann", "SUBMIT s{id} +{id}") == "OK {id}" }
    for id in 1..=3 { review("bob", id, "APPROVE") }
    expect id_in(send("cy", "NEXT")) == 1
    review("di", 2, "APPROVE", "checked it")
    expect send("cy", "APPROVE 1") == "OK published"

    restart()
    expect send("di", "PUBLISHED") == "OK 2\n1 2 s2\n2 1 s1"
    expect send("di", "PUBLISHED 1") == "OK 1\n2 1 s1"
    expect send("di", "PUBLISHED {each(2, Int.max_value())}") == "OK 0"
    expect send("cy", "SHOW 2").lines() == [
      "OK 5",
      "2 s2 published 2",
      "author ann",
      "diff +2",
      "approved bob",
      "approved di checked it",
    ]
    for id in 3..=4 { expect send("bob", "SHOW {id}") == "ERR missing" }
  })
}

// ## Who may see an unpublished change

test "a rejected change comes back to its author alone, with its diff and its reviews" {
  with_server(() => {
    expect send("ann", "SUBMIT web +a") == "OK 1"
    expect id_in(send("bob", "NEXT")) == 1
    wait(62s)
    review("cy", 1, "REJECT", "no")
    expect send("ann", "SHOW 1").lines() == [
      "OK 5",
      "1 web returned 0 cy no",
      "author ann",
      "diff +a",
      "timed-out bob",
      "rejected cy no",
    ]
    expect send("cy", "SHOW 1") == "ERR missing"
  })
}

test "nothing that an outsider is sent depends on someone else's unpublished change" {
  with_server(() => {
    expect send("ann", "SUBMIT secret +hidden") == "OK 1"
    match each("waiting", "claimed", "approved", "returned", "timed-out") {
      "waiting" => {}
      "claimed" => expect id_in(send("bob", "NEXT")) == 1
      "approved" => review("bob", 1, "APPROVE")
      "returned" => review("bob", 1, "REJECT", "no")
      else => {
        expect id_in(send("bob", "NEXT")) == 1
        wait(62s)
      }
    }

    expect send("di", "SUBMIT web +a") == "OK 2"
    expect send("di", "LIST") == "OK 1\n2 web waiting 0"
    for line in ["PUBLISHED", "VERSION secret", "HISTORY secret"] {
      expect send("di", line) == "OK 0"
    }

    for id in [1, 3] { expect send("di", "SHOW {id}") == "ERR missing" }
    for line in ["APPROVE 1", "REJECT 1 no"] { expect send("di", line) == "ERR unclaimed" }
  })
}

test "a reviewer can see who submitted a change for as long as it's with them" {
  with_server(quintet, 15m, () => {
    expect send("ann", "PROPOSE web 0 +a") == "OK 1"
    expect send("ann", "HANDOVER 1 bob") == "OK bob"
    expect send("cy", "SHOW 1") == "ERR missing"
    expect id_in(send("cy", "NEXT")) == 1
    connect("cy-again", "cy")
    for connection in ["cy", "cy-again"] {
      expect send(connection, "SHOW 1").lines()
        == ["OK 5", "1 web claimed 0 cy", "author bob", "submitted-by ann", "diff +a", "base 0"]
    }

    for person in ["ann", "di"] { expect send(person, "SHOW 1") == "ERR missing" }
    for line in ["WITHDRAW 1", "FOLLOW 1 +x", "HANDOVER 1 ed"] {
      expect send("cy", line) == "ERR missing"
    }

    expect send("cy", "LIST") == "OK 0"

    expect send("cy", "APPROVE 1 fine") == "OK waiting"
    expect send("cy", "SHOW 1") == "ERR missing"
    expect id_in(send("di", "NEXT")) == 1

    kill()
    restart(quintet)
    expect send("di", "SHOW 1").lines() == [
      "OK 6",
      "1 web claimed 1 di",
      "author bob",
      "submitted-by ann",
      "diff +a",
      "base 0",
      "approved cy fine",
    ]
    expect send("bob", "WITHDRAW 1") == "OK withdrawn"
    expect send("di", "SHOW 1") == "ERR missing"
  })
}

type Ending = ongoing | approval | rejection | withdrawal | timeout | unsaved_timeout

test "whatever happens to a change, a reviewer sees it as its author does while they can judge it" {
  with_server(quintet, () => {
    standing = each(Standing.claimed, Standing.claimed_again)
    bring_to(standing, "PROPOSE web 0 +a")
    author = each("ann", "ed")
    if author != "ann" { expect send("ann", "HANDOVER 1 {author}") == "OK {author}" }

    ending = each(Ending.all)
    match ending {
      :ongoing => {}
      :approval => expect send("cy", "APPROVE 1").starts_with("OK ")
      :rejection => expect send("cy", "REJECT 1 no") == "OK returned"
      :withdrawal => expect send(author, "WITHDRAW 1") == "OK withdrawn"
      :timeout => wait(1m)
      :unsaved_timeout => {
        set_disk_fault(:full)
        wait(90s)
      }
    }

    shown = send(author, "SHOW 1")
    expect shown.contains("submitted-by ann") == (author != "ann")
    expect shown.contains("claimed") == (ending is :ongoing | :unsaved_timeout)
    is_published = standing is :claimed_again and ending is :approval
    for person in quintet {
      may_see = person == author or is_published or (person == "cy" and ending is :ongoing)
      expect send(person, "SHOW 1") == if may_see { shown } else { "ERR missing" }
    }
  })
}
