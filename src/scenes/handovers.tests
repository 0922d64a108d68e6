// An author may hand a pending change over to a colleague.
import server/scenarios { close, kill, power_loss, set_disk_fault, wait }
import ./helpers {
  Standing, ask_and_leave, bring_to, change_team, connect, id_in, quintet, receive, restart, review,
  send, submit_many, team, trio, with_server,
}

with scenarios

test "wherever a change stands, only its author can hand it over, and only while it's pending" {
  with_server(() => {
    standing = each(Standing.all)
    bring_to(standing)
    shown = send("ann", "SHOW 1")
    for person in ["bob", "cy"] { expect send(person, "HANDOVER 1 di") == "ERR missing" }
    if standing is :published | :returned {
      for person in team[1..] { expect send("ann", "HANDOVER 1 {person}") == "ERR final" }
      expect send("ann", "SHOW 1") == shown
      return
    }

    expect send("ann", "HANDOVER 1 di") == "OK di"
    if each(false, true) { power_loss() }
    restart()
    listed = shown.lines()[1]
    expect team.map(person => send(person, "LIST")) == ["OK 0", "OK 0", "OK 0", "OK 1\n{listed}"]
    expect send("di", "SHOW 1").lines()[1..]
      == [listed, "author di", "submitted-by ann"] + shown.lines()[3..]
    expect send("ann", "SHOW 1") == "ERR missing"
  })
}

test "nobody can approve their own diff by handing it over first" {
  with_server(() => {
    bring_to(:new)
    expect send("ann", "HANDOVER 1 bob") == "OK bob"
    restart()
    expect send("ann", "APPROVE 1") == "ERR unclaimed"
    for person in ["ann", "bob"] { expect send(person, "NEXT") == "" }
    review("cy", 1, "APPROVE")
    expect receive("ann") == "" and receive("bob") == ""

    // It was never bob's diff, so he may review it once he has handed it on.
    connect("bob-again", "bob")
    expect send("bob-again", "HANDOVER 1 di") == "OK di"
    expect receive("ann") == "" and id_in(receive("bob")) == 1
  })
}

test "a handover can't make a change's reviewer its author" {
  with_server(() => {
    bring_to(:claimed_again)
    shown = send("ann", "SHOW 1")
    for person in ["bob", "cy"] { expect send("ann", "HANDOVER 1 {person}") == "ERR reviewer" }
    expect send("ann", "SHOW 1") == shown

    wait(62s)
    expect send("ann", "HANDOVER 1 cy") == "OK cy"
    expect send("cy", "APPROVE 1") == "ERR expired"
    review("di", 1, "APPROVE")
    expect send("ann", "HISTORY web") == "OK 1\n1 1 cy bob di"
  })
}

test "a reviewer keeps a change that's handed over, and gets no more time" {
  with_server(() => {
    bring_to(:new)
    work = send("cy", "NEXT")
    wait(30s)
    expect send("ann", "HANDOVER 1 bob") == "OK bob"
    expect send("cy", "NEXT") == work.replace(" ann ", " bob ")
    wait(30s)
    expect send("cy", "APPROVE 1") == "ERR expired"
  })
}

test "a handover stands when its colleague leaves the team, but they can't be handed another" {
  with_server(() => {
    for id in 1..=2 { expect send("ann", "SUBMIT web +a") == "OK {id}" }
    close("di")
    expect send("ann", "HANDOVER 1 di") == "OK di"
    if each(false, true) { power_loss() }
    change_team(trio, trio)
    expect send("ann", "HANDOVER 2 di") == "ERR bad"
    expect send("ann", "LIST") == "OK 1\n2 web waiting 0"
    change_team(trio, team)
    expect send("di", "LIST") == "OK 1\n1 web waiting 0"
  })
}

test "a claim that was never sent is still taken back if its change is handed over" {
  with_server(() => {
    bring_to(:new)
    ask_and_leave("bob")
    expect send("ann", "HANDOVER 1 di") == ""
    set_disk_fault(:ok)
    wait(5s)
    expect receive("ann") == "OK di"
    expect send("di", "LIST") == "OK 1\n1 web waiting 0"
    expect id_in(send("bob", "NEXT")) == 1
  })
}

// ## One team over time

// Each step is defined below, and carries on from the changes that the last one left.
test "on one desk, changes are handed over, and are then their new authors' own" {
  with_server(quintet, 15m, () => {
    hand_over_the_start_of_a_chain()
    publish_it_under_its_new_author()
    hand_over_a_claimed_change()
    fail_to_hand_over()
    hand_one_back_and_withdraw_another()
    hand_over_to_a_full_quota()
  })
}

fn hand_over_the_start_of_a_chain() {
  for i, line in ["PROPOSE web 0 +a", "FOLLOW 1 +b", "SUBMIT db +c"] {
    expect send("ann", line) == "OK {i + 1}"
  }

  expect send("ann", "HANDOVER 1 bob") == "OK bob"
  expect send("ann", "LIST") == "OK 2\n2 web blocked 0\n3 db waiting 0"
  for line in ["SHOW 1", "WITHDRAW 1", "FOLLOW 1 +x", "HANDOVER 1 cy"] {
    expect send("ann", line) == "ERR missing"
  }

  expect send("bob", "LIST") == "OK 1\n1 web waiting 0"
  expect send("bob", "SHOW 1").lines()
    == ["OK 5", "1 web waiting 0", "author bob", "submitted-by ann", "diff +a", "base 0"]
}

fn publish_it_under_its_new_author() {
  work = send("cy", "NEXT")
  expect work.words().list() is ["CHANGE", "1", "web", "bob", _, "+a"]
  expect send("cy", "APPROVE 1") == "OK waiting"
  review("di", 1, "APPROVE")
  expect send("ann", "HISTORY web") == "OK 1\n1 1 bob cy di"
  expect send("ann", "LIST") == "OK 2\n2 web waiting 0\n3 db waiting 0"
}

fn hand_over_a_claimed_change() {
  review("cy", 2, "APPROVE")
  expect id_in(send("di", "NEXT")) == 2
  expect send("ann", "HANDOVER 2 ed") == "OK ed"

  kill()
  restart(quintet)
  expect send("ed", "LIST") == "OK 1\n2 web claimed 1 di"
  expect send("ed", "FOLLOW 2 +d") == "OK 4"
  expect send("di", "APPROVE 2") == "OK published"
  expect send("ann", "HISTORY web 1") == "OK 1\n2 2 ed cy di"
  expect send("ed", "SHOW 4").lines()
    == ["OK 5", "4 web waiting 0", "author ed", "diff +d", "base 2", "follows 2"]
}

// Changes 1 and 2 are published. ann has change 3, and ed has change 4.
fn fail_to_hand_over() {
  for arguments in ["3", "3 zed", "3 ann", "3 bob cy", "99 zed"] {
    expect send("ann", "HANDOVER {arguments}") == "ERR bad"
  }

  for id in [99, 4] { expect send("ann", "HANDOVER {id} bob") == "ERR missing" }
  expect send("bob", "HANDOVER 1 ed") == "ERR final"
}

fn hand_one_back_and_withdraw_another() {
  expect send("ann", "HANDOVER 3 bob") == "OK bob"
  expect send("bob", "HANDOVER 3 ann") == "OK ann"
  expect send("ann", "SHOW 3") == "OK 3\n3 db waiting 0\nauthor ann\ndiff +c"
  expect send("ed", "HANDOVER 4 bob") == "OK bob"
  expect send("bob", "WITHDRAW 4") == "OK withdrawn"
  expect send("bob", "HANDOVER 4 cy") == "ERR final"
}

fn hand_over_to_a_full_quota() {
  submit_many("bob", 1000, first_id: 5)
  expect send("ann", "HANDOVER 3 bob") == "ERR quota"
  expect send("bob", "HANDOVER 5 cy") == "OK cy"
  expect send("ann", "HANDOVER 3 bob") == "OK bob"
  expect send("bob", "SUBMIT db +e") == "ERR quota"
}
