// Nobody may have, or have first submitted, more than 1,000 pending changes.
import server/scenarios { kill }
import ./helpers {
  acceptances, hand_out, id_in, quintet, restart, review, send, send_many, set_up_rivals,
  submit_many, with_server,
}

with scenarios

// Leaves ann with changes 1 to 4, which are published, stale, returned and withdrawn.
fn end_a_change_in_each_way() {
  set_up_rivals()
  expect send("di", "APPROVE 1") == "OK published"
  for id in 3..=4 { expect send("ann", "SUBMIT web +c") == "OK {id}" }
  review("bob", 3, "REJECT", "no")
  expect id_in(send("bob", "NEXT")) == 4
  expect send("ann", "WITHDRAW 4") == "OK withdrawn"
}

test "only pending changes count toward a quota, so a withdrawal makes room" {
  with_server(claim_time: 15m, () => {
    end_a_change_in_each_way()
    replies = send_many("ann", "SUBMIT db +c\n".repeat(1001))
    expect replies == acceptances(1000, first_id: 5) + "ERR quota\n"

    expect send("ann", "WITHDRAW 5") == "OK withdrawn"
    expect send("ann", "SUBMIT db +c") == "OK 1005"
    expect send("bob", "SUBMIT db +c") == "OK 1006"
    expect id_in(send("cy", "NEXT")) == 6
  })
}

test "a change that's handed over counts against its submitter until it ends" {
  with_server(quintet, 15m, () => {
    expect send("ann", "PROPOSE web 0 +a") == "OK 1"
    expect send("ann", "HANDOVER 1 bob") == "OK bob"
    expect send("bob", "WITHDRAW 1") == "OK withdrawn"

    submit_many("ann", 1000, first_id: 2)
    hand_out(first_id: 2, count: 1000)
    expect send("ann", "LIST") == "OK 0"
    for line in ["SUBMIT db +x", "PROPOSE web 0 +x"] { expect send("ann", line) == "ERR quota" }
    expect send("ann", "PROPOSE web 7 +x") == "ERR stale"
    expect send("bob", "PROPOSE web 0 +y") == "OK 1002"
    expect send("bob", "HANDOVER 1002 ann") == "OK ann"

    kill()
    restart(quintet)
    expect send("ann", "FOLLOW 1002 +z") == "ERR quota"
    expect send("cy", "WITHDRAW 3") == "OK withdrawn"
    expect send("ann", "FOLLOW 1002 +z") == "OK 1003"
    expect send("ann", "SUBMIT db +x") == "ERR quota"
  })
}
