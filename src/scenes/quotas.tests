// Nobody may have, or have first submitted, more than 1,000 pending changes.
import server/scenarios
import ./helpers { acceptances, id_in, review, send, send_many, set_up_rivals, with_server }

with scenarios

// Leaves ann with changes 1 to 4, which are published, stale, returned and withdrawn.
fn end_a_change_in_each_way() {
  set_up_rivals()
  expect send("di", "APPROVE 1") == "OK published"
  for id in 3..=4 { expect send("ann", "SUBMIT web +c") == "OK {id}" }
  review("bob", 3, "REJECT", "no")
  expect id_in(send("bob", "NEXT")) == 4
  expect send("ann", "WITHDRAW 4") == "OK withdrawn"
}

test "only pending changes count toward a quota, so a withdrawal makes room" {
  with_server(claim_time: 15m, () => {
    end_a_change_in_each_way()
    replies = send_many("ann", "SUBMIT db +c\n".repeat(1001))
    expect replies == acceptances(1000, first_id: 5) + "ERR quota\n"

    expect send("ann", "WITHDRAW 5") == "OK withdrawn"
    expect send("ann", "SUBMIT db +c") == "OK 1005"
    expect send("bob", "SUBMIT db +c") == "OK 1006"
    expect id_in(send("cy", "NEXT")) == 6
  })
}
