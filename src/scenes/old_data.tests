// Data that older builds saved still opens.
import codec
import time
import server/scenarios { checkpoint, move_clock, power_loss, start }
import ../main
import ./helpers { connect, id_in, quintet, restart, review, send, settings_for, team, trio }

with scenarios

// Each of the log's two files begins with a header of this many bytes. In the file that's in use,
// that's line breaks and then the first line of its records.
const header_size = 64

// A scene's date is moved back to this, so that a claim in the old data still has time to run.
const upgraded_at = "2027-01-07T19:21:00Z"

// Like `with_server`, but starts on the data folder that an older build left. `records` is its log
// in hex, without the line breaks that pad the header.
fn with_old_data(records: [Text], people: [Text], claim_time: Duration = 15m, scenario: fn()) {
  saved = codec.from_hex(records.join("")) else panic("that's hex")
  first_line_size = saved.find_or_end('\n') + 1
  padding = "\n".repeat(header_size - first_line_size)
  scenarios.run(main.main, autostart: false, () => {
    scenarios.write_file("data/state_machine.0", "\n{"-".repeat(header_size - 2)}\n")
    scenarios.write_file("data/state_machine.1", concat([padding, saved]))
    date = time.parse(upgraded_at) else panic("that's a date")
    move_clock(date - Moment.from_ms(checkpoint().at))
    start(settings_for(people, claim_time))
    for person in people { connect(person, person) }
    scenario()
  })
}

// What a build from before VisibleDiff saved, after ann had submitted a diff with a zero-width
// space and bob had approved it.
const hidden_character_records: List<Text> = [
  "373731313237333030202332203135320a0a3130333031383139353620302052c12073",
  "8577122ea176f42cf57ffac072e84361636c502b64656e793d6d616ce2808b6c6f7279",
  "43616e6ea102d68b62fbbbc174a0e043626f620a0a323138343231333439362031200a",
]

test "a change that an older build stored with a hidden character goes on as before" {
  with_old_data(hidden_character_records, trio, 1m, () => {
    diff = "+deny=mal\u{200b}lory"
    expect send("ann", "SHOW 1") == "OK 4\n1 acl waiting 1\nauthor ann\ndiff {diff}\napproved bob"
    work = send("cy", "NEXT")
    expect id_in(work) == 1 and work.ends_with(" {diff}")
    expect send("cy", "APPROVE 1") == "OK published"

    if each(false, true) { power_loss() }
    restart(trio)
    expect send("bob", "SHOW 1").lines().has("diff {diff}")
  })
}

// What a build from before versions saved, after ann had submitted `web +a`, `db +b` and `web +c`,
// bob had approved all three, and cy the first two.
const unversioned_records: List<Text> = [
  "34303734343839383332202332203234340a0a35323135333235393920302052c12073",
  "8577122ea176f42cf57ffac0c13b43776562422b6143616e6ea202d68b62fbbbc174a0",
  "e043626f62c174a0e0426379c120738577122ea176f42cf57ffac0c13b426462422b62",
  "43616e6ea202d68b62fbbbc174a0e043626f62c174a0e0426379c120738577122ea176",
  "f42cf57ffac072e843776562422b6343616e6ea102d68b62fbbbc174a0e043626f62c1",
  "17b501c117b5020a0a323138343231333439362031200a",
]

test "what an older build published counts toward a snapshot's version" {
  with_old_data(unversioned_records, team, () => {
    expect send("di", "PROPOSE web 1 +d") == "OK 4"
    review("cy", 3, "APPROVE")
    expect send("di", "LIST") == "OK 1\n4 web stale 0"
    expect send("di", "HISTORY web") == "OK 2\n1 1 ann bob cy\n2 3 ann bob cy"
  })
}

// What a build from before handovers saved, after ann had sent `PROPOSE web 0 +a` and
// `FOLLOW 1 +b`.
const chain_records: List<Text> = [
  "31303638353133313431202332203136340a0a39363539383431393920302052c12073",
  "877712398f2ea104a976f42cf57ffac072e8e04377656200422b6143616e6e60c12073",
  "877712398f2ea104a976f42cf57ffac0ee34014377656201422b6243616e6e600a0a32",
  "3138343231333439362031200a",
]

test "a follower that an older build stored can be handed over, and still goes stale" {
  with_old_data(chain_records, quintet, () => {
    expect send("ann", "HANDOVER 2 bob") == "OK bob"
    expect send("bob", "SHOW 2").lines() == [
      "OK 6", "2 web blocked 0", "author bob", "submitted-by ann", "diff +b", "base 1", "follows 1",
    ]
    expect send("ann", "WITHDRAW 1") == "OK withdrawn"
    expect send("bob", "LIST") == "OK 1\n2 web stale 0"
  })
}

// What a build with no quota for submitters saved, after ann had sent `SUBMIT db +d` 1,001 times,
// and handed the changes to cy and bob in turn.
fn handed_out_records() -> List<Text> {
  to_cy = "c1207388b0027712398f2ea104a976f42cf57ffa43616e6ec072e8e0426462e0422b6442637960"
  to_bob = "c1207388b0027712398f2ea104a976f42cf57ffa43616e6ec072e8e0426462e0422b6443626f6260"
  [
    "323736363137343933372023322033393633340a0a3232353532383630353020302052",
    (to_cy + to_bob).repeat(500) + to_cy,
    "0a0a323138343231333439362031200a",
  ]
}

test "someone whom an older build let over the quota keeps their changes, and has to get under it" {
  with_old_data(handed_out_records(), quintet, () => {
    expect send("cy", "LIST 999") == "OK 1\n1001 db waiting 0"
    expect send("ann", "SUBMIT db +x") == "ERR quota"
    expect send("cy", "WITHDRAW 1") == "OK withdrawn"
    expect send("ann", "SUBMIT db +x") == "ERR quota"
    expect send("bob", "WITHDRAW 2") == "OK withdrawn"
    expect send("ann", "SUBMIT db +x") == "OK 1002"
  })
}

// What a build with all of these requests saved, after ann had sent `PROPOSE web 0 +a`,
// `FOLLOW 1 +b`, `FOLLOW 2 +c` and `HANDOVER 2 di`, bob and cy had published change 1, and bob had
// taken change 2.
const claimed_follower_records: List<Text> = [
  "33323134343131383332202332203234380a0a3338343336393132383320302052c120",
  "7388b0027712398f2ea104a976f42cf57ffae0c0c13be04377656200422b6143616e6e",
  "a202d68b62fbbbc174a0e043626f62c174a0e0426379c1207388b0027712398f2ea104",
  "a976f42cf57ffa43616e6ec296bc43626f621e64c438f17f6406014377656201422b62",
  "42646960c1207388b0027712398f2ea104a976f42cf57ffae0c0ee3402437765620242",
  "2b6343616e6e60c117b5010a0a323138343231333439362031200a",
]

test "a reviewer keeps their claim through an upgrade, with the same deadline" {
  with_old_data(claimed_follower_records, team, () => {
    expect send("bob", "NEXT") == "CHANGE 2 web di 2027-01-07T19:35:30.917476Z +b"
    expect send("bob", "SHOW 2").lines() == [
      "OK 6",
      "2 web claimed 0 bob",
      "author di",
      "submitted-by ann",
      "diff +b",
      "base 1",
      "follows 1",
    ]
    expect send("ann", "LIST") == "OK 2\n1 web published 2\n3 web blocked 0"
  })
}
