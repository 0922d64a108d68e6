// A wait that isn't sent its change leaves that change as it was, even if it ends as the claim is
// being saved.
import fake_net
import server/scenarios {
  checkpoint, close, move_clock, send_sigterm, set_disk_fault, wait, write_bytes,
}
import ./helpers { ask_and_leave, connect, id_in, receive, restart, send, with_server }

with scenarios

test "a reviewer who hangs up as their claim is saved leaves the change as it was" {
  with_server(() => {
    expect send("ann", "SUBMIT web +a") == "OK 1"
    ask_and_leave("bob")
    expect send("cy", "NEXT") == ""
    set_disk_fault(:ok)
    wait(5s)
    expect id_in(receive("cy")) == 1

    expect send("cy", "APPROVE 1") == "OK waiting"
    expect id_in(send("bob", "NEXT")) == 1
  })
}

test "a reviewer whose connection is reset as their claim is saved leaves the change as it was" {
  with_server(() => {
    expect send("ann", "SUBMIT web +a") == "OK 1"
    set_disk_fault(:slow(3s))
    expect write_bytes("bob", "NEXT\n{each("", "LIST\n")}", 1s).bytes() == ""
    fake_net.reset_connections()
    set_disk_fault(:ok)
    wait(5s)

    for person in ["ann", "bob"] { connect("{person}-again", person) }
    expect send("ann-again", "LIST") == "OK 1\n1 web waiting 0"
    expect id_in(send("bob-again", "NEXT")) == 1
  })
}

test "a claim that was never sent isn't a timeout, even if its deadline passes as it's saved" {
  with_server(claim_time: 1s, () => {
    expect send("ann", "SUBMIT web +a") == "OK 1"
    connect("leaver", "bob")

    // The verdicts are refused, but they keep the disk busy, so the claim waits behind a slow sync.
    wait(each(0ms, 250ms, 500ms, 750ms))
    set_disk_fault(:slow(100ms))
    for (name, line) in [("cy", "APPROVE 1"), ("leaver", "NEXT"), ("di", "APPROVE 1")] {
      expect write_bytes(name, "{line}\n", 10ms).bytes() == ""
    }

    set_disk_fault(:slow(5s))
    wait(each(1s, 6s))
    expect receive("leaver") == ""
    close("leaver")
    wait(10s)
    set_disk_fault(:ok)
    wait(10s)
    expect send("ann", "SHOW 1") == "OK 3\n1 web waiting 0\nauthor ann\ndiff +a"
  })
}

test "a claim that was never sent isn't a timeout, even if the date jumps as it's saved" {
  with_server(() => {
    expect send("ann", "SUBMIT web +a") == "OK 1"
    connect("leaver", "bob")
    set_disk_fault(:slow(3s))
    expect write_bytes("leaver", "NEXT\n", 10ms).bytes() == ""
    close("leaver")
    move_clock(1h)
    set_disk_fault(:ok)
    wait(10s)
    expect send("ann", "SHOW 1") == "OK 3\n1 web waiting 0\nauthor ann\ndiff +a"
    expect id_in(send("bob", "NEXT")) == 1
  })
}

test "a wait that runs out as its claim is saved is still sent that change" {
  with_server(() => {
    expect send("ann", "SUBMIT web +a") == "OK 1"
    set_disk_fault(:slow(5s))
    expect send("bob", "NEXT 1") == ""
    set_disk_fault(:ok)
    wait(5s)
    expect id_in(receive("bob")) == 1
  })
}

test "a claim that was never sent is taken back once a failing disk recovers" {
  with_server(() => {
    expect send("ann", "SUBMIT web +a") == "OK 1"
    ask_and_leave("bob")
    set_disk_fault(:full)
    wait(each(30s, 2m))
    expect send("cy", "NEXT 1") == ""
    expect receive("cy") == "NONE"
    set_disk_fault(:ok)
    wait(10s)
    expect send("ann", "SHOW 1") == "OK 3\n1 web waiting 0\nauthor ann\ndiff +a"
    expect id_in(send("bob", "NEXT")) == 1
  })
}

test "a claim that may or may not have been saved is taken back once the disk recovers" {
  with_server(() => {
    expect send("ann", "SUBMIT web +a") == "OK 1"
    set_disk_fault(:error)
    expect write_bytes("bob", "NEXT\n", 1m).bytes() == "ERR unsure\n"
    wait(2s)
    set_disk_fault(:ok)
    wait(2m)
    expect send("ann", "SHOW 1") == "OK 3\n1 web waiting 0\nauthor ann\ndiff +a"
    expect id_in(send("bob", "NEXT")) == 1
  })
}

test "however the disk fails, a wait that isn't sent a change leaves it as it was" {
  with_server(claim_time: 20s, () => {
    expect send("ann", "SUBMIT web +a") == "OK 1"
    connect("waiter", "bob")
    faults: List<scenarios.DiskFault> = [:slow(3s), :full, :error]
    set_disk_fault(each(faults))
    var heard = write_bytes("waiter", each("NEXT\n", "NEXT 1\n"), 10ms).bytes().utf8_lossy()
    has_left = each(false, true)
    if has_left { close("waiter") }
    set_disk_fault(each(faults), optional: true)
    wait(each(5s, 30s))
    set_disk_fault(:ok)
    wait(30s)

    if not has_left { heard += receive("waiter") }
    reviews = if id_in(heard) == 1 { ["timed-out bob"][..] } else { [] }
    expect send("ann", "SHOW 1").lines()[1..]
      == ["1 web waiting 0", "author ann", "diff +a"] + reviews
    expect id_in(send("cy", "NEXT")) == 1
  })
}

test "a claim that can't be taken back doesn't hold up a shutdown, and then stands" {
  with_server(() => {
    expect send("ann", "SUBMIT web +a") == "OK 1"
    ask_and_leave("bob")
    set_disk_fault(:full)
    wait(10s)
    since = checkpoint()
    send_sigterm()
    expect checkpoint().at - since.at < 6000

    set_disk_fault(:ok)
    restart()
    expect send("cy", "NEXT") == ""
    expect id_in(send("bob", "NEXT")) == 1
  })
}

test "a claim that was never sent is taken back if the disk recovers just as the server stops" {
  with_server(() => {
    expect send("ann", "SUBMIT web +a") == "OK 1"
    ask_and_leave("bob")
    set_disk_fault(:full)

    // The tries are about a second apart, so these fall at different points between two of them.
    wait(each(10300ms, 10550ms, 10800ms, 11050ms))
    set_disk_fault(:ok)
    send_sigterm()
    restart()
    expect send("ann", "LIST") == "OK 1\n1 web waiting 0"
    expect id_in(send("bob", "NEXT")) == 1
  })
}

test "hanging up doesn't release a change that the reviewer had already been sent" {
  with_server(() => {
    expect send("ann", "SUBMIT web +a") == "OK 1"
    expect id_in(send("bob", "NEXT")) == 1
    ask_and_leave("bob")
    set_disk_fault(:ok)
    wait(5s)
    expect send("cy", "NEXT") == ""
    expect send("bob", "APPROVE 1") == "OK waiting"
  })
}

test "a reviewer who reconnects as their claim is taken back keeps what they're then sent" {
  with_server(() => {
    expect send("ann", "SUBMIT web +a") == "OK 1"
    ask_and_leave("bob")
    for person in ["bob", "cy"] { expect send(person, "NEXT") == "" }
    set_disk_fault(:ok)
    wait(5s)
    expect id_in(receive("bob")) == 1 and receive("cy") == ""
    expect send("bob", "APPROVE 1") == "OK waiting"
  })
}

test "a claim that can't be saved isn't sent, and leaves the change as it was" {
  with_server(() => {
    expect send("ann", "SUBMIT web +a") == "OK 1"
    set_disk_fault(:full)
    expect write_bytes("bob", "NEXT\n", 1m).bytes() == "ERR down\n"
    set_disk_fault(:ok)
    wait(5s)
    expect id_in(send("cy", "NEXT")) == 1
  })
}

test "a shutdown that cuts off a slow claim leaves the change as it was" {
  with_server(() => {
    expect send("ann", "SUBMIT web +a") == "OK 1"
    set_disk_fault(:slow(each(2s, 5s, 7s)))
    expect send("bob", "NEXT") == ""
    send_sigterm()
    was_sent = id_in(receive("bob")) == 1
    set_disk_fault(:ok)
    restart()
    expect (id_in(send("cy", "NEXT")) == 1) != was_sent
  })
}
