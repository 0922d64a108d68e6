// Requests that a client sends behind a NEXT.
import server/listener
import server/scenarios { close, send_sigterm, set_disk_fault, wait, write_bytes }
import ./helpers {
  connect, id_in, quintet, receive, restart, send, send_many, token_of, with_server,
}

with scenarios

test "a change is sent at once, though later requests take longer than the reviewer's deadline" {
  with_server(claim_time: 5s, () => {
    expect send("ann", "SUBMIT web +a") == "OK 1"
    set_disk_fault(:slow(100ms))
    reply = write_bytes("bob", "NEXT\n" + "SUBMIT web +b\n".repeat(100), 1s)
    expect id_in(reply.bytes().utf8_lossy()) == 1
  })
}

const largest_submission: Text = "SUBMIT {"s".repeat(256)} {"+".repeat(65_536)}\r\n"

test "however much a reviewer sent ahead, hanging up leaves the change as it was" {
  with_server(() => {
    ahead = each("LIST\n", "x".repeat(65_536), largest_submission).repeat(each(1, 2, 4))
    connect("leaver", "bob")
    is_pending = each(false, true)
    if is_pending {
      expect send("ann", "SUBMIT web +a") == "OK 1"
      set_disk_fault(:slow(3s))
    }

    // A long write lasts until the claim is saved, so that client is still there to be refused.
    is_refused = is_pending and ahead.size > 65 << 10
    expect write_bytes("leaver", "NEXT\n{ahead}", 1s).bytes()
      == if is_refused { "ERR long\n" } else { "" }
    close("leaver")
    set_disk_fault(:ok)
    if not is_pending { expect send("ann", "SUBMIT web +a") == "OK 1" }
    wait(5s)
    expect send("ann", "LIST") == "OK 1\n1 web waiting 0"
  })
}

fn submission_behind(next: Str, line_count: Size) -> Text {
  "{next}\nSUBMIT w +late\n{"VERSION w\n".repeat(line_count)}"
}

test "a wait that runs out or is stopped runs nothing behind it, if that's too much" {
  with_server(quintet, 15m, () => {
    reply = write_bytes("bob", submission_behind("NEXT 1", 7000), 2s)
    expect reply.bytes() == "ERR long\n" and reply.is_closed()

    for next in ["NEXT 1", "NEXT"] {
      connect("leaver", "bob")
      _ = write_bytes("leaver", submission_behind(next, 25_000), 100ms)
      close("leaver")
      wait(2s)
    }

    send_sigterm()
    restart(quintet)
    expect send("bob", "LIST") == "OK 0"

    replies = send_many("bob", submission_behind("NEXT 1", 6000))
    expect replies == "NONE\nOK 1\n" + "OK 0\n".repeat(6000)
  })
}

type WaitEnd = change | timeout | stop | full_disk | failed_sync

test "however a wait ends, what's behind it is run exactly if that's within the limit" {
  with_server(() => {
    ending = each(WaitEnd.all)
    size = each(100, 65 << 10, (65 << 10) + 1, 100_000)
    next = if ending is :timeout { "NEXT 3" } else { "NEXT" }
    if ending is :change | :full_disk | :failed_sync {
      expect send("ann", "SUBMIT web +a") == "OK 1"
    }

    if ending is :full_disk { set_disk_fault(:full) }
    if ending is :failed_sync { set_disk_fault(:error) }

    // The padding is one more request, which is refused as `bad`.
    behind = "VERSION w\nSHOW ".pad_end(size - 1, 'x') + "\n"
    var heard = write_bytes("bob", "{next}\n{behind}", 1s).bytes().utf8_lossy()
    if ending is :stop { send_sigterm() } else { wait(1m) }
    if ending is :full_disk | :failed_sync { set_disk_fault(:ok) }
    wait(1m)
    heard += receive("bob")

    if size > 65 << 10 {
      expect heard.trim_end() == "ERR long"
    } else {
      first = match ending {
        :change => "CHANGE 1 web ann "
        :timeout | :stop => "NONE\n"
        :full_disk => "ERR down\n"
        :failed_sync => "ERR unsure\n"
      }

      version = if ending is :failed_sync { "ERR down" } else { "OK 0" }
      expect heard.starts_with(first) and heard.lines()[1..] == [version, "ERR bad"]
    }
  })
}

test "a reviewer may send the largest request behind a NEXT" {
  with_server(() => {
    is_pending = each(false, true)
    if is_pending { expect send("ann", "SUBMIT web +a") == "OK 1" }
    early = write_bytes("bob", "NEXT\n{largest_submission}", 1s).bytes().utf8_lossy()
    if not is_pending { expect send("ann", "SUBMIT web +a") == "OK 1" }
    replies = early + receive("bob")
    expect replies.lines() is [work, "OK 2"] and id_in(work) == 1
  })
}

test "a request that arrives as a long wait's claim is saved is answered after it" {
  with_server(() => {
    request = each("LIST\n", largest_submission)
    split = each(0, 3)
    expect write_bytes("bob", "NEXT\n{request[..split]}", 1s).bytes() == ""
    wait(5m)
    set_disk_fault(:slow(2s))
    expect send("ann", "SUBMIT web +a") == ""
    wait(1500ms)
    early = write_bytes("bob", request[split..], 10ms).bytes().utf8_lossy()
    set_disk_fault(:ok)
    wait(5s)
    replies = early + receive("bob")
    answer = if request == "LIST\n" { "OK 0" } else { "OK 2" }
    expect replies.lines() is [work, last] and id_in(work) == 1 and last == answer
  })
}

test "a client that closes only its sending side has hung up, so nothing behind its wait is run" {
  with_server(claim_time: 15m, () => {
    :ok(socket) = Net.connect("127.0.0.1", scenarios.port) else panic("it's listening")
    var leaver = listener.wrap_outgoing(socket.id(), 5s)
    leaver.send("AUTH {token_of("bob")}\n")
    expect leaver.read_line(100) == "OK bob"
    leaver.send("NEXT\nSUBMIT db +late\n")
    leaver.flush()
    Net.shutdown(socket)
    expect leaver.read_some(100) fails :closed

    expect send("ann", "SUBMIT web +a") == "OK 1"
    expect send("ann", "LIST") == "OK 1\n1 web waiting 0"
    connect("bob-again", "bob")
    expect send("bob-again", "LIST") == "OK 0"
    expect id_in(send("bob-again", "NEXT")) == 1
  })
}
