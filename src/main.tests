// Starting the server, and reading its requests. The other scenes are in scenes/, by subject.
import server/scenarios { checkpoint, close, power_loss, send_sigterm, start, wait, write_bytes }
import ./scenes/helpers { connect, id_in, restart, send, token_of, with_server }

with scenarios

test "submissions are numbered, and are kept through a power failure and a shutdown" {
  with_server(() => {
    expect send("ann", "SUBMIT web +a") == "OK 1"
    expect send("bob", "SUBMIT web") == "ERR bad"

    power_loss()
    restart()
    expect send("bob", "SUBMIT web +b") == "OK 2"

    restart()
    expect send("ann", "SUBMIT web +c") == "OK 3"
  })
}

test "a line that's too long or isn't a command closes the connection" {
  with_server(() => {
    unknown = write_bytes("ann", "HELLO\nSUBMIT web +a\n", 1s)
    expect unknown.bytes() == "ERR unknown\n" and unknown.is_closed()
    long = write_bytes("bob", "SUBMIT web {"x".repeat(70_000)}\nSUBMIT web +a\n", 1s)
    expect long.bytes() == "ERR long\n" and long.is_closed()
    expect send("cy", "SUBMIT web +a") == "OK 1"
  })
}

test "a raw line break ends a diff, and a line that a hang-up cuts off isn't run" {
  with_server(claim_time: 15m, () => {
    reply = write_bytes("ann", "SUBMIT web -port=80\n+port=443\n", 1s)
    expect reply.bytes() == "OK 1\nERR unknown\n" and reply.is_closed()
    expect send("bob", "NEXT").words().list() is ["CHANGE", "1", "web", "ann", _, "-port=80"]

    for connection in ["leaver", "ann-again"] { connect(connection, "ann") }
    expect write_bytes("leaver", "SUBMIT web +cut", 10ms).bytes() == ""
    close("leaver")
    wait(1s)
    expect send("ann-again", "LIST") == "OK 1\n1 web claimed 0 bob"
  })
}

test "a diff can't hold a hidden character, though a reason can" {
  with_server(() => {
    for hidden in ["\u{200b}", "\u{ad}", "\u{fe0f}", "\u{e0041}"] {
      expect send("bob", "SUBMIT acl +deny=mal{hidden}lory") == "ERR bad"
    }

    expect send("bob", "SUBMIT acl +name=é✓") == "OK 1"
    expect id_in(send("cy", "NEXT")) == 1
    expect send("cy", "REJECT 1 n\u{200c}o") == "OK returned"
  })
}

test "the server won't start if one person could have two spellings" {
  with_server(() => {
    send_sigterm()
    since = checkpoint()
    start(["TOKENS=ann:{token_of("ann")},Ann:{token_of("Ann")}", "--listen", "127.0.0.1:8090"])
    expect since.exit_codes() == [2]
  })
}

test "the claim time may be from a second to a year" {
  with_server(() => {
    send_sigterm()
    claim_time = each("999ms", "1s", "365d", "366d")
    since = checkpoint()
    start(["--listen", "127.0.0.1:8090", "--claim-time", claim_time])
    if claim_time is "999ms" | "366d" {
      expect since.exit_codes() == [2] and since.was_logged("must be from a second to a year")
    } else {
      connect("ann-again", "ann")
    }
  })
}
