// Starting the server, and reading its requests. The other scenes are in scenes/, by subject.
import server/scenarios { checkpoint, power_loss, send_sigterm, start, write_bytes }
import ./scenes/helpers { id_in, restart, send, token_of, with_server }

with scenarios

test "submissions are numbered, and are kept through a power failure and a shutdown" {
  with_server(() => {
    expect send("ann", "SUBMIT web +a") == "OK 1"
    expect send("bob", "SUBMIT web") == "ERR bad"

    power_loss()
    restart()
    expect send("bob", "SUBMIT web +b") == "OK 2"

    restart()
    expect send("ann", "SUBMIT web +c") == "OK 3"
  })
}

test "a line that's too long or isn't a command closes the connection" {
  with_server(() => {
    unknown = write_bytes("ann", "HELLO\nSUBMIT web +a\n", 1s)
    expect unknown.bytes() == "ERR unknown\n" and unknown.is_closed()
    long = write_bytes("bob", "SUBMIT web {"x".repeat(70_000)}\nSUBMIT web +a\n", 1s)
    expect long.bytes() == "ERR long\n" and long.is_closed()
    expect send("cy", "SUBMIT web +a") == "OK 1"
  })
}

test "a diff can't hold a hidden character, though a reason can" {
  with_server(() => {
    for hidden in ["\u{200b}", "\u{ad}", "\u{fe0f}", "\u{e0041}"] {
      expect send("bob", "SUBMIT acl +deny=mal{hidden}lory") == "ERR bad"
    }

    expect send("bob", "SUBMIT acl +name=é✓") == "OK 1"
    expect id_in(send("cy", "NEXT")) == 1
    expect send("cy", "REJECT 1 n\u{200c}o") == "OK returned"
  })
}

test "the server won't start if one person could have two spellings" {
  with_server(() => {
    send_sigterm()
    since = checkpoint()
    start(["TOKENS=ann:{token_of("ann")},Ann:{token_of("Ann")}", "--listen", "127.0.0.1:8090"])
    expect since.exit_codes() == [2]
  })
}
