// Handles one connection: it signs the client in, and then answers each line in turn.
import error
import net
import tasks
import unicode
import server/auth_throttle
import server/config
import server/listener
import ./engine { Engine }
import ./line
import ./protocol { Request }
import ./refusal { Refusal }
import ./seats { Seats }
import ./words { Name, Team }

const max_sign_in_size = 1024
const sign_in_time = 60s  // In all. The listener's limits start again at a line's first byte.

pub data Settings { tokens: config.Tokens, team: Team, claim_time: Duration }

pub const options: listener.Options = listener.Options {
  shutdown_timeout: 4s,
  request_read_timeout: 60s,
  files_per_connection: 0,
  memory_per_connection: 4 * protocol.max_line_size,
  limits: tasks.Limits { cpu: :per_slice(10s), memory: 4 << 20 },
}

pub fn handle_connection(edit connection: listener.Connection, settings: Settings) {
  // Nothing is done or read except as the person who signed in.
  claim before respond(_, asker, _, _) { last sign_in returned some(name) and name == asker }
  claim never uses Engine except [respond]

  // The connection has one of that person's seats for as long as it's served.
  claim before respond(_, asker, _, _) {
    Seats.occupy(asker) returned some(_) and Seats.release never called
  }

  // Nothing behind a wait is run once that has found the client gone, or too far ahead.
  claim before respond(_, _, _, _) { line.wait_for_change never failed listener.EndReason(_) }

  // No reply waits for a later request, which could take longer than a reviewer's deadline.
  claim before respond(_, _, _, _) {
    after listener.Connection.send(_, _) returned _ { listener.Connection.flush returned _ }
  }

  person = sign_in(edit connection, settings.tokens) else return
  _seat = Seats.occupy(person) else return connection.send("ERR busy\n")
  connection.send("OK {person}\n")

  // A reviewer is silent while they read a change. TCP keepalive drops a dead connection.
  connection.idle_timeout = forever
  loop {
    connection.flush()
    connection.mark_idle()
    text = connection.read_line(protocol.max_line_size)
    reply = respond(edit connection, person, protocol.parse(text), settings) catch e {
      match e {
        // The client may be speaking some other protocol, so its later lines aren't run.
        Refusal(:unknown) => return connection.send("ERR unknown\n")
        Refusal(refusal) => "ERR {refusal.name}"
        error.Error(failure) => if failure.had_no_effect() { "ERR down" } else { "ERR unsure" }
        listener.EndReason(reason) => fail reason
      }
    }

    connection.send("{reply}\n")
  }
}

// Reads the connection's first line. If that has no valid token, this answers it and returns none.
fn sign_in(edit connection: listener.Connection, tokens: config.Tokens) -> Name? {
  connection.mark_idle()
  text = tasks.limit_waits(sign_in_time, () => connection.read_line(max_sign_in_size))
  outcome: auth_throttle.Outcome<Text> = match protocol.parse_sign_in(text) {
    some(token) => auth_throttle.verify_token_text(connection.socket, token, tokens)
    none => :invalid
  }

  match outcome {
    :valid(name) => return Name.of(name) else panic("main has checked the names")
    :invalid => connection.send("ERR auth\n")
    :try_later => connection.send("ERR busy\n")
  }

  none
}

fn respond(
  edit connection: listener.Connection,
  person: Name,
  request: Request,
  settings: Settings,
) -> Text {
  claim never uses Engine except [engine.ask, engine.execute, line.wait_for_change]
  claim before engine.ask(asker, _, _) { asker == person }
  claim before line.wait_for_change(_, reviewer, _, _) { reviewer == person }
  claim before engine.execute(command) {
    match command {
      :submit(author, snapshot, diff) => author == person and request == :submit(snapshot, diff)
      :propose(author, snapshot, base, diff) =>
        author == person and request == :propose(snapshot, base, diff)
      :follow(author, id, diff) => author == person and request == :follow(id, diff)
      :withdraw(asker, id) => asker == person and request == :withdraw(id)
      :hand_over(asker, id, colleague) =>
        asker == person and request == :hand_over(id, colleague) and settings.team.has(colleague)
      :judge(reviewer, id, verdict, _) => reviewer == person and request == :judge(id, verdict)
      :give(_, _, _, _) => request is :next(_)
      :take_back(_, _) | :expire_claims(_) => false
    }
  }

  // No new diff holds an invisible character.
  claim before engine.execute(command) {
    if command is :submit(_, _, diff) | :propose(_, _, _, diff) | :follow(_, _, diff) {
      not diff.chars.any(char => unicode.is_default_ignorable(char))
    }
  }

  match request {
    :submit(snapshot, diff) => engine.execute(:submit(person, snapshot, diff))
    :propose(snapshot, base, diff) => engine.execute(:propose(person, snapshot, base, diff))
    :follow(id, diff) => engine.execute(:follow(person, id, diff))
    :withdraw(id) => engine.execute(:withdraw(person, id))
    :hand_over(id, colleague) => {
      // The engine can't check this, since it may replay the command once the team has changed.
      if not settings.team.has(colleague) { fail Refusal.bad }
      engine.execute(:hand_over(person, id, colleague))
    }
    :next(timeout) =>
      line.wait_for_change(edit connection, person, timeout, settings.claim_time) else "NONE"
    :judge(id, verdict) => engine.execute(:judge(person, id, verdict, Clock.now()))
    :ask(question) => engine.ask(person, question, Clock.now())
  }
}

pub fn send_goodbye(socket: net.Conn, reason: listener.EndReason) {
  match reason {
    :full => _ = Net.write(socket, "ERR busy\n")
    :too_long => _ = Net.write(socket, "ERR long\n")
    :draining | :idle | :stopped(_) | :closed | :aborted => {}
  }
}
