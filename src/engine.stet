// Runs commands on the Desk one at a time, and logs each before its caller gets the reply.
import bytes { Bytes }
import error
import server/state_machine
import ./desk { Desk }
import ./refusal { Refusal }
import ./words { Diff, Name, Snapshot }

pub type Command = submit(author: Name, snapshot: Snapshot, diff: Diff)
pub Command is Bytes

pub shared port Engine = state_machine.Machine<Desk, Command, (), Text, Refusal, ()>

// Loads the desk from `folder`, and keeps it there for as long as `serve` runs.
pub fn run(folder: Path, serve: concurrent fn() fails error.Error) {
  state_machine.run(Engine, folder, Desk.new, execute: apply, look_up: (_, _) => (), serve: serve)
}

// Returns the reply for the client, once the command is on disk.
pub fn execute(command: Command) -> Text { state_machine.execute(Engine, command) }

fn apply(edit state: Desk, command: Command) -> Text fails Refusal {
  match command {
    :submit(author, snapshot, diff) => "OK {state.submit(author, snapshot, diff)}"
  }
}
