// TOKENS=name:token,… desk --listen HOST:PORT [--data DIR] [--claim-time 15m]
//
// A desk where two reviewers check each change to a configuration snapshot before it's published.
import cli
import net
import system
import server/config
import server/listener
import server/state_machine
import ./engine { Engine }
import ./line { Line }
import ./privacy  // Nothing calls it, but without this, proving just this program would skip it.
import ./seats { Seats }
import ./talk
import ./words { Name, Team }

type ClaimTime = Duration where 1s <= it <= 24h * 365, "must be from a second to a year"

data Options is cli.Cli {
  listen: net.Address,          // where clients connect
  data: cli.File?,              // the folder that holds the changes (data by default)
  claim_time: ClaimTime = 15m,  // how long a reviewer has to judge a change
}

fn team_of(tokens: config.Tokens) -> Team {
  tokens.names().map(name => {
    Name.of(name) else fail config.invalid("TOKENS", "a name is 1 to 64 of a-z, 0-9 and . _ - @")
  })
}

fn serve(address: net.Address, settings: talk.Settings) {
  has_listened = listener.serve(
    address.host,
    address.port,
    talk.options,
    port => Console.line("listening on {address.line_with_port(port)}"),
    connection => talk.handle_connection(edit connection, settings),
    talk.send_goodbye,
    background: line.usher,
  )
  if not has_listened { fail config.exit_error(1, "couldn't listen") }
}

pub fn main() {
  system.private_file_modes()  // so that this machine's other users can't read what it saves
  options = cli.read<Options>("desk")
  tokens = config.tokens_from_env("TOKENS")
  team = team_of(tokens)
  settings = talk.Settings { tokens, team, claim_time: options.claim_time }
  folder: Path = options.data?.path() else "data"
  with Engine = state_machine.new(), Line = line.new(), Seats = seats.new() {
    engine.run(folder, team, () => serve(options.listen, settings))
  }
}
