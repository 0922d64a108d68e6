// TOKENS=name:token,… desk --listen HOST:PORT [--data DIR]
//
// A desk where two reviewers check each change to a configuration snapshot before it's published.
import cli
import net
import system
import server/config
import server/listener
import server/state_machine
import ./engine { Engine }
import ./talk
import ./words { Name }

data Options is cli.Cli {
  listen: net.Address,  // where clients connect
  data: cli.File?,      // the folder that holds the changes (data by default)
}

fn read_tokens() -> config.Tokens {
  tokens = config.tokens_from_env("TOKENS")
  if tokens.names().any(name => Name.of(name) is none) {
    fail config.invalid("TOKENS", "a name is 1 to 64 of a-z, 0-9 and . _ - @")
  }

  tokens
}

fn serve(address: net.Address, tokens: config.Tokens) {
  has_listened = listener.serve(
    address.host,
    address.port,
    talk.options,
    port => Console.line("listening on {address.line_with_port(port)}"),
    connection => talk.handle_connection(edit connection, tokens),
    talk.send_goodbye,
  )
  if not has_listened { fail config.exit_error(1, "couldn't listen") }
}

fn main() {
  system.private_file_modes()  // so that this machine's other users can't read what it saves
  options = cli.read<Options>("desk")
  tokens = read_tokens()
  folder: Path = options.data?.path() else "data"
  with Engine = state_machine.new() { engine.run(folder, () => serve(options.listen, tokens)) }
}
