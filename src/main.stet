// waves --listen HOST:PORT [--data DIR]
//
// Plans a desktop migration in weekly waves, over a line-based protocol that README.md describes.
// TOKENS lists the planners, as in "ann:TOKEN,bo:TOKEN".
import cli
import net
import system
import tasks
import server/config
import server/listener
import server/saved_state
import ./state { database }
import ./talk

data Options is cli.Cli {
  listen: net.Address,  // where planners connect
  data: cli.File?,      // the folder that holds the inventory and the waves (data by default)
}

pub fn main() {
  system.private_file_modes()
  Options { listen: address, data } = cli.read<Options>("waves")
  tokens = config.tokens_from_env("TOKENS")
  folder: Path = data?.path() else "data"
  with saved_state.Store = database.open_in(folder) {
    database.upkeep().run(() => serve(address, tokens))
  }
}

fn serve(address: net.Address, tokens: config.Tokens) {
  has_listened = listener.serve(
    address.host,
    address.port,
    talk.options,
    port => Console.line("listening on {address.line_with_port(port)}"),
    connection => talk.handle_connection(edit connection, tokens),
    talk.send_goodbye,
  )
  if not has_listened { tasks.quit(1) }
}
