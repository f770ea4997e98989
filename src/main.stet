// gangq --listen HOST:PORT [--data DIR]
//
// A queue that starts a job on many workers at once, or on none. README.md has the protocol.
// RESEARCHER_TOKENS and WORKER_TOKENS hold comma-separated name:token pairs.
import cli
import net
import system
import tasks
import server/config
import server/listener
import server/saved_state
import ./clock { Run, ThisRun }
import ./presence { Presence, Sessions }
import ./scheduler { Alarm, Bell }
import ./state { database }
import ./talk

data Options is cli.Cli {
  listen: net.Address,  // where researchers and workers connect
  data: cli.File?,      // the folder that holds the queue (data by default)
}

fn run_listener(address: net.Address, tokens: talk.Tokens) {
  has_listened = listener.serve(
    address.host,
    address.port,
    talk.options,
    port => Console.line("listening on {address.line_with_port(port)}"),
    connection => talk.handle_connection(edit connection, tokens),
    talk.send_goodbye,
    background: scheduler.run,
  )
  if not has_listened { tasks.quit(1) }
}

fn main() {
  system.private_file_modes()  // so that this machine's other users can't read what it saves
  options = cli.read<Options>("gangq")
  tokens = talk.Tokens {
    researchers: config.tokens_from_env("RESEARCHER_TOKENS"),
    workers: config.tokens_from_env("WORKER_TOKENS"),
  }

  data: Path = options.data?.path() else "data"
  with saved_state.Store = database.open_in(data, saved_state.Options {}),
      Presence = Sessions(),
      Alarm = Bell(),
      ThisRun = Run() {
    database.upkeep().run(() => run_listener(options.listen, tokens))
  }
}
