// cableway --listen HOST:PORT [--hour 20s] [--seed N]
//
// The Banana Cableway, a shunting puzzle for line-by-line TCP clients. README.md has the rules.
import cli
import net
import system
import tasks
import server/listener
import server/saved_state
import ./state { database }
import ./talk

type HourLength = Duration where it > 0s, "has to be more than 0s"

data Options is cli.Cli {
  listen: net.Address,     // where players connect
  hour: HourLength = 20s,  // how long an hour on the plantation lasts
  seed: Int?,              // decides what a new game brings (random by default)
}

// The exit code is 2 for a bad option, 3 if the data is in use, 4 if it's damaged, and 1 for any
// other failure.
fn main() {
  system.private_file_modes()  // so that this machine's other users can't read what it saves
  options = cli.read<Options>("cableway")
  with saved_state.Store = database.open() {
    state.begin_game(options.seed else Random.below(Int.max_value()))
    database.upkeep().run(() => serve(options))
  }
}

fn serve(options: Options) {
  address = options.listen
  has_listened = listener.serve(
    address.host,
    address.port,
    talk.options,
    port => Console.line("listening on {address.line_with_port(port)}"),
    connection => talk.handle_connection(edit connection),
    talk.send_goodbye,
    background: () => run_clock(options.hour),
  )
  if not has_listened { tasks.quit(1) }
}

// An hour that can't be saved doesn't pass, so nothing spoils while the crew is unable to move it.
fn run_clock(hour: Duration) {
  while tasks.sleep(hour) is :woke {
    state.pass_hour() catch e { Log.line("can't save the hour: {e}") }
  }
}
