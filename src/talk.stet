// Handles one player's connection. Every reply ends with an empty line.
import error
import net
import tasks
import server/listener
import ./forecast
import ./game { Game, Refused }
import ./moves { Move }
import ./protocol
import ./state { database }
import ./view
import ./wording

const max_line_size = 1_024

pub const options: listener.Options = listener.Options {
  request_read_timeout: 30s,
  shutdown_timeout: 4s,
  files_per_connection: 0,
  limits: tasks.Limits { cpu: :per_slice(10s), memory: 4 << 20 },
}

pub fn handle_connection(edit connection: listener.Connection) {
  connection.send("THE BANANA CABLEWAY\nWhat's your name?\n\n")
  connection.mark_idle()

  // The client may be speaking another protocol, so its later lines mustn't run as commands.
  name = protocol.parse_name(connection.read_line(max_line_size))
    else return connection.send("No: a name is 1 to 16 letters or digits.\n\n")

  connection.idle_timeout = forever  // A player may only watch. TCP keepalive drops a dead one.
  connection.send("Welcome to the crew, {name}.\n{look()}\n\n")
  loop {
    connection.mark_idle()  // A shutdown doesn't wait for a player who is between requests.
    reply = match protocol.parse(connection.read_line(max_line_size)) {
      some(:look) => look()
      some(:forecast) => show_forecast(database.state().game())
      some(:rehearse(line)) => rehearse(database.state().game(), line)
      some(:tally) => view.tally(database.state().game().yard)
      some(:play(line)) => play(line)
      some(:quit) => return connection.send("Goodbye.\n\n")
      none => "No: that isn't a command."
    }

    connection.send("{reply}\n\n")
  }
}

fn look() -> Text { view.look(database.state().game().yard) }

fn show_forecast(game: Game) -> Text { view.forecast(game.yard, forecast.outlooks(game)) }

// Plays the moves on a copy of the game, which is then dropped.
fn rehearse(take game: Game, line: [Move]) -> Text {
  events = game.play(line) catch refused { return wording.refused(line, refused) }
  """
    Only a trial. This is what would happen:
    {wording.events(events)}
    {view.look(game.yard)}
    {show_forecast(game)}
    """
}

fn play(line: [Move]) -> Text {
  (events, after) = state.play(line) catch e {
    return match e {
      Refused(refused) => wording.refused(line, refused)
      error.Error(failure) => report_unsaved(failure)
    }
  }

  "{wording.events(events)}\n{view.look(after.yard)}"
}

fn report_unsaved(failure: error.Error) -> Text {
  Log.line("can't save a line of moves: {failure}")
  if failure.had_no_effect() {
    return "No: the game can't be saved just now. Nothing moved."
  }

  "Unsure: that may or may not have been saved. Look before you send it again."
}

pub fn send_goodbye(socket: net.Conn, reason: listener.EndReason) {
  match reason {
    :full => _ = Net.write(socket, "The server is full. Try again later.\n\n")
    :draining => _ = Net.write(socket, "The server is stopping. The game is saved.\n\n")
    :too_long => _ = Net.write(socket, "No: that line is too long.\n\n")
    :idle | :stopped(_) | :closed | :aborted => {}
  }
}
