// Handles one player's connection. Every reply ends with an empty line, and news comes between
// replies, in lines that begin with a star.
import error
import net
import rate_limit
import tasks
import server/listener
import server/saved_state
import ./forecast
import ./game { Game, Refused }
import ./moves { Move }
import ./protocol
import ./state { CrewMoved, database, Snapshot }
import ./view
import ./wording

const max_line_size = 1_024

// Switches and couplings cost no hauls, so this is what keeps one connection from flooding the
// disk and the news.
const pace = rate_limit.BucketLimit { n: 10, per: 1s, burst: 50 }

// wording.too_slow tells players of the first two.
pub const options: listener.Options = listener.Options {
  idle_timeout: 5m,  // to give a name
  request_read_timeout: 30s,
  shutdown_timeout: 4s,
  files_per_connection: 0,
  limits: tasks.Limits { cpu: :per_slice(10s), memory: 4 << 20 },
}

type Player {
  name: Text,
  seen: Int,  // the last item of news that they've had, or have chosen to skip
  hears_news: Bool = true,
  lines_at_map: Int = 0,  // how many lines the crew had played when their last map was drawn
}

pub fn handle_connection(edit connection: listener.Connection) {
  // The game is only changed in answer to a line, and each line is answered once, as it was read.
  claim never uses saved_state.Database.change except [Player.respond]
  claim before Player.respond(_, request) {
    last protocol.parse returned some(parsed) and request == parsed
  }

  claim before protocol.parse(text) { last Player.read_line returned typed and text == typed }
  claim before Player.respond(_, _) {
    after Player.respond(_, _) returned _ { Player.read_line called }
  }

  claim before Player.read_line(_, _) {
    after protocol.parse(_) returned some(_) { Player.respond called }
  }

  // Every map counts, and a line is judged by the last one.
  claim never uses view.look except [Player.draw_map_and_allow_packing]
  claim before state.play(_, _, lines_at_map) {
    last Player.draw_map_and_allow_packing(_, shown) returned _
      and lines_at_map == shown.lines_played
  }

  // A map's count comes from the state that was last read or saved.
  claim before Player.draw_map_and_allow_packing(_, shown) {
    (last state.current returned now and shown.lines_played == now.lines_played)
      or (last state.play returned played and shown.lines_played == played.saved.lines_played)
  }

  connection.send(as_reply(wording.greeting))
  connection.mark_idle()

  // The client may be speaking another protocol, so its later lines mustn't run as commands.
  name = protocol.parse_name(connection.read_line(max_line_size))
    else return connection.send(as_reply(wording.bad_name))

  connection.idle_timeout = forever  // A player may only watch. TCP keepalive drops a dead one.
  var player = Player { name, seen: database.state().news.latest() }
  map = player.draw_map_and_allow_packing(state.current())
  connection.send(as_reply(wording.welcome(name, map)))
  var allowance = rate_limit.Bucket.full(pace, Clock.monotonic())
  loop {
    invariant last Player.draw_map_and_allow_packing(_, shown) returned _
      and player.lines_at_map == shown.lines_played

    wait_for_turn(edit connection, edit allowance)
    request = protocol.parse(player.read_line(edit connection))
    reply = if request is some(known) { player.respond(known) } else { wording.not_a_command }

    connection.send(as_reply(reply))
    if request is some(:quit) { return }
  }
}

fn as_reply(words: Str) -> Text { "{words}\n\n" }

// A backlog could outlast a shutdown, which would then reset the connection, so it's left unplayed.
fn wait_for_turn(edit connection: listener.Connection, edit allowance: rate_limit.Bucket) {
  while allowance.try_take(pace, Clock.monotonic()) is :wait(delay) {
    connection.flush()
    connection.mark_idle()
    if listener.is_draining() or tasks.sleep(delay) is not :woke {
      fail listener.EndReason.draining
    }
  }
}

// Sends the news as it comes, until the player has typed a line.
fn Player.read_line(edit self, edit connection: listener.Connection) -> List<u8> {
  loop {
    connection.send(@take_news(database.state().news.latest()))
    seen = @seen
    watch = database.watch(state => state.news.latest() > seen) catch e {
      Log.line("can't watch for news: {e}")
      fail listener.EndReason.aborted
    }

    connection.mark_idle()  // A shutdown doesn't wait for a player who is between requests.
    return connection.read_line_or(max_line_size, watch.key, () => watch.is_due()) else continue
  }
}

fn Player.take_news(edit self, through: Int) -> Text {
  seen = replace(edit @seen, through)
  if @hears_news { database.state().news.lines(seen, through) } else { "" }
}

fn Player.respond(edit self, request: protocol.Request) -> Text {
  // Nothing else that a player can ask for changes the game, not even a trial.
  claim before saved_state.Database.change(_, _, _) { request is :play(_) }
  claim never uses saved_state.Database.change except [state.play]
  claim before state.play(_, moves, _) { request is :play(line) and moves == line }
  claim state.play.calls.size == if request is :play(_) { 1 } else { 0 }

  // A line is judged by the map before it, and only a map brings the player up to date.
  claim before state.play(_, _, lines_at_map) {
    lines_at_map == old @lines_at_map and not Player.draw_map_and_allow_packing called
  }

  claim if Player.draw_map_and_allow_packing called {
    last Player.draw_map_and_allow_packing(_, shown) returned _
      and @lines_at_map == shown.lines_played
  } else {
    @lines_at_map == old @lines_at_map
  }

  match request {
    :look => @draw_map_and_allow_packing(state.current())
    :forecast => show_forecast(state.current().game)
    :tally => view.tally(state.current().game.yard)
    :play(line) => @play(line)
    :rehearse(line) => @rehearse(line)
    :hear_news(is_on) => {
      @hears_news = is_on
      wording.news_switched(is_on)
    }
    :help => wording.help
    :quit => wording.goodbye
  }
}

// Every map is drawn here. The player may then pack, until a crewmate plays another line.
fn Player.draw_map_and_allow_packing(edit self, shown: Snapshot) -> Text {
  @lines_at_map = shown.lines_played
  view.look(shown.game.yard)
}

fn show_forecast(game: Game) -> Text {
  shed = game.yard.shed
  view.forecast(shed.docked, forecast.waits(shed), forecast.outlooks(game))
}

// Plays the moves on a copy of the game, which is then dropped.
fn Player.rehearse(edit self, line: [Move]) -> Text {
  var trial = state.current()
  events = trial.game.play(line) catch refused { return wording.refused(line, refused) }
  wording.trial(events, @draw_map_and_allow_packing(trial), show_forecast(trial.game))
}

fn Player.play(edit self, line: [Move]) -> Text {
  // The line is played once, as it was given, and the only map that's drawn is the saved one.
  claim state.play.calls.size == 1
  claim before state.play(_, moves, _) { moves == line }
  claim before view.look(shown) {
    if state.play failed CrewMoved(_) {
      last state.current returned now and identical(shown, now.game.yard)
    } else {
      any state.play(_, _, _) returned played { identical(shown, played.saved.game.yard) }
    }
  }

  played = state.play(@name, line, @lines_at_map) catch e {
    return match e {
      Refused(refused) => wording.refused(line, refused)
      CrewMoved(_) => wording.crew_moved(@draw_map_and_allow_packing(state.current()))
      error.Error(failure) => @report_unsaved(failure)
    }
  }

  // The reply comes after any earlier news, and takes the place of the player's own item.
  earlier = @take_news(played.news_number - 1)
  @seen = played.news_number
  "{earlier}{wording.events(played.events)}\n{@draw_map_and_allow_packing(played.saved)}"
}

fn Player.report_unsaved(edit self, failure: error.Error) -> Text {
  Log.line("can't save a line of moves: {failure}")
  if failure.had_no_effect() { return wording.cannot_save }

  // The line may be on the disk, for a restart to find, until the next save settles it. So an hour
  // that came before the line mustn't be told after this reply.
  earlier = @take_news(database.state().news.latest())
  "{earlier}{wording.unsure}"
}

pub fn send_goodbye(socket: net.Conn, reason: listener.EndReason) {
  last_words = match reason {
    :full => wording.server_full
    :draining => wording.server_stopping
    :too_long => wording.line_too_long
    :idle => wording.too_slow
    :stopped(_) | :closed | :aborted => return
  }

  _ = Net.write(socket, as_reply(last_words))
}
