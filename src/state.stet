// The saved game, and the changes that can be made to it.
import server/rules
import server/saved_state
import server/store
import ./arrivals
import ./game { Game }
import ./moves { Event, Move }
import ./news { News }
import ./rulebook
import ./wording
import ./yard { Yard }

pub type State {
  saved_game: Game? = none,  // There's none only until the first start has saved one.
  pub readonly news: News = News.new(),

  // Its only row is at 0. No connection outlasts the server, so it needn't be saved.
  line_count: store.Table<Int, Int, store.Unsaved> = store.Table(),
}

pub State is store.Tables

pub const database = saved_state.Database<State>.new()

pub State is saved_state.Stored {
  fn rules(before: State, after: State, edit tx: saved_state.Tx) {
    if before.saved_game is some(earlier) {
      is_forward = after.game().yard.hour >= earlier.yard.hour
      kept_clock = tx.keeps_rule("the clock never goes back", is_forward)
      proved require kept_clock

      // Whatever is saved follows from the last save by the rulebook.
      proved require tx.skips_proof or (after.saved_game is some(later) and later.follows(earlier))

      // So an old map can't pass for a new one.
      proved require tx.skips_proof or counts_moves(before, after)
    }
  }
}

// The count of lines never falls, and it rises if anything but an hour has changed the yard.
spec fn counts_moves(before: State, after: State) -> Bool {
  is_moved = before.saved_game is some(earlier)
    and after.saved_game is some(later)
    and later.yard.hour == earlier.yard.hour
    and not identical(later.yard, earlier.yard)
  added = (after.line_count.row(0) else 0) - (before.line_count.row(0) else 0)
  added >= if is_moved { 1 } else { 0 }
}

pub fn State.game(self) -> edit Game {
  edit game = @saved_game else panic("the game is begun before the server listens")
  game
}

// How many lines of moves the crew has played since the server started.
fn State.lines_played(self) -> Int { @line_count.get(0) else 0 }

// The game as it's been saved, and the count of lines at the same moment.
pub data Snapshot { game: Game, lines_played: Int }

pub fn current() -> Snapshot {
  state = database.state()
  Snapshot { game: state.game(), lines_played: state.lines_played() }
}

// A saved game carries on with its own seed.
pub fn begin_game(seed: Int) {
  database.change(rules.no_caller(), (state, _) => {
    if state.saved_game is none { state.saved_game = Game.new(seed) }
  })
}

pub fn pass_hour() {
  claim saved_state.Database.change.calls.size == 1

  database.change(rules.no_caller(), (state, _) => {
    claim old state.saved_game is some(was)
      and state.saved_game is some(now)
      and rulebook.is_hour(was.yard, arrivals.draw(was.seed, was.yard.hour), now.yard)

    happened = state.game().pass_hour()
    _ = state.news.post(wording.hour_news(state.game().yard, happened))
  })
}

// What a line of moves did, the yard and the count as it left them, and the news that tells of it.
pub data Played { events: List<Event>, yard: Yard, lines_played: Int, news_number: Int }

// The line is legal, but it would pack a bunch, and the player's map is older than the latest line.
pub data CrewMoved {}

// Returns once the moves are on disk. `lines_at_map` is how many lines had been played when the
// player was last sent a map.
pub fn play(name: Str, line: [Move], lines_at_map: Int) -> Played {
  claim if succeeds {
    any was: Yard { rulebook.is_line(was, line, result.events, result.yard) }
  }

  claim saved_state.Database.change.calls.size == 1  // So the line isn't played twice.

  database.change(rules.no_caller(), (state, _) => {
    // The player's whole line is saved, and what they're shown is what was saved.
    claim if succeeds {
      old state.saved_game is some(was)
        and state.saved_game is some(now)
        and rulebook.is_line(was.yard, line, result.events, now.yard)
        and identical(result.yard, now.yard)
    }

    // Nothing is packed if any line has been played since the player's map.
    claim if succeeds and (old state).lines_played() != lines_at_map {
      old state.saved_game is some(was) and result.yard.shed.packed == was.yard.shed.packed
    }

    // Every line counts, and its own map is up to date.
    claim if succeeds {
      state.lines_played() == (old state).lines_played() + 1
        and result.lines_played == state.lines_played()
    }

    // A line is only refused for the crew's moves if there were some, and it's legal and packs.
    claim if fails CrewMoved(_) {
      (old state).lines_played() != lines_at_map
        and old state.saved_game is some(was)
        and rulebook.would_pack(was.yard, line)
    }

    gate_before = state.game().yard.shed.gate
    packed_before = state.game().yard.shed.packed
    events = state.game().play(line)

    // This comes after the game's own refusals, and failing discards the moves.
    has_packed = state.game().yard.shed.packed != packed_before
    if has_packed and state.lines_played() != lines_at_map { fail CrewMoved {} }

    lines_played = state.lines_played() + 1
    state.line_count.put(0, lines_played)
    news = wording.crew_news(name, events, gate_before, state.game().yard.shed.gate)
    news_number = state.news.post(news)
    Played { events, yard: state.game().yard, lines_played, news_number }
  })
}
