// The saved game, and the changes that can be made to it.
import server/rules
import server/saved_state
import server/store
import ./arrivals
import ./game { Game }
import ./line_count { LineCount }
import ./moves { Event, Move }
import ./news { News }
import ./rulebook
import ./wording
import ./yard { Yard }

pub type State {
  saved_game: Game? = none,  // There's none only until the first start has saved one.
  pub readonly news: News = News.new(),
  lines_played: LineCount = LineCount.new(),
}

pub State is store.Tables

pub const database = saved_state.Database<State>.new()

pub State is saved_state.Stored {
  fn rules(before: State, after: State, edit tx: saved_state.Tx) {
    if before.saved_game is some(earlier) {
      is_forward = after.game().yard.hour >= earlier.yard.hour
      kept_clock = tx.keeps_rule("the clock never goes back", is_forward)
      proved require kept_clock

      // Whatever is saved follows from the last save by the rulebook.
      proved require tx.skips_proof or (after.saved_game is some(later) and later.follows(earlier))

      // So an old map can't pass for a new one.
      proved require tx.skips_proof or counts_moves(before, after)
    }
  }
}

// The count of lines never falls, and it rises if anything but an hour has changed the yard.
spec fn counts_moves(before: State, after: State) -> Bool {
  is_moved = before.saved_game is some(earlier)
    and after.saved_game is some(later)
    and later.yard.hour == earlier.yard.hour
    and not identical(later.yard, earlier.yard)
  added = after.lines_played.value() - before.lines_played.value()
  added >= if is_moved { 1 } else { 0 }
}

pub fn State.game(self) -> edit Game {
  edit game = @saved_game else panic("the game is begun before the server listens")
  game
}

// A game, and how many lines the crew had played at the same moment. Every map is drawn from one,
// so that the server knows which lines its player has seen.
pub data Snapshot { game: Game, lines_played: Int }

fn State.snapshot(self) -> Snapshot {
  Snapshot { game: @game(), lines_played: @lines_played.get() }
}

pub fn current() -> Snapshot { database.state().snapshot() }

// A saved game carries on with its own seed.
pub fn begin_game(seed: Int) {
  database.change(rules.no_caller(), (state, _) => {
    if state.saved_game is none { state.saved_game = Game.new(seed) }
  })
}

pub fn pass_hour() {
  claim saved_state.Database.change.calls.size == 1

  database.change(rules.no_caller(), (state, _) => {
    claim old state.saved_game is some(was)
      and state.saved_game is some(now)
      and rulebook.is_hour(was.yard, arrivals.draw(was.seed, was.yard.hour), now.yard)

    happened = state.game().pass_hour()
    _ = state.news.post(wording.hour_news(state.game().yard, happened))
  })
}

// What a line of moves did, the game as it was saved, and the news that tells of it.
pub data Played { events: List<Event>, saved: Snapshot, news_number: Int }

// The line is legal, but it would pack a bunch, and the player's map is older than the latest line.
pub data CrewMoved {}

// Returns once the moves are on disk. `lines_at_map` is how many lines had been played when the
// player was last sent a map.
pub fn play(name: Str, line: [Move], lines_at_map: Int) -> Played {
  claim if succeeds {
    any was: Yard {
      rulebook.is_line(was, line, result.events, result.saved.game.yard)
    }
  }

  claim saved_state.Database.change.calls.size == 1  // So the line isn't played twice.

  database.change(rules.no_caller(), (state, _) => {
    // The player's whole line is saved, and what they're shown is what was saved.
    claim if succeeds {
      old state.saved_game is some(was)
        and state.saved_game is some(now)
        and rulebook.is_line(was.yard, line, result.events, now.yard)
        and identical(result.saved.game.yard, now.yard)
    }

    // Nothing is packed if any line has been played since the player's map.
    claim if succeeds and (old state).lines_played.value() != lines_at_map {
      old state.saved_game is some(was)
        and result.saved.game.yard.shed.packed == was.yard.shed.packed
    }

    // Every line counts, and its own map is up to date.
    claim if succeeds {
      state.lines_played.value() == (old state).lines_played.value() + 1
        and result.saved.lines_played == state.lines_played.value()
    }

    // A line is only refused for the crew's moves if there were some, and it's legal and packs.
    claim if fails CrewMoved(_) {
      (old state).lines_played.value() != lines_at_map
        and old state.saved_game is some(was)
        and rulebook.would_pack(was.yard, line)
    }

    gate_before = state.game().yard.shed.gate
    events = state.play_unless_crew_moved(line, lines_at_map)
    news = wording.crew_news(name, events, gate_before, state.game().yard.shed.gate)
    news_number = state.news.post(news)
    Played { events, saved: state.snapshot(), news_number }
  })
}

// **Crewmates.** A line mustn't pack a bunch on an outdated map. The game's own refusals come
// first, so the line is played before it's judged, and failing has the store discard its moves.
fn State.play_unless_crew_moved(edit self, line: [Move], lines_at_map: Int) -> List<Event> {
  packed_before = @game().yard.shed.packed
  events = @game().play(line)
  has_packed = @game().yard.shed.packed != packed_before
  if has_packed and @lines_played.get() != lines_at_map { fail CrewMoved {} }

  @lines_played.add_one()
  events
}
