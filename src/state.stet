// The saved game, and the changes that can be made to it.
import server/rules
import server/saved_state
import server/store
import ./arrivals
import ./game { Game }
import ./moves { Event, Move }
import ./news { News }
import ./rulebook
import ./wording
import ./yard { Yard }

// There's no game only until the first start has saved one.
pub type State { saved_game: Game? = none, pub readonly news: News = News.new() }

pub State is store.Tables

pub const database = saved_state.Database<State>.new()

pub State is saved_state.Stored {
  fn rules(before: State, after: State, edit tx: saved_state.Tx) {
    if before.saved_game is some(earlier) {
      is_forward = after.game().yard.hour >= earlier.yard.hour
      kept_clock = tx.keeps_rule("the clock never goes back", is_forward)
      proved require kept_clock

      // Whatever is saved follows from the last save by the rulebook.
      proved require tx.skips_proof or (after.saved_game is some(later) and later.follows(earlier))
    }
  }
}

pub fn State.game(self) -> edit Game {
  edit game = @saved_game else panic("the game is begun before the server listens")
  game
}

// A saved game carries on with its own seed.
pub fn begin_game(seed: Int) {
  database.change(rules.no_caller(), (state, _) => {
    if state.saved_game is none { state.saved_game = Game.new(seed) }
  })
}

pub fn pass_hour() {
  claim saved_state.Database.change.calls.size == 1

  database.change(rules.no_caller(), (state, _) => {
    claim old state.saved_game is some(was)
      and state.saved_game is some(now)
      and rulebook.is_hour(was.yard, arrivals.draw(was.seed, was.yard.hour), now.yard)

    happened = state.game().pass_hour()
    _ = state.news.post(wording.hour_news(state.game().yard, happened))
  })
}

// What a line of moves did, the yard as it left it, and the item of news that tells of it.
pub data Played { events: List<Event>, yard: Yard, news_number: Int }

// Returns once the moves are on disk.
pub fn play(name: Str, line: [Move]) -> Played {
  claim if succeeds {
    any was: Yard { rulebook.is_line(was, line, result.events, result.yard) }
  }

  claim saved_state.Database.change.calls.size == 1  // So the line isn't played twice.

  database.change(rules.no_caller(), (state, _) => {
    // The player's whole line is saved, and what they're shown is what was saved.
    claim if succeeds {
      old state.saved_game is some(was)
        and state.saved_game is some(now)
        and rulebook.is_line(was.yard, line, result.events, now.yard)
        and identical(result.yard, now.yard)
    }

    gate_before = state.game().yard.shed.gate
    events = state.game().play(line)
    news = wording.crew_news(name, events, gate_before, state.game().yard.shed.gate)
    news_number = state.news.post(news)
    Played { events, yard: state.game().yard, news_number }
  })
}
