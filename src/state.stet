// The saved game, and the changes that can be made to it.
import server/rules
import server/saved_state
import server/store
import ./game { Game }
import ./moves { Event, Move }
import ./news { News }
import ./wording
import ./yard { Yard }

// There's no game only until the first start has saved one.
pub type State { saved_game: Game? = none, pub readonly news: News = News.new() }

pub State is store.Tables

pub const database = saved_state.Database<State>.new()

pub State is saved_state.Stored {
  fn rules(before: State, after: State, edit tx: saved_state.Tx) {
    if before.saved_game is some(earlier) {
      tx.guard_rule("the clock never goes back", after.game().yard.hour >= earlier.yard.hour)
    }
  }
}

pub fn State.game(self) -> edit Game {
  edit game = @saved_game else panic("the game is begun before the server listens")
  game
}

// A saved game carries on with its own seed.
pub fn begin_game(seed: Int) {
  if database.state().saved_game is not none { return }
  database.change(rules.no_caller(), (state, _) => state.saved_game = Game.new(seed))
}

pub fn pass_hour() {
  database.change(rules.no_caller(), (state, _) => {
    happened = state.game().pass_hour()
    _ = state.news.post(wording.hour_news(state.game().yard, happened))
  })
}

// What a line of moves did, the yard as it left it, and the item of news that tells of it.
pub data Played { events: List<Event>, yard: Yard, news_number: Int }

// Returns once the moves are on disk.
pub fn play(name: Str, line: [Move]) -> Played {
  database.change(rules.no_caller(), (state, _) => {
    events = state.game().play(line)
    news_number = state.news.post(wording.crew_news(name, events))
    Played { events, yard: state.game().yard, news_number }
  })
}
