// Helpers for tests that play a game in memory.
import ./game { Game }
import ./moves { Move }
import ./protocol

// The game with seed 1, which opens at hour 10, if nobody has moved. Its road is full by hour 14.
pub fn game_at(hour: Size) -> Game {
  var game = Game.new(1)
  pass_hours_until(edit game, hour)
  game
}

pub fn pass_hours_until(edit game: Game, hour: Size) {
  while game.yard.hour < hour { _ = game.pass_hour() }
}

pub fn moves_in(typed: Str) -> List<Move> {
  some(:play(line)) = protocol.parse(typed) else panic("that isn't a line of moves")
  line
}

// Plays the line, and returns whether it was accepted.
pub fn accepts(edit game: Game, typed: Str) -> Bool {
  _ = game.play(moves_in(typed)) catch _ { return false }
  true
}
