// A yard, with the seed that decides what will arrive there.
import ./arrivals
import ./moves { Event, Move, Refusal }
import ./yard { Happening, Yard }

// A new game opens with fruit on the field lines and two trucks waiting.
const opening_hour = arrivals.head_start + 2

pub data Game { seed: Int, yard: Yard }

pub fn Game.new(seed: Int) -> Game {
  var game = Game { seed, yard: Yard.new() }
  for _ in 0..opening_hour { _ = game.pass_hour() }
  game
}

pub fn Game.pass_hour(edit self) -> List<Happening> {
  @yard.pass_hour(arrivals.draw(@seed, @yard.hour))
}

// The move at `index` in a line was refused, so none of the line was played.
pub data Refused { index: Size, reason: Refusal }

pub fn Game.play(edit self, line: [Move]) -> List<Event> fails Refused {
  claim if fails { identical(self, old self) }

  var yard = @yard, events = List<Event>()
  for index, move in line {
    events.push(yard.play(move) catch reason { fail Refused { index, reason } })
  }

  @yard = yard
  events
}
