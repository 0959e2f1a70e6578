// A yard, with the seed that decides what will arrive there.
import ./arrivals
import ./moves { Event, Move, Refusal }
import ./rulebook
import ./yard { Happening, Yard }

// A new game opens with fruit on the field lines and two trucks waiting.
const opening_hour = arrivals.head_start + 2

pub data Game { seed: Int, yard: Yard }

pub fn Game.new(seed: Int) -> Game {
  var game = Game { seed, yard: Yard.new() }
  for _ in 0..opening_hour { _ = game.pass_hour() }
  game
}

pub fn Game.pass_hour(edit self) -> List<Happening> {
  claim rulebook.is_hour(old @yard, arrivals.draw(@seed, old @yard.hour), @yard)
  claim @seed == old @seed

  @yard.pass_hour(arrivals.draw(@seed, @yard.hour))
}

// The move at `index` in a line was refused, so none of the line was played.
pub data Refused { index: Size, reason: Refusal }

pub fn Game.play(edit self, line: [Move]) -> List<Event> fails Refused {
  claim if fails { identical(self, old self) }
  claim if fails Refused { index, reason } { rulebook.is_stuck_at(old @yard, line, index, reason) }
  claim if succeeds { rulebook.is_line(old @yard, line, result, @yard) }
  claim @seed == old @seed

  var yard = @yard, events = List<Event>()
  for index, move in line {
    invariant rulebook.is_line(@yard, line[..index], events, yard)

    events.push(yard.play(move) catch reason { fail Refused { index, reason } })
  }

  @yard = yard
  events
}

// This game is the earlier one, as it was, or after one hour or one line of moves.
pub spec fn Game.follows(self, earlier: Game) -> Bool {
  is_after_hour = rulebook.is_hour(earlier.yard, arrivals.draw(@seed, earlier.yard.hour), @yard)
  is_after_line = any line: List<Move> {
    any events: List<Event> { rulebook.is_line(earlier.yard, line, events, @yard) }
  }

  @seed == earlier.seed and (identical(@yard, earlier.yard) or is_after_hour or is_after_line)
}
