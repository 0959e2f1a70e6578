// Simple crews play long games, to check that the puzzle can be won and that shunting is what wins.
import ./bunch { Bunch }
import ./layout { Line, Route }

fn Yard.can_play(edit self, line: [Move]) -> Bool {
  for move in line {
    _ = @play(move) catch _ { return false }
  }

  true
}

// Moves the bunch at the head of the main line to one of these spurs.
fn Yard.park(edit self, spurs: [Route]) -> Bool {
  for route in spurs {
    if @can_play([:set_route(route), :push]) { return true }
  }

  false
}

// Tries to get the bunch to the shed, by parking whatever is in its way.
fn Yard.dig_out(edit self, from: Line, target: Bunch, spurs: [Route]) -> Bool {
  while @bunches(:main).last() != target {
    has_moved = if Route.all.first_where(route => route.spur == from) is some(own) {
      is_next = @bunches(from).first() == target
      @can_play([:set_route(own), :pull])
        and (is_next or @park(spurs.filter(route => route != own)))
    } else if @bunches(:main).is_empty() {
      @can_play([:set_field(if from is :east { :east } else { :west }), :feed])
    } else {
      @park(spurs)
    }

    if not has_moved { return false }
  }

  @can_play([:set_route(:shed), :push])
}

// Returns the yard after the delivery that takes the fewest hauls, if there's any.
fn cheapest_delivery(yard: Yard, spurs: [Route]) -> Yard? {
  var choices = List<Yard>()
  for line in Line.all {
    for bunch in yard.bunches(line) {
      if not yard.shed.docked.any(truck => truck.wanted.has(bunch.kind())) { continue }
      var trial = copy yard
      if trial.dig_out(line, bunch, spurs) { choices.push(trial) }
    }
  }

  choices.max_by(choice => choice.hauls)
}

// This crew never couples, and never looks at the forecast.
fn percent_filled(seed: Int, spurs: [Route]) -> Int {
  var game = Game.new(seed)
  for _ in 0..1_000 {
    while cheapest_delivery(game.yard, spurs) is some(next) { game.yard = next }
    _ = game.pass_hour()
  }

  shed = game.yard.shed
  100 * shed.filled / (shed.filled + shed.missed)
}

test "a simple crew fills most orders but not all, and far fewer without the spurs" {
  seed = each(1..4)
  expect 60 <= percent_filled(seed, [:a, :b, :c]) <= 85
  expect percent_filled(seed, []) <= 40
}

test "a crew that shuts the gate and fills the docked trucks can stop, and keep its streak" {
  var game = Game.new(1)
  while game.yard.shed.streak == 0 or not game.yard.shed.docked.is_empty() {
    expect game.yard.hour < 1_000
    while cheapest_delivery(game.yard, [:a, :b, :c]) is some(next) { game.yard = next }
    _ = game.play([:set_gate(if game.yard.shed.streak > 0 { :shut } else { :open })])
    _ = game.pass_hour()
  }

  // This is eight real hours.
  stopped = game.yard.shed
  for _ in 0..1_440 { _ = game.pass_hour() }
  expect (game.yard.shed.streak, game.yard.shed.missed) == (stopped.streak, stopped.missed)
}

test "a docked truck may want a size that neither hangs nor is picked before it leaves" {
  game = Game.new(12517)
  truck = game.yard.shed.docked[0]
  expect truck.wanted.any(kind => kind.size is :small)
  expect Line.all.all(line => game.yard.bunches(line).all(bunch => bunch.size is not :small))
  for ahead in 0..truck.hours_left {
    expect arrivals.draw(game.seed, game.yard.hour + ahead).pick?.size != :small
  }
}
