// Plays random games against a plain model that's written from the rules in README.md. It shares
// the game's types and arrivals, and none of its rules.
import random
import ./arrivals { Arrivals, Order, Pick }
import ./bunch { BunchSize, Kind, Tag }
import ./forecast
import ./game { Game, Refused }
import ./layout { Field, Line, Route }
import ./moves { Move }
import ./yard { Yard }

data Fruit { id: Int, size: BunchSize, age: Int }
data Lorry { number: Int, leaves_at: Int, wants: List<(BunchSize, Int)> }
data Queued { number: Int, stay: Int, wants: List<(BunchSize, Int)> }

// Each list is in the order that its bunches would leave: a queue from its front, and a spur from
// its mouth.
type Model {
  lines: List<List<Fruit>> = List.filled(6, List<Fruit>()),
  couplings: List<(Int, Int)> = [],
  lorries: List<Lorry> = [],
  road: List<Queued> = [],
  is_gate_open: Bool = true,
  joined: Int = 0,
  declined: List<Int> = [],
  departed: List<Int> = [],  // the trucks that were filled or missed
  field: Int = 0,
  route: Int = 3,
  hauls: Int = 12,
  hour: Int = 0,
  picked: Int = 0,
  packed: List<Int> = [],
  spoiled: List<Int> = [],
  outcomes: Text = "",  // an F for each order that was filled, and an M for each that was missed
}

const capacities = [5, 5, 5, 4, 3, 2]
const main_line = 2
const shed = 6

// 0 is green, 1 turning, 2 ripe and 3 spoiled.
fn Fruit.stage(self) -> Int { @age / 12 }

fn Model.pass_hour(edit self, arrived: Arrivals) {
  @hour += 1
  @hauls = min(@hauls + 2, 12)
  for edit line in @lines {
    was = copy line
    for edit fruit in line { fruit.age += 1 }
    for at in 1..was.size {
      if was[at - 1].stage() == 2 { line[at].age += 1 }
      if was[at].stage() == 2 { line[at - 1].age += 1 }
    }

    for fruit in line {
      if fruit.stage() == 3 { @spoiled.push(fruit.id) }
    }

    line.retain(fruit => fruit.stage() < 3)
  }

  if arrived.pick is some(pick) and @lines[Int(pick.field)].size < 5 {
    @lines[Int(pick.field)].push(Fruit { id: @picked, size: pick.size, age: pick.age })
    @picked += 1
  }

  hour = @hour
  @outcomes.add("M".repeat(@lorries.count(lorry => lorry.leaves_at == hour)))
  @departed.append(@lorries.filter(lorry => lorry.leaves_at == hour).map(lorry => lorry.number))
  @lorries.retain(lorry => lorry.leaves_at != hour)
  if arrived.order is some(order) and @road.size < 3 {
    wants = order.wanted.map(kind => (kind.size, Int(kind.ripeness)))
    @joined += 1
    @road.push(Queued { number: @joined, stay: order.stay, wants })
  }

  if @is_gate_open and @lorries.size < 3 and @road.size > 0 {
    next = @road.remove(0)
    @lorries.push(Lorry { number: next.number, leaves_at: hour + next.stay, wants: next.wants })
  }
}

// Returns false if the move is refused.
fn Model.play(edit self, move: Move) -> Bool {
  match move {
    :set_field(field) => @field = Int(field)
    :set_route(route) => @route = 3 + Int(route)
    :couple(one, other) => return @couple(one, other)
    :feed => return @haul(@field, main_line)
    :push => return @haul(main_line, @route)
    :pull => return @route != shed and @haul(@route, main_line)
    :fetch(tag) => return @fetch(tag)
    :decline(number) => {
      if @hauls < 2 or not @road.any(queued => queued.number == number) { return false }
      @road.retain(queued => queued.number != number)
      @declined.push(number)
      @hauls -= 2
    }
    :set_gate(gate) => @is_gate_open = gate is :open
  }

  true
}

// Returns the position of the move that's refused, if one is, and then plays none of them.
fn Model.play_line(edit self, line: [Move]) -> Int? {
  var trial = copy self
  for at, move in line {
    if not trial.play(move) { return at }
  }

  self = trial
  none
}

fn Model.couple(edit self, one: Int, other: Int) -> Bool {
  for line in @lines {
    one_at = line.find_where(fruit => fruit.id % 99 + 1 == one) else continue
    other_at = line.find_where(fruit => fruit.id % 99 + 1 == other) else continue
    ids = line[min(one_at, other_at)..=max(one_at, other_at)].map(fruit => fruit.id)
    @couplings.retain(((a, b)) => not ids.has(a) and not ids.has(b))
    for at in 1..ids.size {
      @couplings.extend([(ids[at - 1], ids[at]), (ids[at], ids[at - 1])])
    }

    return true
  }

  false
}

// This is the haul, if any, that puts the bunch on main.
fn Model.fetch(edit self, tag: Int) -> Bool {
  from = @lines.find_where(line => line.any(fruit => fruit.id % 99 + 1 == tag)) else return false
  var trial = copy self
  if from == main_line or not trial.haul(from, main_line) { return false }
  if not trial.lines[main_line].any(fruit => fruit.id % 99 + 1 == tag) { return false }

  self = trial
  if from < main_line { @field = from } else { @route = from }
  true
}

fn Model.haul(edit self, from: Int, to: Int) -> Bool {
  var train = copy @lines[from].first_items(1)
  while @lines[from].get(train.size) is some(next)
      and @couplings.has((train[train.size - 1].id, next.id)) {
    train.push(next)
  }

  if @hauls == 0 or train.is_empty() { return false }
  if to != shed and @lines[to].size + train.size > capacities[to] { return false }

  var moved = 0
  for fruit in train {
    if to == shed {
      if not @pack(fruit) { break }
    } else {
      @lines[to].insert(if from < main_line { @lines[to].size } else { 0 }, fruit)
    }

    _ = @lines[from].remove(0)
    moved += 1
  }

  if moved > 0 { @hauls -= 1 }
  moved > 0
}

fn Model.pack(edit self, fruit: Fruit) -> Bool {
  by_departure = List.filled_by(@lorries.size, at => at).sorted_by(at => @lorries[at].leaves_at)
  for at in by_departure {
    want = @lorries[at].wants.find((fruit.size, fruit.stage())) else continue
    _ = @lorries[at].wants.remove(want)
    @packed.push(fruit.id)
    if @lorries[at].wants.is_empty() {
      @departed.push(@lorries.remove(at).number)
      @outcomes.add("F")
    }

    return true
  }

  false
}

fn Model.hanging(self) -> List<Fruit> { @lines.flat_map(line => copy line) }

fn Model.filled(self) -> Int { @outcomes.count("F") }

fn Model.missed(self) -> Int { @outcomes.count("M") }

// The length of each run of filled orders. The last is the one that's still going.
fn Model.streaks(self) -> List<Int> { @outcomes.split('M').map(run => Int(run.size)) }

fn expect_same(yard: Yard, model: Model) {
  for line in Line.all {
    drawn = yard.bunches(line).map(it => Fruit { id: it.serial, size: it.size, age: it.age })
    expect model.lines[Int(line)] == if Int(line) <= main_line { drawn.reversed() } else { drawn }
  }

  expect model.lorries == yard.shed.docked.map(truck => Lorry {
    number: truck.number,
    leaves_at: yard.hour + truck.hours_left,
    wants: truck.wanted.map(kind => (kind.size, Int(kind.ripeness))),
  })

  expect model.road == yard.shed.road.map(truck => Queued {
    number: truck.number,
    stay: truck.hours_left,
    wants: truck.wanted.map(kind => (kind.size, Int(kind.ripeness))),
  })

  expect (yard.hauls, yard.picked, yard.spoiled) == (model.hauls, model.picked, model.spoiled.size)
  expect (yard.shed.packed, yard.shed.filled, yard.shed.missed)
    == (model.packed.size, model.filled(), model.missed())
  expect yard.shed.declined == model.declined.size
  expect (yard.shed.gate is :open) == model.is_gate_open
  expect (yard.hour, Int(yard.field), 3 + Int(yard.route)) == (model.hour, model.field, model.route)

  streaks = model.streaks()
  expect streaks.last() == yard.shed.streak and streaks.max() == yard.shed.best_streak

  // No two hanging bunches share a tag.
  tags = Line.all.flat_map(line => yard.bunches(line).map(bunch => bunch.tag()))
  expect Set.of(tags).size == tags.size
}

fn expect_forecast_comes_true(game: Game, take model: Model) {
  outlooks = forecast.outlooks(game)
  expect outlooks.size == model.hanging().size
  for ahead in 0..=36 {
    hanging = model.hanging()
    for outlook in outlooks {
      fruit = hanging.first_where(it => it.id == outlook.bunch.serial)
      expect (fruit?.stage() else 3) == Int(outlook.hours[min(ahead, outlook.hours.size - 1)])
    }

    model.pass_hour(arrivals.draw(game.seed, model.hour))
  }
}

fn expect_road_forecast_comes_true(game: Game, take model: Model) {
  waits = forecast.waits(game.yard.shed)
  expect waits.map(wait => Int(wait.truck.number)) == model.road.map(queued => queued.number)

  // No truck waits for over 33 hours, or stays for over 30.
  for ahead in 0..=63 {
    for wait in waits {
      is_docked = model.lorries.any(lorry => lorry.number == wait.truck.number)
      expect is_docked
        == (wait.hours is some(hours) and hours <= ahead < hours + wait.truck.hours_left)
    }

    model.pass_hour(arrivals.draw(game.seed, model.hour))
  }
}

// Couplings are mostly of bunches that share a cable, fetches of bunches that are hanging, and
// declines of the latest trucks.
fn random_move(edit rng: random.Rng, model: Model) -> Move {
  if rng.below(40) == 0 { return :decline(max(model.joined + 1 - rng.below(7), 0)) }
  if rng.below(40) == 0 {
    return :set_gate(if rng.below(3) == 0 { :shut } else { :open })
  }

  line = model.lines[rng.below(6)]
  tags = line.map(fruit => Tag(fruit.id % 99 + 1)) + [Tag(rng.between(1, 99))]
  match rng.below(11) {
    0 => :set_field(Field.all[rng.below(2)])
    1 => :set_route(Route.all[rng.below(4)])
    2 => :set_route(:shed)
    3 | 4 => :couple(tags[rng.below(tags.size)], tags[rng.below(tags.size)])
    5 => :feed
    6 | 7 | 8 => :push
    9 => :pull
    else => :fetch(tags[rng.below(tags.size)])
  }
}

// Random moves are often refused, so all but the last of these are ones that the model accepts.
fn random_line(edit rng: random.Rng, take model: Model, size: Int) -> List<Move> {
  var line = List<Move>()
  while line.size < size - 1 {
    move = random_move(edit rng, model)
    if model.play(move) { line.push(move) }
  }

  line + [random_move(edit rng, model)]
}

// Most lines are a single move. The longest that a player can type has 292, as "push a;" is two.
fn random_line_size(edit rng: random.Rng) -> Int {
  match rng.below(200) {
    0 => rng.between(21, 300)
    1..=10 => rng.between(2, 20)
    else => 1
  }
}

fn play_on_both(edit game: Game, edit model: Model, line: [Move]) {
  if model.play_line(line) is some(at) {
    expect game.play(line) fails Refused { index, .. } and index == at
  } else {
    expect game.play(line).size == line.size
  }

  expect_same(game.yard, model)
}

// Returns the model as the game left it.
fn play_against_model(seed: Int, hours: Int) -> Model {
  var game = Game.new(seed), model = Model {}, rng = random.new(seed)
  while model.hour < game.yard.hour { model.pass_hour(arrivals.draw(seed, model.hour)) }

  for hour in 0..hours {
    for _ in 0..rng.below(20) {
      size = random_line_size(edit rng)
      line = random_line(edit rng, model, size)
      play_on_both(edit game, edit model, line)
    }

    if hour % 20 == 0 { expect_forecast_comes_true(game, model) }
    if hour % 20 == 10 { expect_road_forecast_comes_true(game, model) }
    _ = game.pass_hour()
    model.pass_hour(arrivals.draw(seed, model.hour))
    expect_same(game.yard, model)
  }

  // Every bunch picked is hanging, packed or spoiled, and only one of those.
  fates = model.hanging().map(fruit => fruit.id) + model.packed + model.spoiled
  expect fates.sorted() == List.filled_by(model.picked, id => Int(id))

  // Every truck is on the road, at a dock, gone from one or declined, and only one of those.
  present = model.road.map(queued => queued.number) + model.lorries.map(lorry => lorry.number)
  expect (present + model.departed + model.declined).sorted()
    == List.filled_by(game.yard.shed.orders, at => at + 1)
  model
}

test "short games agree with the model" (seed: Int) { _ = play_against_model(seed, hours: 25) }

test "long games agree with the model, as tags come round again and orders are filled" {
  model = play_against_model(each(1..4), hours: 600)
  expect model.picked > 200 and model.filled() > 5 and model.missed() > 5
  expect model.declined.size > 5 and model.joined > 99
}

// Random crews seldom fill two orders in a row, so here each truck wants just what was picked.
test "long streaks agree with the model, and the best one outlasts a miss" {
  arrived = Arrivals {
    pick: Pick { field: :east, size: :small, age: 0 },
    order: Order { wanted: [Kind { size: :small, ripeness: :green }], stay: 1 },
  }

  var yard = Yard.new(), model = Model {}
  for hour in 0..700 {
    _ = yard.pass_hour(arrived)
    model.pass_hour(arrived)
    if hour is 20 | 320 { continue }

    for move in [Move.feed, :set_route(:shed), :push] {
      _ = yard.play(move)
      expect model.play(move)
    }

    expect_same(yard, model)
  }

  expect model.streaks() == [20, 299, 379]
}
