import ./arrivals { Order }

fn Yard.pick(edit self, field: Field) {
  _ = @pass_hour(Arrivals { pick: Pick { field, size: :small, age: 0 } })
}

fn Yard.tags(self, line: Line) -> List<Int> { @bunches(line).map(bunch => Int(bunch.tag())) }

test "pickers hang each bunch behind the last, and wait while their line is full" {
  var yard = Yard.new()
  for _ in 0..7 { yard.pick(:east) }
  yard.pick(:west)

  expect yard.tags(:east) == [5, 4, 3, 2, 1]
  expect yard.tags(:west) == [6]
  expect yard.picked == 6
}

test "a bunch that's left alone spoils after 36 hours, and is counted" {
  var yard = Yard.new()
  yard.pick(:east)
  for _ in 0..35 { _ = yard.pass_hour(Arrivals {}) }
  expect (yard.hanging(), yard.spoiled) == (1, 0)

  _ = yard.pass_hour(Arrivals {})
  expect (yard.hanging(), yard.spoiled) == (0, 1)
}

// Returns a yard whose main line has small green bunches, tagged from 1 at its head.
fn yard_with_main(count: Size) -> Yard {
  var yard = Yard.new()
  for _ in 0..count {
    yard.pick(:east)
    _ = yard.play(:feed)
  }

  _ = yard.pass_hour(Arrivals {})
  yard
}

fn Yard.play_all(edit self, line: [Move]) {
  for move in line { _ = @play(move) }
}

test "the field switch chooses which line feeds the main line" {
  var yard = Yard.new()
  yard.pick(:east)
  yard.pick(:west)
  yard.play_all([:set_field(:west), :feed, :set_field(:east), :feed])
  expect yard.tags(:main) == [1, 2]
}

test "the last bunch into a spur is the first one out" {
  var yard = yard_with_main(3)
  yard.play_all([:push, :push, :push])
  expect yard.tags(:spur_a) == [3, 2, 1]

  yard.play_all([:pull])
  expect (yard.tags(:main), yard.tags(:spur_a)) == ([3], [2, 1])
}

test "two spurs swap two bunches" {
  var yard = yard_with_main(2)
  yard.play_all([:push, :set_route(:b), :push, :set_route(:a), :pull, :set_route(:b), :pull])
  expect yard.tags(:main) == [1, 2]
}

test "a haul needs a bunch to move and room for it" {
  var yard = yard_with_main(3)
  expect yard.play(:feed) fails :empty(:east)
  expect yard.play(:pull) fails :empty(:spur_a)

  yard.play_all([:set_route(:c), :push, :push])
  expect yard.play(:push) fails :no_room(:spur_c, 0, 1)
}

test "the winch has twelve hauls, and gets two back each hour" {
  var yard = yard_with_main(1)
  for _ in 0..6 { yard.play_all([:push, :pull]) }
  expect yard.play(:push) fails :no_hauls

  _ = yard.pass_hour(Arrivals {})
  expect yard.hauls == 2
}

test "a train moves whole and in order, for one haul" {
  var yard = yard_with_main(4)
  yard.play_all([:couple(1, 3), :push])
  expect (yard.tags(:main), yard.tags(:spur_a), yard.hauls) == ([4], [3, 2, 1], 11)

  yard.play_all([:couple(1, 1), :pull])
  expect (yard.tags(:main), yard.tags(:spur_a), yard.hauls) == ([4, 3, 2], [1], 10)
}

test "a train that's too long for a spur isn't split" {
  var yard = yard_with_main(3)
  yard.play_all([:couple(3, 1), :set_route(:c)])
  expect yard.play(:push) fails :no_room(:spur_c, 2, 3)
}

test "only bunches on one cable can be coupled" {
  var yard = yard_with_main(2)
  yard.play_all([:push])
  expect yard.play(:couple(1, 2)) fails :different_cables
  expect yard.play(:couple(1, 3)) fails :no_such_bunch(3)
}

test "a fetch takes the whole train at a spur's mouth, by any of its bunches" {
  var yard = yard_with_main(4)
  yard.play_all([:couple(2, 3), :push, :push, :set_route(:shed), :fetch(each(2, 3))])
  expect (yard.tags(:main), yard.tags(:spur_a), yard.hauls) == ([4, 3, 2], [1], 9)
  expect (yard.field, yard.route) == (:east, :a)
}

test "a fetch can't lift a bunch out of a spur past a later one" {
  var yard = yard_with_main(3)
  yard.play_all([:push, :push, :push, :set_route(:b)])
  before = copy yard
  expect yard.play(:fetch(each(1, 2))) fails :in_the_way(3)
  expect yard == before
}

test "a train is packed from its head, until a bunch fits no order" {
  var yard = yard_with_main(4)
  wanted = List.filled(2, Kind { size: :small, ripeness: :green })
  _ = yard.pass_hour(Arrivals { order: Order { wanted, stay: 5 } })
  yard.play_all([:couple(1, 4), :set_route(:shed)])

  expect yard.play(:push) is :delivered([_, _], some(Bunch { serial: 2, .. }))
  expect (yard.tags(:main), yard.shed.packed, yard.shed.filled, yard.hauls) == ([4, 3], 2, 1, 11)
  expect yard.play(:push) fails :not_wanted(_)
  expect yard.play(:pull) fails :shed_is_one_way
}

test "the shed goes by a bunch's ripeness when it arrives" {
  var yard = yard_with_main(1)
  wanted: List<Kind> = [Kind { size: :small, ripeness: :turning }]
  _ = yard.pass_hour(Arrivals { order: Order { wanted, stay: 20 } })
  yard.play_all([:set_route(:shed)])
  for _ in 2..12 {
    expect yard.play(:push) fails :not_wanted(_)
    _ = yard.pass_hour(Arrivals {})
  }

  expect yard.play(:push) is :delivered([_], none)
}
