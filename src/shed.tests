const small_green = Kind { size: :small, ripeness: :green }
const large_ripe = Kind { size: :large, ripeness: :ripe }
const small_green_bunch = Bunch { serial: 0, size: :small, age: 0 }

fn Shed.open_order(edit self, wanted: List<Kind>, stay: Size) {
  expect @join_road(Order { wanted, stay }) is some(truck) and @dock_next() == truck
}

test "a truck waits for its hours, and then its order is missed" {
  var shed = Shed.new()
  shed.open_order([small_green], stay: 2)
  expect shed.count_down_docks() == []
  expect shed.count_down_docks().map(truck => truck.number) == [1]
  expect shed.docked == [] and shed.missed == 1
}

test "a fourth truck finds no dock, and a seventh no room on the road" {
  var shed = Shed.new()
  for _ in 0..3 { shed.open_order([small_green], stay: 2) }
  order = Order { wanted: [small_green], stay: 2 }
  for number in 4..=6 {
    expect shed.join_road(order)?.number == number
    expect shed.dock_next() is none
  }

  expect shed.join_road(order) is none
  expect shed.orders == 6
}

test "a truck's order isn't open, and its stay doesn't start, until it docks" {
  var shed = Shed.new()
  waiting = shed.join_road(Order { wanted: [small_green], stay: 2 })
  for _ in 0..100 { expect shed.count_down_docks() == [] }
  expect shed.receive(small_green_bunch) is none

  expect shed.dock_next() == waiting
  expect shed.receive(small_green_bunch)?.number == 1
}

test "a bunch has to fit in both size and ripeness" {
  var shed = Shed.new()
  shed.open_order([large_ripe], stay: 2)
  expect shed.receive(Bunch { serial: 0, size: :large, age: each(23, 36) }) is none
  expect shed.receive(Bunch { serial: 0, size: :medium, age: 24 }) is none
  expect shed.receive(Bunch { serial: 0, size: :large, age: each(24, 35) }) is not none
}

test "the truck that leaves soonest is served first, and on a tie, the one that came first" {
  var shed = Shed.new()
  for stay in [5, 3, 3] { shed.open_order([small_green, large_ripe], stay) }
  for number in [2, 3, 1] { expect shed.receive(small_green_bunch)?.number == number }
  expect shed.receive(small_green_bunch) is none
}

test "an order is tallied with its last bunch, and a missed one ends the streak" {
  var shed = Shed.new()
  shed.open_order([small_green, small_green], stay: 1)
  shed.open_order([large_ripe], stay: 1)
  _ = shed.receive(small_green_bunch)
  expect shed.filled == 0

  _ = shed.receive(small_green_bunch)
  expect (shed.filled, shed.streak, shed.docked.size) == (1, 1, 1)

  _ = shed.count_down_docks()
  expect (shed.filled, shed.missed, shed.streak, shed.best_streak) == (1, 1, 0, 1)
}

test "a decline isn't a miss, and leaves the streak alone" {
  var shed = Shed.new()
  shed.open_order([small_green], stay: 1)
  _ = shed.receive(small_green_bunch)
  for _ in 0..3 { _ = shed.join_road(Order { wanted: [large_ripe], stay: 1 }) }

  shed.decline(1)
  expect shed.road.map(truck => truck.number) == [2, 4]
  expect (shed.declined, shed.missed, shed.streak) == (1, 0, 1)
}
