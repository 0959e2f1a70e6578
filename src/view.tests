import ./forecast { outlooks, waits }
import ./game { Game }
import ./sample_games { game_at, pass_hours_until }

fn game_in_play() -> Game {
  var game = Game.new(1)
  _ = game.play([:couple(2, 3), :feed, :push, :set_field(:west), :feed, :set_route(:b)])
  game
}

test "the map shows trains, free hooks, the switches and the orders" {
  expect look(game_in_play().yard) == """
    Hour 10. Hauls: 9 of 12. Orders filled: 0, with 0 in a row.
      east     ---o-----o----08Lg--05Mt--04Mt--
      west     ---o----10Sg--09Lg--07Lg--06Sg-->+
             +----------------------------------+
      main   +>---o-----o-----o-----o----01Mt-->+
             +----------------------------------+
      spur a | ---o-----o----03Mt==02Lt--]
      spur b +>---o-----o-----o----]
      spur c   ---o-----o----]
      shed     --[ 2 trucks ]
      Truck 1 leaves in 24h and wants St Sr Mt Lt
      Truck 2 leaves in 27h and wants Mg Mr Lr
    """
}

test "the map lists the road in order, below the docked trucks" {
  expect look(game_at(14).yard).ends_with("""
      Truck 3 leaves in 17h and wants Sg Mt Lt Lt
      Truck 4 is on the road, will stay 28h and wants Mg Lg Lr Lr
      Truck 5 is on the road, will stay 25h and wants Mg Mr Lt
      Truck 6 is on the road, will stay 23h and wants Sg Lg Lg
    """)
  expect game_at(31).yard.shed.road.map(truck => truck.number) == [5, 6]
}

fn forecast_of(game: Game) -> Text {
  forecast(game.yard.shed.docked, waits(game.yard.shed), outlooks(game))
}

test "the forecast lines up bunches and trucks under the hours" {
  chart = forecast_of(game_in_play())
  rows = chart.lines()
  expect rows[1] == "  hours ahead  0    5    10   15   20   25   30   35"
  expect rows.has("  main   01Mt  ttttttttttrrrrrrrrrrrrx")
  expect rows.has("  truck 1      ######################## St Sr Mt Lt")
}

test "the forecast shows when each truck on the road will dock, and how long it will stay" {
  expect forecast_of(game_at(14)).ends_with("""
      truck 3      ################# Sg Mt Lt Lt
      truck 4      .................#######################> Mg Lg Lr Lr
      truck 5      ....................####################> Mg Mr Lt
      truck 6      .......................#################> Sg Lg Lg
    """)
  expect forecast_of(game_at(30)).contains("\n  truck 4      .{"#".repeat(28)} Mg Lg Lr Lr\n")
}

test "a strip of 40 hours is whole, and one of 41 is cut" {
  expect forecast_of(game_at(19)).contains("truck 4      {".".repeat(12)}{"#".repeat(28)} Mg")
  expect forecast_of(game_at(18)).contains("truck 4      {".".repeat(13)}{"#".repeat(27)}> Mg")
}

test "a shut gate shows on the map, and the forecast has no truck dock through it" {
  var game = Game.new(1)
  _ = game.play([:set_gate(:shut)])
  pass_hours_until(edit game, 13)
  expect look(game.yard).contains("\n  shed     --[ 2 trucks ] gate shut\n")

  strip = "{".".repeat(40)}>"
  expect forecast_of(game).ends_with("""
      truck 2      ######################## Mg Mr Lr
      truck 3      {strip} Sg Mt Lt Lt
      truck 4      {strip} Mg Lg Lr Lr
      truck 5      {strip} Mg Mr Lt
    """)
}

test "the tally accounts for every order and bunch" {
  var game = game_in_play()
  _ = game.play([:set_route(:shed), :push])
  expect tally(game.yard) == """
    Orders: 0 filled, 0 missed, 0 declined, 2 open, 0 on the road.
    Filled in a row: 0. The crew's best: 0.
    Bunches: 10 picked = 9 hanging + 1 packed + 0 spoiled.
    """
}

test "the millionth truck's row still starts under hour 0" {
  rows = forecast([Truck { number: 1_000_000, hours_left: 5, wanted: [] }], [], []).lines()
  expect rows[2].contains("truck 1000000 ") and rows[2].find('#') == rows[1].find('0')
}

type Stay = Int where 1 <= it <= 30

test "whatever the trucks' numbers, each column of the forecast is one hour in every row" (
  seed: Int,
  docked: [(Size, Stay); 3],
  waiting: [(Size, Stay, u8); 3],
) {
  wanted = List.filled(4, Kind { size: :large, ripeness: :ripe })
  trucks = docked.map(((number, hours_left)) => Truck { number, hours_left, wanted })
  road = waiting.map(((number, hours_left, hours)) => Wait {
    truck: Truck { number, hours_left, wanted },
    hours: Size(hours),
  })

  bunches = outlooks(Game.new(seed))
  rows = forecast(trucks, road, bunches).lines()
  now = rows[1].find('0') else panic("the hours start at 0")

  for at, bunch in bunches {
    expect rows[2 + at][now..] == bunch.hours.map(ripeness => ripeness.letter).join("")
  }

  for at, truck in trucks {
    row = rows[2 + bunches.size + at]
    expect row[..now].trim() == "truck {truck.number}"
    expect row[now..] == "{"#".repeat(truck.hours_left)} Lr Lr Lr Lr"
  }

  for at, (number, stay, wait) in waiting {
    row = rows[5 + bunches.size + at]
    end = wait + stay
    strip = List.filled_by(min(end, 40), ahead => if ahead < wait { "." } else { "#" }).join("")
    expect row[..now].trim() == "truck {number}"
    expect row[now..] == "{strip}{if end > 40 { ">" } else { "" }} Lr Lr Lr Lr"
  }

  expect rows.all(row => row.size <= 80)
}
