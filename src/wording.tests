import ./arrivals { Arrivals, Order, Pick }
import ./bunch { Kind }
import ./game { Game }
import ./protocol
import ./sample_games { game_at, moves_in, pass_hours_until }

// Returns what a player is told of a line that they type.
fn Game.answer(edit self, typed: Str) -> Text {
  line = moves_in(typed)
  events(@play(line) catch why { return refused(line, why) })
}

test "any line of moves reads back as it's written" (first: Move, rest: List<Move>) {
  line = [first] + rest
  expect protocol.parse(line.map(move => command(move)).join("; ")) == :play(line)
}

fn opening_answer(typed: Str) -> Text {
  var game = Game.new(1)
  game.answer(typed)
}

test "a refusal names the move that's at fault, and says why" {
  (typed, why) = each(
    ("set b; couple 2 50", "couple 2 50, as no bunch has the tag 50"),
    ("uncouple 11; feed", "uncouple 11, as no bunch has the tag 11"),
    ("couple 02Lt 01Mt", "couple 2 1, as they hang on different cables"),
    ("couple 2 1", "couple 2 1, as they hang on different cables"),
    ("pull shed", "pull, as nothing comes back from the shed"),
    ("couple 2 4; feed; push c", "push, as spur c has room for 2 and the train has 3"),
    ("couple 2 8; feed; feed west", "feed, as main is full"),
    ("feed;{"push; pull;".repeat(6)}", "pull, as the winch has no hauls left this hour"),
  )
  expect opening_answer(typed) == "No: can't {why}. Nothing moved."
}

test opening_answer {
  "set west; set shed"          => "Set the field switch to west.\nSet the yard switch to the shed."
  "gate shut; gate shut"        => "Shut the gate.\nShut the gate."
  "fetch 02Sr"                  => "Hauled 02Lt from east to main."
  "FETCH 2lt"                   => "Hauled 02Lt from east to main."
  "couple 03Sg 02Sr"            => "Coupled 03Mt 02Lt."
  "gate open"                   => "Opened the gate."
  "feed; push b; pull"          => """
    Hauled 02Lt from east to main.
    Hauled 02Lt from main to spur b.
    Hauled 02Lt from spur b to main.
    """
  "couple 2 4; feed; push shed" => """
    Coupled 04Mt 03Mt 02Lt.
    Hauled 04Mt 03Mt 02Lt from east to main.
    Packed 02Lt on truck 1, which still wants St Sr Mt.
    Packed 03Mt on truck 1, which still wants St Sr.
    No order wants 04Mt, so it stays on main.
    """
}

const small_pick = Pick { field: :west, size: :small, age: 0 }

fn small_order(stay: Size) -> Order {
  Order { wanted: [Kind { size: :small, ripeness: :green }], stay }
}

test "a filled order is announced" {
  var game = Game { seed: 1, yard: Yard.new() }
  _ = game.yard.pass_hour(Arrivals { pick: small_pick, order: small_order(stay: 5) })
  expect game.answer("feed west; push shed")
    .ends_with("Packed 01Sg on truck 1, which leaves full. ORDER FILLED!")
}

test "the hour's news tells what spoiled, what was picked, and which trucks left and came" {
  var yard = Yard.new()
  _ = yard.pass_hour(Arrivals { pick: small_pick, order: small_order(stay: 36) })
  for _ in 0..35 { expect yard.pass_hour(Arrivals {}).is_empty() }

  happened = yard.pass_hour(Arrivals { pick: small_pick, order: small_order(stay: 20) })
  expect hour_news(yard, happened) == """
    Hour 37. Hauls: 12. 01Sx spoiled on west. 02Sg was hung on west.
    Truck 1 left without Sg. Order missed.
    Truck 2 is here for 20h and wants Sg.
    """
}

// Returns what's said of trucks as this hour begins, in a game where nobody moves.
fn truck_news(hour: Size) -> Text {
  var game = game_at(hour - 1)
  happened = game.pass_hour()
  hour_news(game.yard, happened).lines()[1..].join("\n")
}

test truck_news {
  11 => "Truck 3 is here for 20h and wants Sg Mt Lt Lt."
  12 => "Truck 4 is on the road, will stay 28h and wants Mg Lg Lr Lr."
  15 => ""
  31 => """
    Truck 3 left without Sg Mt Lt Lt. Order missed.
    Truck 4 is here for 28h and wants Mg Lg Lr Lr.
    """
  32 => "Truck 7 is on the road, will stay 22h and wants St St Lg Lt."
}

test "when one truck joins and another docks, the news tells of both, in that order" {
  var yard = Yard.new()
  for stay in [4, 20, 20, 21] { _ = yard.pass_hour(Arrivals { order: small_order(stay) }) }

  happened = yard.pass_hour(Arrivals { order: small_order(stay: 22) })
  expect hour_news(yard, happened) == """
    Hour 5. Hauls: 12.
    Truck 1 left without Sg. Order missed.
    Truck 5 is on the road, will stay 22h and wants Sg.
    Truck 4 is here for 21h and wants Sg.
    """
}

test "a decline is refused first for a truck that isn't on the road, and then for want of hauls" {
  var game = game_at(14)
  _ = game.answer("feed east; push a; pull; push; pull; push; pull; push; pull; push; pull")
  expect game.answer("decline 4")
    == "No: can't decline 4, as that takes 2 hauls and the crew has 1. Nothing moved."

  number = each(0, 1, 7, 104, 150)
  expect game.answer("decline {number}")
    == "No: can't decline {number}, as truck {number} isn't on the road. Nothing moved."
}

test "a truck past 99 is declined by its whole number, even with the last two hauls" {
  var game = Game.new(1)
  while game.yard.shed.orders < 150 { _ = game.pass_hour() }
  _ = game.answer("feed east; push a;{"pull; push;".repeat(4)}")
  expect game.answer("decline 150") == "Declined truck 150." and game.yard.hauls == 0
}

test "a refused line leaves the gate, the road and the hauls as they were" {
  var game = game_at(14)
  expect game.answer("gate shut; decline 4; decline 1")
    == "No: can't decline 1, as truck 1 isn't on the road. Nothing moved."
  expect game == game_at(14)
}

test "what only a truck on the road wants is refused at the shed" {
  var game = Game.new(1)
  _ = game.answer("gate shut")
  pass_hours_until(edit game, 13)
  expect kinds(game.yard.shed.road[0].wanted).starts_with("Sg")
  expect game.answer("feed west; push a; feed; push shed")
    == "No: can't push, as no open order wants 06Sg. Nothing moved."
}

test "a fetch is refused for the first reason that's true, and changes nothing" {
  use_every_haul = "feed east; push a;{"pull; push;".repeat(5)}"
  (earlier, tag, why) = each(
    ("", 42, "no bunch has the tag 42"),
    (use_every_haul, 42, "no bunch has the tag 42"),
    ("fetch 2; push shed;", 2, "no bunch has the tag 2"),
    ("fetch 2;", 2, "it's already on main"),
    ("feed; fetch 1; {"push a; pull;".repeat(5)}", 1, "it's already on main"),
    (use_every_haul, 2, "the winch has no hauls left this hour"),
    (use_every_haul, 4, "the winch has no hauls left this hour"),
    (
      "couple 8 3; fetch 2; push a; feed; fetch 2; {"push; pull;".repeat(4)}",
      1,
      "the winch has no hauls left this hour",
    ),
    ("couple 8 2; feed;", 1, "main is full"),
    ("couple 8 2; fetch 1;", 5, "main has room for 4 and the train has 5"),
    ("couple 8 3; fetch 1; fetch 6;", 5, "main has room for 3 and the train has 4"),
    ("", 3, "bunch 2 is in the way"),
    ("couple 7 1; couple 10 9;", 10, "bunch 1 is in the way"),
    ("couple 5 2; fetch 1;", 8, "bunch 2 is in the way"),
  )
  var game = Game.new(1)
  expect game.answer("{earlier} fetch {tag.zero_pad(2)}Lt")
    == "No: can't fetch {tag}, as {why}. Nothing moved."
  expect game == Game.new(1)
}

expect help.lines().all(line => 0 < line.size <= 80)
