// A line that would pack a bunch is refused if a crewmate has played since my last map.
import tasks
import server/scenarios { becomes_true, close, set_disk_fault, wait }
import ../game { Game }
import ../sample_games { accepts }
import ../view
import ./harness {
  expect_shows, hour, join, listen, map_after, send, with_ann_and_bob, with_server,
}

with scenarios

const crew_moved = "No: the crew has moved since your last map. Nothing moved."

// ## The refusal

test "after a crewmate's move, a line that would pack gets the map, and is played if sent again" {
  with_ann_and_bob(() => {
    _ = send("bob", "fetch 1")
    reply = send("ann", "fetch 2; push shed")
    expect reply == "{crew_moved}\n{map_after(["fetch 1"])}"
    expect reply.contains("Hauls: 11 of 12.") and listen("bob") == ""

    expect send("ann", "fetch 2; push shed")
      .contains("Packed 01Mt on truck 1, which still wants St Sr Lt.\nHour 10. Hauls: 9 of 12.")
  })
}

test "the refusal undoes the line's gate move and decline too, and isn't news" {
  line = "gate shut; decline 5; fetch 2; push shed"
  with_ann_and_bob(at_hour: 14, () => {
    _ = send("bob", "set b")
    refusal = send("ann", line)
    expect refusal.starts_with("{crew_moved}\nHour 14. Hauls: 12 of 12.")
    expect not refusal.contains("gate shut") and refusal.contains("Truck 5 is on the road")
    expect send("ann", "tally").contains(" 0 declined") and listen("bob") == ""

    reply = send("ann", line)
    expect reply.contains(
      "Packed 02Lt on truck 3, which still wants Sg Mt Lt.\nHour 14. Hauls: 8 of 12."
    )
    expect reply.contains("] gate shut\n") and not reply.contains("Truck 5")
  })
}

test "the game's own refusal comes before the one for a crewmate's move" {
  with_ann_and_bob(() => {
    _ = send("bob", "fetch 1; fetch 6; push a")
    expect send("ann", "push shed") == "No: can't push, as no open order wants 06Sg. Nothing moved."
  })
}

// ## Which moves count

test "a crewmate's free move counts, whatever their name, and with my news off" {
  name = each("bob", "ann")
  with_server(() => {
    join("ann")
    join("bob", name)
    for line in ["news off", "fetch 2"] { _ = send("ann", line) }
    _ = send("bob", "set shed")
    expect send("ann", "push") == "{crew_moved}\n{map_after(["fetch 2", "set shed"])}"
  })
}

test "a crewmate's move still counts after they've quit" {
  with_ann_and_bob(() => {
    for line in ["fetch 1", "quit"] { _ = send("bob", line) }
    refusal = send("ann", "push shed")
    expect refusal == "{crew_moved}\n{map_after(["fetch 1"])}"
    expect refusal.contains("Hauls: 11 of 12.")
    expect send("ann", "push shed")
      .starts_with("Packed 01Mt on truck 1, which still wants St Sr Lt.\nHour 10. Hauls: 10 of 12.")
  })
}

test "a crewmate's move still counts after the disk has failed, and once it has left the news" {
  with_server(hour_length: 1s, () => {
    for player in ["ann", "bob"] {
      join(player)
      _ = send(player, "news off")
    }

    _ = send("bob", "set b")
    set_disk_fault(:error)
    wait(2s)
    set_disk_fault(:ok)
    wait(210s)
    line = "feed east; push shed"
    expect becomes_true(100s, () => send("bob", "try {line}").contains("Packed"))
    expect send("ann", line).starts_with(crew_moved)
  })
}

test "an hour doesn't stop me from packing, and nor does a crewmate's refused line or trial" {
  with_ann_and_bob(() => {
    _ = send("ann", "fetch 2")
    for line in ["fetch 42", "try fetch 1"] { _ = send("bob", line) }
    wait(hour)
    expect send("ann", "push shed")
      .starts_with("Packed 02Lt on truck 3, which still wants Sg Mt Lt.\nHour 11. Hauls: 11 of 12.")
  })
}

test "a line that the disk didn't take doesn't stop me from packing" {
  player = each("ann", "bob")
  fault = each(scenarios.DiskFault.full, :error)
  with_ann_and_bob(() => {
    _ = send("ann", "fetch 2")
    set_disk_fault(fault)
    expect not send(player, "set b").contains("Hauls: ")
    set_disk_fault(:ok)
    wait(hour)
    expect send("ann", "push shed").starts_with("Packed 02Lt")
  })
}

// ## Which maps count

test "a look or a trial lets me pack after a crewmate's move" {
  line = each("look", "", "try push shed")
  with_ann_and_bob(() => {
    _ = send("bob", "fetch 1")
    _ = send("ann", line)
    expect send("ann", "push shed")
      .starts_with("Packed 01Mt on truck 1, which still wants St Sr Lt.\nHour 10. Hauls: 10 of 12.")
  })
}

test "a line that packs nothing is played after a crewmate's, and its map counts" {
  with_ann_and_bob(() => {
    _ = send("bob", "fetch 1")
    expect send("ann", "fetch 2; push a").contains("Hauled 01Mt from main to spur a.\nHour 10.")
    expect send("ann", "push shed")
      .starts_with("Packed 02Lt on truck 1, which still wants St Sr Mt.\nHour 10. Hauls: 8 of 12.")
  })
}

test "a map counts for the lines that were sent along with the one that it answers" {
  with_ann_and_bob(() => {
    _ = send("bob", "fetch 1")
    replies = send("ann", "push shed\npush shed")
    expect replies.starts_with(crew_moved) and replies.contains("\n\nPacked 01Mt")
  })
}

test "a reply with no map doesn't let me pack after a crewmate's move" {
  with_ann_and_bob(() => {
    _ = send("bob", "fetch 1")
    for line in ["forecast", "tally", "fetch 42", "try fetch 42"] { _ = send("ann", line) }
    expect send("ann", "help").contains("A line that would pack a bunch is refused if another")
    expect send("ann", "push shed").starts_with(crew_moved)
  })
}

// ## A whole crew

// Two of these connections share a name.
table Seat | player: Str {
  first    | "ann"
  second   | "bob"
  third    | "ann"
}

fn take_seat(seat: Seat) { join(seat.name, name: seat.player) }

test "when two players would pack at once, one does and the other gets the map that it left" {
  lines = ["fetch 2; push shed", "fetch 1; push shed"]
  sync_time = each(0ms, 200ms)
  with_server(() => {
    for seat in Seat.all { take_seat(seat) }
    set_disk_fault(:slow(sync_time))
    replies = simulate(only: [], () => tasks.map_index(2, at => send(Seat.all[at].name, lines[at])))

    winner = if replies[0].starts_with("No:") { 1 } else { 0 }
    map = map_after([lines[winner]])
    expect replies[winner].contains("\nPacked {["02Lt", "01Mt"][winner]} on truck 1")
    expect replies[1 - winner] == "{crew_moved}\n{map}"
    expect send("third", "look") == map and map.contains("Hauls: 10 of 12.")
    expect send("third", "tally").contains(" + 1 packed + ")
  })
}

// What these do depends on the lines before them.
table Plan  | text: Str {
  pack_east | "feed east; push shed"
  pack_west | "fetch 1; push shed; set a"
  fetch     | "fetch 2"
  aim       | "set shed"
  push      | "push"
  idle      | "gate open"
  blunder   | "feed east; push shed; fetch 42"
}

// None of these is answered with a map.
table Aside | text: Str {
  forecast  | "forecast"
  tally     | "tally"
  help      | "help"
  mute      | "news off"
  typo      | "lok"
}

type Act = play(Plan) | rehearse(Plan) | look | ask(Aside) | rejoin | wait_an_hour
type Acts = List<(Seat, Act)> where it.size <= 16

// `behind` has those for whom another player has played since their last map.
type Crew { game: Game, behind: List<Seat> = [] }

fn Crew.expect_map(edit self, seat: Seat, reply: Str, shown: Game) {
  expect reply.contains(view.look(shown.yard))
  @behind.retain(other => other != seat)
}

fn Crew.play(edit self, seat: Seat, plan: Plan) {
  reply = send(seat.name, plan.text)
  var next = copy @game
  if not accepts(edit next, plan.text) {
    expect reply.starts_with("No: can't ") and reply.lines().size == 1
    return
  }

  is_refused = @behind.has(seat) and next.yard.shed.packed > @game.yard.shed.packed
  expect reply.starts_with(crew_moved) == is_refused
  if not is_refused { self = Crew { game: next, behind: Seat.all } }
  @expect_map(seat, reply, @game)
}

test "a legal line is refused just when it would pack on a map that a crewmate has outdated" (
  acts: Acts,
) {
  with_server(() => {
    var crew = Crew { game: Game.new(1) }
    for seat in Seat.all { take_seat(seat) }
    for (seat, act) in acts {
      match act {
        :play(plan) => crew.play(seat, plan)
        :rehearse(plan) => {
          reply = send(seat.name, "try {plan.text}")
          var trial = copy crew.game
          if accepts(edit trial, plan.text) { crew.expect_map(seat, reply, trial) }
        }
        :look => crew.expect_map(seat, send(seat.name, "look"), crew.game)
        :ask(aside) => _ = send(seat.name, aside.text)
        :rejoin => {
          close(seat.name)
          take_seat(seat)
          crew.behind.retain(other => other != seat)
        }
        :wait_an_hour => {
          wait(hour)
          _ = crew.game.pass_hour()
        }
      }
    }

    for seat in Seat.all { crew.play(seat, :pack_east) }
    expect_shows("first", crew.game)
  })
}
