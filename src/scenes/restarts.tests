// The clock and the saved game, across crashes, power cuts and upgrades.
import server/scenarios { kill, set_disk_fault, start, wait, write_bytes_until }
import ../game { Game }
import ../sample_games { accepts, game_at }
import ../view
import ./harness {
  expect_shows, flags, free_lines, hour, join, map_after, restart_and_rejoin, send,
  start_and_rejoin, Stop, wait_hours, with_server,
}

with scenarios

// ## The clock

test "the clock runs with nobody connected, and carries on after a power failure" {
  with_server(() => {
    wait_hours(3)
    join("ann")
    before = send("ann", "look")
    expect before.starts_with("Hour 13.") and before.contains("01")

    restart_and_rejoin(:power_cut, "ann")
    expect send("ann", "look") == before
    wait(hour)
    expect send("ann", "look").starts_with("Hour 14.")
  })
}

test "the clock stops while the server is down, and a restart begins the saved hour afresh" {
  with_server(() => {
    wait(hour - 10s)
    kill()
    wait(hour * 3)
    start([])
    wait(hour - 10s)
    join("ann")
    expect send("ann", "look").starts_with("Hour 10.")
    wait(10s)
    expect send("ann", "look").starts_with("Hour 11.")
  })
}

// ## The saved game

test "a restart ignores --seed" {
  with_server(() => {
    start(flags(seed: 2))
    wait_hours(1)
    join("ann")
    expect_shows("ann", game_at(11))
  })
}

test "the line with the most moves is saved to its last one" {
  with_server(() => {
    join("ann")
    line = "feed;{"set b;".repeat(168)}push c;feed"
    expect line.size == 1_024 and send("ann", line).starts_with("Hauled")

    restart_and_rejoin(:power_cut, "ann")
    var game = Game.new(1)
    expect accepts(edit game, line) and game.yard.hauls == 9
    expect_shows("ann", game)
  })
}

test "a crash keeps the first of the lines that were sent together, and all that were answered" {
  lines = free_lines(15)
  with_server(() => {
    join("ann")
    set_disk_fault(:slow(300ms))
    typed = lines.map(line => "{line}\n").join("")
    answered = write_bytes_until("ann", typed, each(2s, 10s), _ => false).body.count("Hauls: ")
    kill()

    set_disk_fault(:ok)
    start_and_rejoin("ann")
    after = send("ann", "look")
    maps = List.filled_by(lines.size + 1, played => map_after(lines[..played]))
    expect maps.find(after) is some(saved) and saved > 0 and saved >= answered
  })
}

table Typed | text: Str {
  feed      | "feed west"
  park      | "feed east; push b"
  pull      | "pull b"
  fetch     | "fetch 02Lt"
  deliver   | "couple 3 2; feed east; push shed"
  couple    | "couple 6 7; set c"
  push      | "push"
  decline   | "decline 4"
  shut      | "gate shut"
  open      | "gate open"
}

type Step = play(Typed) | rehearse(Typed) | hour | restart(Stop)
type Steps = List<Step> where it.size <= 12

test "through hours, trials and crashes, the server shows what a game in memory does" (
  steps: Steps,
) {
  with_server(() => {
    var game = Game.new(1)
    join("ann")
    for step in steps {
      match step {
        :play(typed) => {
          is_accepted = accepts(edit game, typed.text)
          reply = send("ann", typed.text)
          expect if is_accepted {
            reply.ends_with(view.look(game.yard))
          } else {
            reply.starts_with("No:")
          }
        }
        :rehearse(typed) => _ = send("ann", "try {typed.text}")
        :hour => {
          wait(hour)
          _ = game.pass_hour()
        }
        :restart(stop) => restart_and_rejoin(stop, "ann")
      }

      expect_shows("ann", game)
    }
  })
}

// ## Older saves

// The last program that had no road wrote these files, with --seed 1, by hour 14.
const saved_before_the_road = embed "../../test/saved_before_the_road/"

test "a game that was saved before there was a road opens as it was, and carries on" {
  paths = saved_before_the_road.map(((name, _)) => "data/{name}")
  files = List.filled_by(paths.size, at => (paths[at][..], saved_before_the_road[at].1))
  with_server(seed: none, files: files, () => {
    join("ann")
    expect send("ann", "look") == """
      Hour 14. Hauls: 12 of 12. Orders filled: 0, with 0 in a row.
        east     --08Lg--05Mt--04Mt--03Mt--02Lt-->+
        west     --10Sg--09Lg--07Lt--06Sg--01Mt-- |
               +----------------------------------+
        main   +>---o-----o-----o-----o-----o---->+
               +----------------------------------+
        spur a +>---o-----o-----o-----o----]
        spur b   ---o-----o-----o----]
        spur c   ---o-----o----]
        shed     --[ 3 trucks ]
        Truck 1 leaves in 20h and wants St Sr Mt Lt
        Truck 2 leaves in 23h and wants Mg Mr Lr
        Truck 3 leaves in 17h and wants Sg Mt Lt Lt
      """
    expect send("ann", "tally")
      .starts_with("Orders: 0 filled, 0 missed, 0 declined, 3 open, 0 on the road.")

    wait(hour)
    restart_and_rejoin(:power_cut, "ann")
    after = send("ann", "look")
    expect after.starts_with("Hour 15.")
    expect after.ends_with("\n  Truck 4 is on the road, will stay 26h and wants St Sr Mg Lr")
  })
}
