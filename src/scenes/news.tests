// What the crew hears of each other's moves, and of the hours.
import tasks
import server/scenarios { wait, write_bytes }
import ./harness { hour, listen, send, with_ann_and_bob }

with scenarios

// ## Who hears

test "the rest of the crew hears of a move, and everyone hears of the hour" {
  with_ann_and_bob(() => {
    expect not write_bytes("ann", "feed east\n", 1s).bytes().contains("* ")
    expect listen("bob") == "* ann: Hauled 02Lt from east to main.\n"

    wait(hour)
    heard = listen("ann")
    expect heard.starts_with("* Hour 11. Hauls: 12.") and heard.contains("\n* Truck 3 is here for ")
    expect listen("bob") == heard
  })
}

test "a player can turn the news off, and doesn't get what they skipped" {
  with_ann_and_bob(() => {
    expect send("bob", "news off") == "News is off."
    _ = send("ann", "set b")
    expect listen("bob") == ""

    expect send("bob", "news on") == "News is on."
    _ = send("ann", "set c")
    expect listen("bob") == "* ann: Set the yard switch to spur c.\n"
  })
}

test "players who move at once each hear of the other's move exactly once" {
  with_ann_and_bob(() => {
    (ann, bob) = simulate(
      only: [],
      () => tasks.all(
        () => write_bytes("ann", "set b\n", 1s).bytes().utf8_lossy(),
        () => write_bytes("bob", "set c\n", 1s).bytes().utf8_lossy(),
      ),
    )
    expect (ann.count("* bob: "), ann.count("* ann: ")) == (1, 0)
    expect (bob.count("* ann: "), bob.count("* bob: ")) == (1, 0)
  })
}

// ## What they hear of a line

test "a delivery is heard bunch by bunch, and the coupling and the switch before it aren't" {
  with_ann_and_bob(() => {
    _ = send("ann", "couple 2 4; feed; push shed")
    expect listen("bob") == """
      * ann: Hauled 04Mt 03Mt 02Lt from east to main.
      * ann: Packed 02Lt on truck 1, which still wants St Sr Mt.
      * ann: Packed 03Mt on truck 1, which still wants St Sr.
      * ann: No order wants 04Mt, so it stays on main.\n
      """
  })
}

test "a long line of free moves is one line of news" {
  with_ann_and_bob(() => {
    _ = send("ann", "{"couple 3 8;".repeat(90)} uncouple 2")
    expect listen("bob") == "* ann: Uncoupled 02Lt.\n"
  })
}

test "a line of free moves is heard as its last, and then the gate if that's still news" {
  (typed, heard) = each(
    ("set b; gate shut", "* ann: Shut the gate.\n"),
    ("gate shut; set b", "* ann: Set the yard switch to spur b.\n* ann: Shut the gate.\n"),
    ("gate shut; gate open; set b", "* ann: Set the yard switch to spur b.\n"),
    ("gate open", "* ann: Opened the gate.\n"),
  )
  with_ann_and_bob(() => {
    _ = send("ann", typed)
    expect listen("bob") == heard
  })
}

test "the crew hears once of a gate that was left changed, after any hauls and declines" {
  with_ann_and_bob(at_hour: 14, () => {
    _ = send("ann", "gate shut; feed east; gate open; decline 6; gate shut")
    expect listen("bob") == """
      * ann: Hauled 02Lt from east to main.
      * ann: Declined truck 6.
      * ann: Shut the gate.\n
      """

    _ = send("ann", "gate open; feed west; gate shut")
    expect listen("bob") == "* ann: Hauled 01Mt from west to main.\n"
  })
}
