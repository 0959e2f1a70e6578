// What each command does, from the line that's typed to its reply.
import server/scenarios { kill, start, wait }
import ./harness {
  hour, join, listen, restart_and_rejoin, send, wait_hours, with_ann_and_bob, with_server,
}

with scenarios

// ## Lines and trials

const readme: Str = embed "../../README.md"

fn is_block_in_readme(text: Str) -> Bool {
  readme.contains("\n\n{text.lines().map(line => "    {line}\n").join("")}\n")
}

// Expects README.md to show this line, and its reply up to the map. Returns the whole reply.
fn play_from_readme(line: Str) -> Text {
  reply = send("ann", line)
  expect is_block_in_readme("> {line}\n{reply.cut_text("\nHour ").0}")
  reply
}

test "the README's opening plays as it says" {
  with_server(hour_length: 10m, () => {
    join("ann")
    expect is_block_in_readme(send("ann", "look"))
    expect play_from_readme("couple 3 2; feed east; push shed")
      .contains("truck 1, which still wants St Sr.")
    expect play_from_readme("couple 5 4; feed; push a").contains("05Mt==04Mt--]")
    expect send("ann", "feed west; push shed")
      .starts_with("No: can't push, as no open order wants 01Mt.")
  })
}

test "l, f and ? get just the replies that look, forecast and help do" {
  (short, long) = each(("l", "look"), ("f", "forecast"), ("?", "help"))
  with_ann_and_bob(() => {
    reply = send("ann", short)
    expect reply == send("ann", long) and reply.lines().size > 1
  })
}

test "a line with a move that's refused does nothing at all" {
  with_server(() => {
    join("ann")
    before = send("ann", "look")
    expect send("ann", "feed east; push b; pull c")
      == "No: can't pull, as spur c is empty. Nothing moved."
    expect send("ann", "look") == before
  })
}

test "a trial shows the map and the forecast that the moves would give, and changes nothing" {
  with_server(() => {
    join("ann")
    before = send("ann", "look")
    trial = send("ann", "try feed west; push b")
    expect send("ann", "look") == before

    played = send("ann", "feed west; push b")
    expect trial == "Only a trial. This is what would happen:\n{played}\n{send("ann", "forecast")}"
  })
}

// ## Fetching

test "a fetch is answered and heard like any haul, and sets the field switch" {
  with_ann_and_bob(() => {
    reply = send("ann", "fetch 1")
    expect listen("bob") == "* ann: Hauled 01Mt from west to main.\n"

    map = send("ann", "look")
    expect reply == "Hauled 01Mt from west to main.\n{map}" and map.contains("Hauls: 11 of 12.")
    expect send("ann", "feed").starts_with("Hauled 06Sg from west to main.\n")
  })
}

test "a train is coupled, fetched and uncoupled by the labels on the map" {
  with_server(() => {
    join("ann")
    reply = send("ann", "couple 04Mt 02Lt; fetch 03Mt")
    expect reply.starts_with("""
      Coupled 04Mt 03Mt 02Lt.
      Hauled 04Mt 03Mt 02Lt from east to main.
      Hour 10. Hauls: 11 of 12.
      """)
    expect reply.contains("east     ---o-----o-----o----08Lg--05Mt-->+")
    expect send("ann", "uncouple 03Mt").starts_with("Uncoupled 03Mt.\n")
  })
}

test "a fetch from a spur joins the head of main, sets only the yard switch, and outlasts a crash" {
  map = """
    Hour 10. Hauls: 8 of 12. Orders filled: 0, with 0 in a row.
      east     ---o----08Lg--05Mt--04Mt--03Mt--
      west     ---o----10Sg--09Lg--07Lg--06Sg-->+
             +----------------------------------+
      main   +>---o-----o-----o----01Mt--02Lt-->+
             +----------------------------------+
      spur a | ---o-----o-----o-----o----]
      spur b +>---o-----o-----o----]
      spur c   ---o-----o----]
      shed     --[ 2 trucks ]
      Truck 1 leaves in 24h and wants St Sr Mt Lt
      Truck 2 leaves in 27h and wants Mg Mr Lr
    """
  with_server(() => {
    join("ann")
    expect send("ann", "feed east; push b; set a; feed west; fetch 2")
      .ends_with("\nHauled 02Lt from spur b to main.\n{map}")

    restart_and_rejoin(:crash, "ann")
    expect send("ann", "look") == map
  })
}

test "a fetch that's only tried, or is refused, changes nothing and isn't news" {
  with_ann_and_bob(() => {
    before = send("ann", "look")
    trial = send("ann", "try fetch 2; push shed")
    expect trial.contains("\nPacked 02Lt on truck 1, which still wants St Sr Mt.\n")
    expect trial.contains("Hauls: 10 of 12.")

    expect send("ann", "fetch 42")
      == "No: can't fetch 42, as no bunch has the tag 42. Nothing moved."
    expect send("ann", "fetch 2; fetch 02Lt")
      == "No: can't fetch 2, as it's already on main. Nothing moved."
    expect send("ann", "couple 8 2; fetch 1; fetch 5")
      == "No: can't fetch 5, as main has room for 4 and the train has 5. Nothing moved."
    expect send("ann", "fetch 6") == "No: can't fetch 6, as bunch 1 is in the way. Nothing moved."
    expect send("ann", "look") == before and listen("bob") == ""
  })
}

test "a fetch needs a haul" {
  with_server(() => {
    join("ann")
    expect send("ann", "feed east; push a{"; pull; push".repeat(5)}").contains("Hauls: 0 of 12.")
    expect send("ann", "fetch 2")
      == "No: can't fetch 2, as the winch has no hauls left this hour. Nothing moved."
  })
}

// ## The road and the gate

test "a decline can be tried, and then played, heard and tallied" {
  with_ann_and_bob(at_hour: 14, () => {
    before = send("ann", "look")
    trial = send("ann", "try decline 5")
    expect trial.contains("Hauls: 10 of 12.") and not trial.contains("Truck 5")
    expect trial.ends_with("  truck 6      {".".repeat(20)}{"#".repeat(20)}> Sg Lg Lg")
    expect send("ann", "look") == before

    reply = send("ann", "decline 5")
    expect reply.starts_with("Declined truck 5.\nHour 14. Hauls: 10 of 12.")
    expect reply.ends_with("""
        Truck 3 leaves in 17h and wants Sg Mt Lt Lt
        Truck 4 is on the road, will stay 28h and wants Mg Lg Lr Lr
        Truck 6 is on the road, will stay 23h and wants Sg Lg Lg
      """)
    expect listen("bob") == "* ann: Declined truck 5.\n"
    expect send("ann", "tally")
      .starts_with("Orders: 0 filled, 0 missed, 1 declined, 3 open, 2 on the road.\n")

    wait(hour)
    expect listen("bob")
      .ends_with("* Truck 7 is on the road, will stay 26h and wants St Sr Mg Lr.\n")
  })
}

test "a truck's number can be as large as 2^56, and no larger" {
  with_ann_and_bob(() => {
    number = "72057594037927936"
    expect send("ann", "decline {number}")
      == "No: can't decline {number}, as truck {number} isn't on the road. Nothing moved."
    expect send("ann", "decline 72057594037927937") == "No: that isn't a command. Try help."
  })
}

test "a shut gate outlasts a crash, and once it's opened the trucks dock one an hour" {
  with_server(() => {
    join("ann")
    expect send("ann", "gate shut").starts_with("Shut the gate.\nHour 10. Hauls: 12 of 12.")
    kill()
    start([])
    wait_hours(90)

    join("bob")
    tally = send("bob", "tally")
    expect tally.starts_with("Orders: 0 filled, 2 missed, 0 declined, 0 open, 3 on the road.\n")
    expect tally.contains("Bunches: 42 picked")

    reply = send("bob", "gate open")
    expect reply.starts_with("Opened the gate.\nHour 100.") and reply.contains("--[ 0 trucks ]\n")
    for (number, stay) in [(3, 20), (4, 28), (5, 25)] {
      wait(hour)
      heard = listen("bob")
      expect heard.starts_with("* Hour {98 + number}.") and heard.count("is here") == 1
      expect heard.contains("* Truck {number} is here for {stay}h")
    }
  })
}

test "help warns that a shut gate can't save the streak from an order that can't be filled" {
  with_server(seed: 12517, () => {
    join("ann")
    expect send("ann", "gate shut").contains("h and wants St Sr Mt\n  Truck 2 ")
    expect send("ann", "decline 1").starts_with("No: can't decline 1")
    help = send("ann", "help").replace("\n", " ")
    expect help.contains("Some orders can't be filled, and a docked truck can't be declined")
    expect help.contains("a shut gate keeps the streak only if every docked truck gets filled")
  })
}
