// These tests run the real main on a simulated network, disk and clock.
import tasks
import server/scenarios {
  checkpoint, power_loss, send_sigterm, set_disk_fault, start, wait, write_bytes, write_bytes_until,
}

with scenarios

// An hour is long enough here that none passes unless a test waits for it.
const hour = 1m

fn with_server(scenario: fn()) {
  scenarios.run(
    main,
    settings: ["--listen", "127.0.0.1:8090", "--hour", "1m", "--seed", "1"],
    scenario,
  )
}

// Sends a line on the player's connection, which stays open, and returns the reply without news.
fn send(player: Str, line: Str) -> Text {
  received = write_bytes(player, "{line}\n", 1s).bytes().utf8_lossy()
  received.lines().filter(each_line => not each_line.starts_with("* ")).join("\n").trim_end()
}

fn listen(player: Str) -> Text { write_bytes(player, "", 1s).bytes().utf8_lossy() }

fn join(player: Str) {
  expect send(player, player).contains("Welcome to the crew, {player}.")
}

test "the clock runs with nobody connected, and carries on after a power failure" {
  with_server(() => {
    wait(hour * 3 + 1s)
    join("ann")
    before = send("ann", "look")
    expect before.starts_with("Hour 13.") and before.contains("01")

    power_loss()
    start([])
    join("bo")
    expect send("bo", "look") == before
    wait(hour)
    expect send("bo", "look").starts_with("Hour 14.")
  })
}

test "a bad name closes the connection, but a later typo doesn't" {
  with_server(() => {
    reply = write_bytes("stranger", "EHLO example.com\nlook\n", 1s)
    expect reply.bytes().ends_with("No: a name is 1 to 16 letters or digits.\n\n")
    expect reply.is_closed()

    join("ann")
    expect send("ann", "lok").starts_with("No: that isn't a command.")
    expect send("ann", "help").contains("couple 7 9")
    expect send("ann", "LOOK\r").starts_with("Hour ")
    expect write_bytes("ann", "quit\n", 1s).is_closed()
  })
}

test "a line that's too long closes the connection" {
  with_server(() => {
    join("ann")
    reply = write_bytes("ann", "{"x".repeat(1_025)}\n", 1s)
    expect reply.bytes() == "No: that line is too long.\n\n"
    expect reply.is_closed()
  })
}

test "a shutdown doesn't wait for an idle player" {
  with_server(() => {
    join("ann")
    since = checkpoint()
    send_sigterm()
    expect since.exit_codes() == [0]
    expect checkpoint().at - since.at < 1_000
  })
}

test "a line with a move that's refused does nothing at all" {
  with_server(() => {
    join("ann")
    before = send("ann", "look")
    expect send("ann", "feed east; push b; pull c")
      == "No: can't pull, as spur c is empty. Nothing moved."
    expect send("ann", "look") == before
  })
}

test "when two players want the last room in a spur, one gets it and the other moves nothing" {
  with_server(() => {
    for player in ["ann", "bo"] { join(player) }
    expect send("ann", "feed east; push c").contains("Hauls: 10 of 12.")

    replies = simulate(
      only: [],
      () => tasks.all(
        () => send("ann", "feed east; push c"),
        () => send("bo", "feed west; push c"),
      ),
    )
    expect replies.0.contains("spur c is full") != replies.1.contains("spur c is full")
    expect send("ann", "look").contains("Hauls: 8 of 12.")
  })
}

test "moves that can't be saved aren't shown, and no hour passes meanwhile" {
  with_server(() => {
    join("ann")
    before = send("ann", "look")
    set_disk_fault(:full)
    expect send("ann", "feed") == "No: the game can't be saved just now. Nothing moved."
    wait(hour)
    expect send("ann", "look") == before

    set_disk_fault(:ok)
    wait(hour)
    expect send("ann", "feed").contains("Hour 11. Hauls: 11 of 12.")
  })
}

// This runs many times, with a crash, a power loss or a bad disk at each write and sync in turn.
test "whatever fails, a line happens whole or not at all, and a confirmed one is kept" {
  scenarios.run(
    main,
    settings: ["--listen", "127.0.0.1:8090", "--hour", "24h", "--seed", "1"],
    () => {
      join("ann")
      before = send("ann", "look")
      received = simulate(() => send("ann", "feed east; push b"))
      (reply, _) = received.cut_text("\n\n")  // A shutdown's goodbye may follow.

      join("bo")
      after = send("bo", "look")
      if reply.contains("Hauled") { expect reply.ends_with(after) }
      if reply.starts_with("No:") { expect after == before }
      expect after == before or after.contains("Hauls: 10 of 12.")
    },
  )
}

test "a trial shows the map and the forecast that the moves would give, and changes nothing" {
  with_server(() => {
    join("ann")
    before = send("ann", "look")
    trial = send("ann", "try feed west; push b")
    expect send("ann", "look") == before

    played = send("ann", "feed west; push b")
    expect trial == "Only a trial. This is what would happen:\n{played}\n{send("ann", "forecast")}"
  })
}

test "the rest of the crew hears of a move, and everyone hears of the hour" {
  with_server(() => {
    for player in ["ann", "bo"] { join(player) }
    expect not write_bytes("ann", "feed east\n", 1s).bytes().contains("* ")
    expect listen("bo") == "* ann: Hauled 02Lt from east to main.\n"

    wait(hour)
    heard = listen("ann")
    expect heard.starts_with("* Hour 11. Hauls: 12.") and heard.contains("\n* Truck 3 is here for ")
    expect listen("bo") == heard
  })
}

test "a player can turn the news off, and doesn't get what they skipped" {
  with_server(() => {
    for player in ["ann", "bo"] { join(player) }
    expect send("bo", "news off") == "News is off."
    _ = send("ann", "set b")
    expect listen("bo") == ""

    expect send("bo", "news on") == "News is on."
    _ = send("ann", "set c")
    expect listen("bo") == "* ann: Set the yard switch to spur c.\n"
  })
}

test "players who move at once each hear of the other's move exactly once" {
  with_server(() => {
    for player in ["ann", "bo"] { join(player) }
    (ann, bo) = simulate(
      only: [],
      () => tasks.all(
        () => write_bytes("ann", "set b\n", 1s).bytes().utf8_lossy(),
        () => write_bytes("bo", "set c\n", 1s).bytes().utf8_lossy(),
      ),
    )
    expect (ann.count("* bo: "), ann.count("* ann: ")) == (1, 0)
    expect (bo.count("* ann: "), bo.count("* bo: ")) == (1, 0)
  })
}

test "a flood of lines is slowed to ten a second, and every one is answered" {
  with_server(() => {
    join("ann")
    since = checkpoint()
    flood = "tally\n".repeat(100)
    reply =
      write_bytes_until("ann", flood, 20s, it => it.bytes().utf8_lossy().count("Bunches: ") == 100)
    expect reply.bytes().utf8_lossy().count("Bunches: ") == 100
    expect 4_500 <= checkpoint().at - since.at <= 5_500
  })
}

test "a long line of free moves is one line of news" {
  with_server(() => {
    for player in ["ann", "bo"] { join(player) }
    _ = send("ann", "{"couple 3 8;".repeat(90)} uncouple 2")
    expect listen("bo") == "* ann: Uncoupled 02Lt.\n"
  })
}

test "the README's opening plays as it says" {
  with_server(() => {
    join("ann")
    expect send("ann", "couple 3 2; feed east; push shed")
      .contains("truck 1, which still wants St Sr.")
    expect send("ann", "couple 5 4; feed; push a").contains("05Mt==04Mt--]")
    expect send("ann", "feed west; push shed")
      .starts_with("No: can't push, as no open order wants 01Mt.")
  })
}

test "a saved game can be looked at after a restart on a full disk" {
  with_server(() => {
    join("ann")
    _ = send("ann", "feed east")
    before = send("ann", "look")
    send_sigterm()
    set_disk_fault(:full)
    start([])
    join("bo")
    expect send("bo", "look") == before
  })
}
