// These tests run the real main on a simulated network, disk and clock.
import server/scenarios { checkpoint, power_loss, send_sigterm, start, wait, write_bytes }

with scenarios

// An hour is long enough here that none passes unless a test waits for it.
const hour = 1m

fn with_server(scenario: fn()) {
  scenarios.run(
    main,
    settings: ["--listen", "127.0.0.1:8090", "--hour", "1m", "--seed", "1"],
    scenario,
  )
}

// Sends a line on the player's connection, which stays open, and returns what comes back.
fn send(player: Str, line: Str) -> Text {
  write_bytes(player, "{line}\n", 1s).bytes().utf8_lossy().trim_end()
}

fn join(player: Str) {
  expect send(player, player).contains("Welcome to the crew, {player}.")
}

test "the clock runs with nobody connected, and carries on after a power failure" {
  with_server(() => {
    wait(hour * 3 + 1s)
    join("ann")
    before = send("ann", "look")
    expect before.starts_with("Hour 13.") and before.contains("01")

    power_loss()
    start([])
    join("bo")
    expect send("bo", "look") == before
    wait(hour)
    expect send("bo", "look").starts_with("Hour 14.")
  })
}

test "a bad name closes the connection, but a later typo doesn't" {
  with_server(() => {
    reply = write_bytes("stranger", "EHLO example.com\nlook\n", 1s)
    expect reply.bytes().ends_with("No: a name is 1 to 16 letters or digits.\n\n")
    expect reply.is_closed()

    join("ann")
    expect send("ann", "lok").starts_with("No: that isn't a command.")
    expect send("ann", "LOOK\r").starts_with("Hour ")
    expect write_bytes("ann", "quit\n", 1s).is_closed()
  })
}

test "a line that's too long closes the connection" {
  with_server(() => {
    join("ann")
    reply = write_bytes("ann", "{"x".repeat(1_025)}\n", 1s)
    expect reply.bytes() == "No: that line is too long.\n\n"
    expect reply.is_closed()
  })
}

test "a shutdown doesn't wait for an idle player" {
  with_server(() => {
    join("ann")
    since = checkpoint()
    send_sigterm()
    expect since.exit_codes() == [0]
    expect checkpoint().at - since.at < 1_000
  })
}
