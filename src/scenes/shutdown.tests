// What players are told when the server is stopped, and how soon it stops.
import tasks
import server/scenarios { checkpoint, send_sigterm, wait, write_bytes, write_bytes_until }
import ./harness {
  free_lines, goodbye, join, listen, map_after, send, start_and_rejoin, with_server,
}

with scenarios

test "a shutdown doesn't wait for an idle player" {
  with_server(() => {
    join("ann")
    since = checkpoint()
    send_sigterm()
    expect since.exit_codes() == [0]
    expect checkpoint().at - since.at < 1_000
  })
}

test "a shutdown says goodbye to a player who is being slowed, and doesn't wait for their backlog" {
  with_server(() => {
    join("ann")
    _ = write_bytes("ann", "set b\n".repeat(200), 1s)
    since = checkpoint()
    send_sigterm()
    took = checkpoint().at - since.at

    expect listen("ann").ends_with(goodbye)
    expect since.exit_codes() == [0] and took < 1_000
  })
}

type Backlog = Int where 0 <= it <= 150
type Milliseconds = Int where 0 <= it <= 3_000

test "whenever a shutdown comes, a player hears of each line that was saved, and then goodbye" (
  backlog: Backlog,
  delay: Milliseconds,
) {
  lines = free_lines(backlog)
  with_server(() => {
    join("ann")
    (heard, _) = tasks.all(
      () => write_bytes_until("ann", lines.map(line => "{line}\n").join(""), 20s, _ => false),
      () => {
        wait(Duration.from_ms(delay + 100))
        send_sigterm()
      },
    )
    expect heard.body.ends_with(goodbye) and heard.is_closed()

    start_and_rejoin("ann")
    expect send("ann", "look") == map_after(lines[..heard.body.count("Hauls: ")])
  })
}
