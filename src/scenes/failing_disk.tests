// What players are told while the disk is full or failing, and what becomes of their lines.
import server/scenarios { checkpoint, send_sigterm, set_disk_fault, start, wait, write_bytes_until }
import ./harness {
  hour, join, restart_and_rejoin, send, start_and_rejoin, Stop, stop_server, with_server,
}

with scenarios

// This runs many times, with a crash, a power loss or a bad disk at each write and sync in turn.
test "whatever fails, a line happens whole or not at all, and a confirmed one is kept" {
  with_server(hour_length: 24h, () => {
    join("ann")
    before = send("ann", "look")
    received = simulate(() => send("ann", "feed east; push b"))
    (reply, _) = received.cut_text("\n\n")  // A shutdown's goodbye may follow.

    join("bob")
    after = send("bob", "look")
    if reply.contains("Hauled") { expect reply.ends_with(after) }
    if reply.starts_with("No:") { expect after == before }
    expect after == before or after.contains("Hauls: 10 of 12.")
  })
}

// ## A full disk

test "moves that can't be saved aren't shown, and no hour passes meanwhile" {
  with_server(() => {
    join("ann")
    before = send("ann", "look")
    set_disk_fault(:full)
    expect send("ann", "feed") == "No: the game can't be saved just now. Nothing moved."
    wait(hour)
    expect send("ann", "look") == before

    set_disk_fault(:ok)
    wait(hour)
    expect send("ann", "feed").contains("Hour 11. Hauls: 11 of 12.")
  })
}

test "a saved game can be looked at after a restart on a full disk" {
  with_server(() => {
    join("ann")
    _ = send("ann", "feed east")
    before = send("ann", "look")
    send_sigterm()
    set_disk_fault(:full)
    start_and_rejoin("ann")
    expect send("ann", "look") == before
  })
}

// ## Syncs that fail

const unsure = "Unsure: that may or may not have been saved. "
  + "Wait until another hour has passed, and look before you send it again."

test "a move whose sync fails isn't confirmed or called refused, and I'm told to wait an hour" {
  with_server(() => {
    join("ann")
    set_disk_fault(:error)
    expect send("ann", each("feed", "fetch 2; push shed")) == unsure
  })
}

// Returns the latest hour that any map or news in this text shows.
fn latest_hour(text: Str) -> Int? {
  text.split_text("Hour ").filter_map(rest => rest.cut('.').0.to_int()).max()
}

type Wait = an_hour | another_line
type Waits = List<Wait> where it.size <= 3
type Stops = List<Stop> where 1 <= it.size <= 3

test "once I've seen a later hour, an unsure line stays played or unplayed" (
  while_failing: Waits,
  later_stops: Stops,
) {
  early_stop: Stop? = each(none, :crash, :power_cut, :shutdown)
  with_server(() => {
    join("ann")
    set_disk_fault(:error)
    expect send("ann", "fetch 2; push shed") == unsure
    for step in while_failing {
      if step is :an_hour { wait(hour) } else { _ = send("ann", "gate open") }
    }

    expect latest_hour(send("ann", "look")) == 10
    if early_stop is some(stop) {
      stop_server(stop)

      // The store won't open until it can sync what it has read.
      since = checkpoint()
      start([])
      expect since.exit_codes() == [1]
    }

    set_disk_fault(:ok)
    if early_stop is not none { start_and_rejoin("ann") }

    wait(hour)
    map = send("ann", "look")
    expect latest_hour(map) == 11
    for stop in later_stops {
      restart_and_rejoin(stop, "ann")
      expect send("ann", "look") == map
    }
  })
}

test "an hour that was saved just before my unsure line isn't told after it, as if it settled it" {
  // The clock starts a little before the scene does, so one of these meets the hour's sync.
  early = Duration.from_ms(each(0..100))
  with_server(() => {
    since = checkpoint()
    join("ann")
    set_disk_fault(:error_after(1))
    wait(hour - early - Duration.from_ms(checkpoint().at - since.at))
    heard = write_bytes_until("ann", "fetch 2; push shed\n", 1s, _ => false).body
    if heard.cut_text("Unsure:") is (before, some(after)) {
      expect latest_hour(after) is none
      expect latest_hour(send("ann", "look")) == (latest_hour(before) else 10)
    }
  })
}
