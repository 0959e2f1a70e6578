// The limits on a connection, and what a player is told when one ends it.
import server/scenarios { checkpoint, close, send_sigterm, wait, write_bytes, write_bytes_until }
import ./harness {
  goodbye, join, listen, map_after, send, start_and_rejoin, with_ann_and_bob, with_server,
}

with scenarios

// ## Joining and quitting

test "a newcomer with the longest name is welcomed with the map, and is heard by that name" {
  name = "Abcdefghijklmn16"
  with_ann_and_bob(() => {
    expect listen("newcomer") == "THE BANANA CABLEWAY\nWhat's your name?\n\n"
    expect send("newcomer", name)
      == "Welcome to the crew, {name}. Type help for the rules.\n{map_after([])}"
    _ = send("newcomer", "set b")
    expect listen("bob") == "* {name}: Set the yard switch to spur b.\n"
  })
}

test "a bad name closes the connection, but a later typo doesn't" {
  with_server(() => {
    reply = write_bytes("stranger", "EHLO example.com\nlook\n", 1s)
    expect reply.bytes().ends_with("No: a name is 1 to 16 letters or digits.\n\n")
    expect reply.is_closed()

    join("ann")
    expect send("ann", "lok").starts_with("No: that isn't a command.")
    help = send("ann", "help")
    expect help.contains("couple 7 9") and help.contains("fetch 7")
    expect send("ann", "LOOK\r").starts_with("Hour ")
    expect write_bytes("ann", "quit\n", 1s).is_closed()
  })
}

const too_slow = "No: that took too long. "
  + "You have five minutes to give a name, and 30 seconds to finish a line.\n\n"

test "a stranger has five minutes to give a name, and a player may stay silent for good" {
  with_server(() => {
    join("ann")
    _ = send("ann", "news off")
    expect listen("stranger").contains("What's your name?")
    wait(290s)
    expect not write_bytes("stranger", "", 1s).is_closed()
    wait(15s)
    reply = write_bytes("stranger", "", 1s)
    expect reply.bytes() == too_slow and reply.is_closed()
    expect send("ann", "look").starts_with("Hour 15.")
    wait(10m)
    expect send("ann", "look").starts_with("Hour 25.")
  })
}

test "a line that's sent along with quit, and after it, isn't played" {
  with_ann_and_bob(() => {
    reply = write_bytes("ann", "quit\nfetch 2\n", 1s)
    expect reply.bytes() == "Goodbye.\n\n" and reply.is_closed()
    expect listen("bob") == "" and send("bob", "look").contains("Hauls: 12 of 12.")
  })
}

// ## Lines that are too long, too slow or cut off

test "a line that's too long closes the connection" {
  with_server(() => {
    join("ann")
    reply = write_bytes("ann", "{"x".repeat(1_025)}\n", 1s)
    expect reply.bytes() == "No: that line is too long.\n\n"
    expect reply.is_closed()
  })
}

test "a line that takes over 30 seconds closes the connection, and isn't played" {
  with_server(() => {
    join("ann")
    before = send("ann", "look")
    _ = write_bytes("ann", each("feed east", "fetch 2; pu"), 1s)
    wait(25s)
    expect not write_bytes("ann", "", 1s).is_closed()
    wait(5s)
    reply = write_bytes("ann", "", 1s)
    expect reply.bytes() == too_slow and reply.is_closed()

    join("bob")
    expect send("bob", "look") == before
  })
}

test "a line that's cut off by a dropped connection isn't played" {
  with_ann_and_bob(() => {
    before = send("bob", "look")
    _ = write_bytes("ann", "feed east;", 1s)
    close("ann")
    wait(1s)
    expect send("bob", "look") == before
  })
}

type Typing = Int where 0 <= it <= 1_024
type Seconds = Int where 0 <= it < 60

// What ends a connection that's partway through a line, and the last thing that it's sent.
table Ending | last_words: Str {
  silence    | too_slow
  overflow   | "No: that line is too long.\n\n"
  shutdown   | goodbye
}

test "wherever I've got to in my name or a line, the server says why before it hangs up" (
  has_name: Bool,
  delay: Seconds,  // The hour's news may come before the typing, or in the middle of it.
  typed: Typing,
) {
  ending = each(Ending.all)
  with_server(() => {
    if has_name { join("ann") }
    wait(1s * delay)
    _ = write_bytes("ann", "fetch 2;".pad_end(1_024)[..typed], 1s)
    if ending is :shutdown { send_sigterm() }
    more = if ending is :overflow { "x".repeat(1_030) } else { "" }
    heard = write_bytes_until("ann", more, 301s, _ => false)

    if has_name and typed == 0 and ending is :silence {
      expect not heard.is_closed() and not heard.body.contains("No:")
    } else {
      expect heard.body.ends_with(ending.last_words) and heard.is_closed()
    }

    start_and_rejoin("ann")
    expect send("ann", "try push") == "No: can't push, as main is empty. Nothing moved."
  })
}

// ## Floods

test "a flood of lines is slowed to ten a second, and every one is answered" {
  with_server(() => {
    join("ann")
    since = checkpoint()
    flood = "tally\n".repeat(100)
    reply =
      write_bytes_until("ann", flood, 20s, it => it.bytes().utf8_lossy().count("Bunches: ") == 100)
    expect reply.bytes().utf8_lossy().count("Bunches: ") == 100
    expect 4_500 <= checkpoint().at - since.at <= 5_500
  })
}

test "one connection's flood doesn't slow another" {
  with_ann_and_bob(() => {
    _ = write_bytes("ann", "tally\n".repeat(200), 1s)
    reply = write_bytes_until("bob", "tally\n".repeat(40), 1s, _ => false)
    expect reply.body.count("Bunches: ") == 40
  })
}
