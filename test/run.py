#!/usr/bin/env python3
"""Checks the built server on real sockets."""
import re
import time

from harness import Player, server

# A large crew races for the same hauls, and a kill loses none of the moves that were confirmed.
with server("--hour", "1h", "--seed", "1"):
    crew = [Player(f"player{number}") for number in range(200)]

    # The longest line of fetches is read to its end, and refused when the hauls run out.
    fetches = ("fetch 02Lt;push b;" * 56).ljust(1024)
    assert crew[0].ask(fetches).startswith("No: can't fetch 2, as the winch has no hauls left")

    assert crew[0].ask("feed east; push a").startswith("Hauled")
    for player in crew:
        player.send("pull a; push a")
    replies = [player.reply() for player in crew]
    assert sum(reply.startswith("Hauled") for reply in replies) == 5
    assert sum("no hauls left" in reply for reply in replies) == 195

    # This is the longest line that's allowed, made of the move with the longest reply.
    longest = ("couple 3 8;" * 93).ljust(1024)
    assert crew[0].ask(longest).count("Coupled") == 93
    assert crew[0].ask(f"try {longest[:1012]}").count("Coupled") == 92
    yard = crew[0].ask("look")

with server("--hour", "1h"):
    assert Player("ann").ask("look") == yard

# A large crew sends the longest line that would pack, and all but one get the map that it left.
with server("--hour", "1h", "--seed", "1", data="packing"):
    crew = [Player(f"player{number}") for number in range(200)]
    for player in crew:
        player.send(("set b;" * 167 + "feed east; push shed").ljust(1024))
    replies = [player.reply() for player in crew]
    refusal = "No: the crew has moved since your last map. Nothing moved.\n"
    assert replies.count(refusal + crew[0].ask("look")) == 199
    assert " + 1 packed + " in crew[0].ask("tally")

# Lines that arrive together are all played, even if their sender doesn't wait for the replies.
with server("--hour", "1h"):
    ann, hasty = Player("ann"), Player("hasty")
    hasty.send("set b\nset c\nset a\nset b\nset shed")
    hasty.lines.close()
    hasty.socket.close()
    heard = [ann.lines.readline() for _ in range(5)]
    assert heard[-1] == "* hasty: Set the yard switch to the shed.\n"

# The game runs on for hundreds of hours, beside a player who never reads.
with server("--hour", "1ms") as process:
    deaf, ann = Player("deaf"), Player("ann")
    deadline = time.monotonic() + 50
    while int(re.match(r"Hour (\d+)", ann.ask("look"))[1]) < 300:
        assert time.monotonic() < deadline, "the clock has stalled"
    picked, hanging, packed, spoiled = map(int, re.findall(r"\d+", ann.ask("tally"))[-4:])
    assert picked == hanging + packed + spoiled and spoiled > 50

    # The longest line of gate moves leaves the gate shut, and the road then fills and stays put.
    assert ann.ask(("gate open;gate shut;" * 51).ljust(1024)).count("the gate.") == 102
    while not (tally := ann.ask("tally")).split("\n")[0].endswith("0 open, 3 on the road."):
        assert time.monotonic() < deadline, "the docks never emptied"
    road = re.findall(r"Truck (\d+) is on the road", ann.ask("look"))
    assert ann.ask("forecast").count("." * 40 + ">") == 3
    assert ann.ask("".join(f"decline {number};" for number in road)).count("Declined") == 3
    assert ann.ask("tally").startswith(tally.split("0 declined")[0] + "3 declined, 0 open")

    process.terminate()
    assert process.wait(10) == 0
