#!/usr/bin/env python3
"""Checks the built server on real sockets. Each scene has a new game of its own, with seed 1."""
import re
import tempfile
import time

from harness import Player, server

MAX_LINE_SIZE = 1024
SCENES = []


def scene(function):
    """Adds a scene, which is given an empty folder for its saved game."""
    SCENES.append(function)
    return function


def game(data, hour="1h"):
    """Runs the server until the block ends, and then kills it."""
    return server("--hour", hour, "--seed", "1", data=data)


def large_crew():
    return [Player(f"player{number}") for number in range(200)]


def map_after_restart(data):
    with server("--hour", "1h", data=data):
        return Player("ann").ask("look")


def ask_until(player, line, is_done):
    deadline = time.monotonic() + 50
    while not is_done(reply := player.ask(line)):
        assert time.monotonic() < deadline, f"the game has stalled at: {reply}"
    return reply


# Races


@scene
def a_large_crew_races_for_the_same_hauls_and_a_kill_loses_none(data):
    with game(data):
        crew = large_crew()
        assert crew[0].ask("feed east; push a").startswith("Hauled")
        for player in crew:
            player.send("pull a; push a")
        replies = [player.reply() for player in crew]
        assert sum(reply.startswith("Hauled") for reply in replies) == 5
        assert sum("no hauls left" in reply for reply in replies) == 195
        yard = crew[0].ask("look")

    assert map_after_restart(data) == yard


@scene
def a_large_crew_races_to_pack_and_all_but_one_get_the_new_map(data):
    with game(data):
        crew = large_crew()
        for player in crew:
            player.send(("set b;" * 167 + "feed east; push shed").ljust(MAX_LINE_SIZE))
        replies = [player.reply() for player in crew]
        refusal = "No: the crew has moved since your last map. Nothing moved.\n"
        assert replies.count(refusal + crew[0].ask("look")) == 199
        assert " + 1 packed + " in crew[0].ask("tally")


# The longest lines


@scene
def the_longest_line_of_fetches_is_refused_when_the_hauls_run_out(data):
    with game(data):
        reply = Player("ann").ask(("fetch 02Lt;push b;" * 56).ljust(MAX_LINE_SIZE))
        assert reply.startswith("No: can't fetch 2, as the winch has no hauls left")


@scene
def the_line_with_the_longest_reply_is_played_tried_and_saved(data):
    longest = ("couple 3 8;" * 93).ljust(MAX_LINE_SIZE)
    with game(data):
        crew = large_crew()
        assert crew[0].ask(longest).count("Coupled") == 93
        assert crew[0].ask(f"try {longest[:1012]}").count("Coupled") == 92
        yard = crew[0].ask("look")

    assert map_after_restart(data) == yard


@scene
def the_longest_line_of_gate_moves_shuts_the_gate_and_the_road_fills(data):
    with game(data, hour="1ms"):
        ann = Player("ann")
        assert ann.ask(("gate open;gate shut;" * 51).ljust(MAX_LINE_SIZE)).count("the gate.") == 102
        tally = ask_until(ann, "tally", lambda reply: " 0 open, 3 on the road.\n" in reply)
        road = re.findall(r"Truck (\d+) is on the road", ann.ask("look"))
        assert ann.ask("forecast").count("." * 40 + ">") == 3
        assert ann.ask("".join(f"decline {number};" for number in road)).count("Declined") == 3
        assert ann.ask("tally").startswith(tally.split("0 declined")[0] + "3 declined, 0 open")


# Players who don't read


@scene
def lines_that_arrive_together_are_played_though_their_sender_hangs_up(data):
    with game(data):
        ann, hasty = Player("ann"), Player("hasty")
        hasty.send("set b\nset c\nset a\nset b\nset shed")
        hasty.lines.close()
        hasty.socket.close()
        heard = [ann.lines.readline() for _ in range(5)]
        assert heard[-1] == "* hasty: Set the yard switch to the shed.\n"


@scene
def hundreds_of_hours_pass_beside_a_player_who_never_reads_and_the_server_stops_cleanly(data):
    with game(data, hour="1ms") as process:
        _deaf, ann = Player("deaf"), Player("ann")
        ask_until(ann, "look", lambda reply: int(re.match(r"Hour (\d+)", reply)[1]) >= 300)
        picked, hanging, packed, spoiled = map(int, re.findall(r"\d+", ann.ask("tally"))[-4:])
        assert picked == hanging + packed + spoiled and spoiled > 50

        process.terminate()
        assert process.wait(10) == 0


for run in SCENES:
    print(run.__name__, flush=True)
    run(tempfile.mkdtemp(dir="."))
