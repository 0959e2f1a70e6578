#!/usr/bin/env python3
"""Follows the advice of `Unsure:` where truncations fail too, which a simulated disk can't do."""
import os
import shutil
import subprocess
import sys
import time
from contextlib import contextmanager

from harness import Player, server


def skip(reason):
    with open(os.environ["SKIP_FILE"], "w") as file:
        file.write(reason)
    sys.exit(0)


@contextmanager
def failing_disk(process):
    if not shutil.which("strace"):
        skip("it needs strace")
    faults = "inject=fsync,fdatasync,ftruncate:error=EIO"
    command = ["strace", "-f", "-o", os.devnull, "-e", faults, "-p", str(process.pid)]
    tracer = subprocess.Popen(command, stderr=subprocess.PIPE, text=True)
    try:
        if " attached" not in (said := tracer.stderr.readline()):
            skip(said)
        yield
    finally:
        tracer.terminate()
        tracer.wait()


def hour(player):
    return int(player.ask("look").split(".")[0].removeprefix("Hour "))


def is_played(player):
    return " + 1 packed + " in player.ask("tally")


def is_played_after(unsure_hour, player):
    deadline = time.monotonic() + 30
    while hour(player) <= unsure_hour:
        assert time.monotonic() < deadline, "the clock has stalled"
    return is_played(player)


for restarts_first in [False, True]:
    def game():
        return server("--hour", "3s", "--seed", "1", data=f"data-{restarts_first}")

    with game() as process:
        ann = Player("ann")
        with failing_disk(process):
            reply = ann.ask("fetch 2; push shed")
            assert reply.startswith("Unsure:") and "until another hour has passed" in reply, reply
            unsure_hour = hour(ann)
            time.sleep(3.5)
            assert hour(ann) == unsure_hour, "an hour passed on a failing disk"
            if restarts_first:
                process.kill()
                process.wait()  # strace hangs if it's stopped while the server is still dying.
        if not restarts_first:
            settled = is_played_after(unsure_hour, ann)

    if restarts_first:
        with game():
            settled = is_played_after(unsure_hour, Player("ann"))

    with game():
        assert is_played(Player("ann")) == settled
