#!/usr/bin/env python3
"""Checks the built server on real sockets. The test runner sets PROGRAM and PORT."""
import os
import socket
import subprocess
from contextlib import contextmanager

PORT = int(os.environ["PORT"])


@contextmanager
def server(*flags):
    command = [os.environ["PROGRAM"], "--listen", f"127.0.0.1:{PORT}", *flags]
    process = subprocess.Popen(command, stdout=subprocess.PIPE)
    try:
        assert process.stdout.readline().startswith(b"listening on")
        yield process
    finally:
        process.kill()
        process.wait()


class Player:
    def __init__(self, name):
        self.socket = socket.create_connection(("127.0.0.1", PORT), timeout=30)
        self.lines = self.socket.makefile()
        self.reply()
        assert self.ask(name).startswith("Welcome")

    def send(self, line):
        self.socket.sendall(f"{line}\n".encode())

    def reply(self):
        text = ""
        while (line := self.lines.readline()) != "\n":
            assert line, "the server closed the connection"
            if not line.startswith("* "):
                text += line
        return text

    def ask(self, line):
        self.send(line)
        return self.reply()


with server("--hour", "1h") as process:
    crew = [Player(f"player{number}") for number in range(200)]
    assert len({player.ask("look") for player in crew}) == 1
    process.terminate()
    assert process.wait(10) == 0
