"""Runs the built server, and plays on it. The test runner sets PROGRAM and PORT."""
import os
import socket
import subprocess
from contextlib import contextmanager

PORT = int(os.environ["PORT"])


@contextmanager
def server(*flags, data="data"):
    command = [os.environ["PROGRAM"], "--listen", f"127.0.0.1:{PORT}", *flags]
    process = subprocess.Popen(command, stdout=subprocess.PIPE, env={**os.environ, "DATA": data})
    try:
        assert process.stdout.readline().startswith(b"listening on")
        yield process
    finally:
        process.kill()
        process.wait()


class Player:
    def __init__(self, name):
        self.socket = socket.create_connection(("127.0.0.1", PORT), timeout=30)
        self.lines = self.socket.makefile()
        self.reply()
        assert self.ask(name).startswith("Welcome")

    def send(self, line):
        self.socket.sendall(f"{line}\n".encode())

    def reply(self):
        text = ""
        while (line := self.lines.readline()) != "\n":
            assert line, "the server closed the connection"
            if not line.startswith("* "):
                text += line
        return text

    def ask(self, line):
        self.send(line)
        return self.reply()
