#!/usr/bin/env python3
"""Checks the built server, for what a simulation can't show: real sockets, sizes and speed.

PROGRAM is the server's path, and PORT is a free port.
"""
import json
import os
import socket
import subprocess
import time

PORT = int(os.environ["PORT"])


class Client:
    def __init__(self):
        self.socket = socket.create_connection(("127.0.0.1", PORT), timeout=60)
        self.lines = self.socket.makefile("rb")

    def send(self, type, **members):
        line = json.dumps({"type": type, **members}, separators=(",", ":"))
        self.socket.sendall(line.encode() + b"\n")

    def receive(self):
        return json.loads(self.lines.readline())

    def load(self, locale, **members):
        self.send("catalog", locale=locale, **members)
        reply = self.receive()
        assert reply["type"] == "loaded", reply

    def until_done(self):
        replies = []
        while (reply := self.receive())["type"] != "done":
            assert reply["type"] not in ("refused", "goodbye"), reply
            replies.append(reply)
        return replies


def many_clients_keep_their_own_catalogs():
    clients = [Client() for _ in range(100)]
    for number, client in enumerate(clients):
        client.load("en", messages={"hi": f"Hello {number}"})
    for client in clients:
        client.send("render", id="b", locale="en", messages=[{"name": "hi"}])
    for number, client in enumerate(clients):
        assert [reply["text"] for reply in client.until_done()] == [f"Hello {number}"]


CHECKS = [
    many_clients_keep_their_own_catalogs,
]

command = [os.environ["PROGRAM"], "--listen", f"127.0.0.1:{PORT}"]
server = subprocess.Popen(command, stdout=subprocess.PIPE)
try:
    assert server.stdout.readline().startswith(b"listening")
    for check in CHECKS:
        start = time.monotonic()
        check()
        print(f"{check.__name__}: {time.monotonic() - start:.2f} s")
    server.terminate()
    assert server.wait(10) == 0
finally:
    server.kill()
