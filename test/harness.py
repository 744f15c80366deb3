"""What the scripts share. PROGRAM is the server's path, and PORT is a free port."""
import json
import os
import queue
import socket
import subprocess
import threading
import time

PORT = int(os.environ["PORT"])

PADDING = "x" * ((4 << 20) - 200)  # It leaves a line just under the limit.
SLOW_TERMS = {"slow": "{-none}" * 1000, "none": ""}


def line_of(type, **members):
    return json.dumps({"type": type, **members}, separators=(",", ":")).encode() + b"\n"


class Client:
    def __init__(self):
        self.socket = socket.create_connection(("127.0.0.1", PORT), timeout=60)
        self.lines = self.socket.makefile("rb")

    def send(self, type, **members):
        self.socket.sendall(line_of(type, **members))

    def receive(self):
        return json.loads(self.lines.readline())

    def load(self, locale, **members):
        self.send("catalog", locale=locale, **members)
        reply = self.receive()
        assert reply["type"] == "loaded", reply

    def until_done(self):
        replies = []
        while (reply := self.receive())["type"] != "done":
            assert reply["type"] not in ("refused", "goodbye"), reply
            replies.append(reply)
        return replies


class BusyClient(Client):
    """It goes on reading while another thread sends the lines that it posts, in order."""

    def __init__(self):
        super().__init__()
        self.outbox = queue.SimpleQueue()
        self.post = self.outbox.put
        threading.Thread(target=self.send_posted, daemon=True).start()

    def send_posted(self):
        while lines := self.outbox.get():
            self.socket.sendall(lines)

    def close(self):
        self.post(None)


def run(script):
    """Starts a server, and calls each `check_` function among a script's globals, in order."""
    checks = [each for name, each in script.items() if name.startswith("check_")]
    assert checks, "the script has no checks"
    command = [os.environ["PROGRAM"], "--listen", f"127.0.0.1:{PORT}"]
    server = subprocess.Popen(command, stdout=subprocess.PIPE)
    try:
        assert server.stdout.readline().startswith(b"listening")
        for check in checks:
            start = time.monotonic()
            check()
            print(f"{check.__name__}: {time.monotonic() - start:.2f} s")
        server.terminate()
        assert server.wait(10) == 0
    finally:
        server.kill()
