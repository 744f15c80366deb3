#!/usr/bin/env python3
"""A caller that takes over a minute to read one batch, while a message waits, keeps its connection.

The server reads ahead meanwhile, and mustn't take the line that it finds for an unfinished one.
A scene can't read just part of a reply. PROGRAM is the server's path, and PORT is a free port.
"""
import json
import os
import socket
import subprocess
import time

PORT = int(os.environ["PORT"])
command = [os.environ["PROGRAM"], "--listen", f"127.0.0.1:{PORT}"]
server = subprocess.Popen(command, stdout=subprocess.PIPE)
try:
    assert server.stdout.readline().startswith(b"listening")
    caller = socket.create_connection(("127.0.0.1", PORT), timeout=60)
    replies = map(json.loads, caller.makefile("rb"))
    send = lambda **request: caller.sendall(json.dumps(request).encode() + b"\n")
    page = {"name": "page"}

    send(type="catalog", locale="en", messages={"page": "x" * 10_000})
    messages = [{**page, "locale": "de"}] + [page] * 9_999
    send(type="render", id="long", locale="en", deadline_ms=60_000, messages=messages)
    for reply in replies:
        if reply.get("index") == 100:
            send(type="render", id="next", locale="en", messages=[page])
        if reply == {"type": "done", "id": "long"}:
            break
        time.sleep(0.008)

    send(type="catalog", locale="de")
    assert next(replies) == {"type": "loaded", "locale": "de"}
finally:
    server.kill()
