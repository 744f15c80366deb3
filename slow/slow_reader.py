#!/usr/bin/env python3
"""Checks that take over a minute, so the gate leaves them out. Run them as README.md says."""
import pathlib
import sys
import time

sys.path.append(str(pathlib.Path(__file__).resolve().parent.parent / "test"))
from harness import Client, run


def check_a_caller_that_takes_over_a_minute_to_read_a_batch_keeps_its_connection():
    """A message is waiting, so the server reads ahead meanwhile, and mustn't take the line that it
    finds for an unfinished one. A scene can't read just part of a reply."""
    client = Client()
    client.load("en", messages={"page": "x" * 10_000})
    page = {"name": "page"}
    messages = [{**page, "locale": "de"}] + [page] * 9_999
    client.send("render", id="long", locale="en", deadline_ms=60_000, messages=messages)
    while (reply := client.receive()) != {"type": "done", "id": "long"}:
        if reply.get("index") == 100:
            client.send("render", id="next", locale="en", messages=[page])
        time.sleep(0.008)

    client.send("catalog", locale="de")
    assert client.receive() == {"type": "loaded", "locale": "de"}


run(globals())
