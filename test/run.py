#!/usr/bin/env python3
"""Checks the built server, for what a simulation can't show: real sockets, sizes and speed.

PROGRAM is the server's path, and PORT is a free port.
"""
import json
import os
import socket
import subprocess
import time

PORT = int(os.environ["PORT"])


class Client:
    def __init__(self):
        self.socket = socket.create_connection(("127.0.0.1", PORT), timeout=60)
        self.lines = self.socket.makefile("rb")

    def send(self, type, **members):
        line = json.dumps({"type": type, **members}, separators=(",", ":"))
        self.socket.sendall(line.encode() + b"\n")

    def receive(self):
        return json.loads(self.lines.readline())

    def load(self, locale, **members):
        self.send("catalog", locale=locale, **members)
        reply = self.receive()
        assert reply["type"] == "loaded", reply

    def until_done(self):
        replies = []
        while (reply := self.receive())["type"] != "done":
            assert reply["type"] not in ("refused", "goodbye"), reply
            replies.append(reply)
        return replies


def many_clients_keep_their_own_catalogs():
    clients = [Client() for _ in range(100)]
    for number, client in enumerate(clients):
        client.load("en", messages={"hi": f"Hello {number}"})
    for client in clients:
        client.send("render", id="b", locale="en", messages=[{"name": "hi"}])
    for number, client in enumerate(clients):
        assert [reply["text"] for reply in client.until_done()] == [f"Hello {number}"]


RUSSIAN = {
    "one": "v = 0 and i % 10 = 1 and i % 100 != 11",
    "few": "v = 0 and i % 10 = 2..4 and i % 100 != 12..14",
    "many": "v = 0 and i % 10 = 0 or v = 0 and i % 10 = 5..9 or v = 0 and i % 100 = 11..14",
}
FILES = (
    "{who} {g, select, female {sent} other {sent}} "
    "{n, plural, one {# one} few {# few} many {# many} other {# other}} to {-brand}"
)

PADDING = "x" * ((4 << 20) - 200)  # It leaves a line just under the limit.


def full_batch():
    values = ({"who": "Ann", "g": "female", "n": n} for n in range(10_000))
    return [{"name": f"m{n}", "values": each} for n, each in enumerate(values)]


def large_catalog(term="brand"):
    messages = {f"m{n}": FILES for n in range(28_000)}  # nearly 4 MiB
    return {"plurals": RUSSIAN, "terms": {term: "Fox"}, "messages": messages}


def the_largest_batches_wait_for_the_largest_catalog():
    """Nothing is read until all has been sent, so the server has to read while it writes."""
    client = Client()
    for id in range(8):
        client.send("render", id=str(id), locale="ru", deadline_ms=60_000, messages=full_batch())
    client.send("catalog", locale="ru", **large_catalog())
    client.send("catalog", locale="uk", **large_catalog())
    answers = [client.until_done() for _ in range(8)]
    for replies in answers:
        texts = [reply["text"] for reply in replies if reply["type"] == "message"]
        assert len(texts) == 10_000 and texts[9_992] == "Ann sent 9992 few to Fox"


def callbacks_can_be_answered_one_by_one():
    """As in README.md, the caller stops reading while it sends each catalog."""
    client = Client()
    client.load("en", messages={"page": "x" * 3000})
    foreign = [{"name": "page", "locale": f"x{letter}"} for letter in "abcdefg"]
    messages = foreign + [{"name": "page"}] * 9_000
    client.send("render", id="b", locale="en", deadline_ms=60_000, messages=messages)
    locales = []
    while (reply := client.receive())["type"] != "done":
        if reply["type"] == "need_catalog":
            client.send("catalog", locale=reply["locale"], messages={"page": "x", "pad": PADDING})
        elif reply["type"] != "loaded":
            locales.append(reply["locale"])
    assert sorted(locales) == ["en"] * 9_000 + [each["locale"] for each in foreign]


def all_that_may_be_kept_can_be_sent_without_reading():
    """That's 32 MiB of catalogs and 16 MiB of waiting batches, behind replies that don't fit."""
    client = Client()
    client.load("en", messages={"page": "x" * 500})
    client.send("render", id="first", locale="en", messages=[{"name": "page"}] * 10_000)
    client.send("render", id="second", locale="en", messages=[{"name": "page"}] * 10_000)
    for id in "abcd":
        messages = [{"name": "page", "values": {"pad": PADDING}}]
        client.send("render", id=id, locale="xh", deadline_ms=60_000, messages=messages)
    for letter in "abcdefgh":
        client.send("catalog", locale=f"x{letter}", messages={"page": letter, "pad": PADDING})
    assert [len(client.until_done()) for _ in range(2)] == [10_000, 10_000]
    assert [client.until_done()[-1]["text"] for _ in range(4)] == ["h"] * 4


def the_largest_lines_of_broken_characters_are_answered():
    """Each byte becomes three, so the line that's read is far over the limit on one that's sent."""
    client = Client()
    client.load("en", messages={"hi": "Hi {who}"})
    junk = b"\xff" * len(PADDING)
    client.socket.sendall(b'{"type":"catalog","locale":"en","messages":{"hi":"%s"}}\n' % junk)
    assert "UTF-8" in client.receive()["reason"]

    batch = b'{"type":"render","id":"b","locale":"en","messages":[%s]}\n'
    hi = b'{"name":"hi","values":{"who":"%s"}}'
    client.socket.sendall(batch % b",".join([hi % junk[:380]] * 10_000))
    assert [reply["text"] for reply in client.until_done()] == ["Hi " + "\ufffd" * 380] * 10_000
    client.socket.sendall(batch % b",".join([hi % junk, hi % b"Ann"]))
    long, short = sorted(client.until_done(), key=lambda reply: reply["index"])
    assert long["skipped"][0]["code"] == "too_large" and short["text"] == "Hi Ann"


def a_full_shelf_refuses_more():
    client = Client()
    catalog = large_catalog()
    for region in range(8):
        client.load(f"ru-{region:03}", **catalog)
    client.send("catalog", locale="ru", **catalog)
    assert client.receive()["type"] == "refused"


def a_batch_overtakes_the_largest_audit():
    client = Client()
    client.load("en", **large_catalog())
    client.load("ru", **large_catalog(term="misspelled"))
    client.send("audit", id="a", locale="ru", source="en")
    assert client.receive()["code"] == "missing_term"
    client.send("render", id="b", locale="en", messages=full_batch()[:1])
    assert all(reply["type"] != "audited" for reply in client.until_done())
    while (reply := client.receive())["type"] != "audited":
        assert reply["code"] == "missing_term"
    assert reply["messages"] == reply["findings"] == 28_000


def runaway_terms_are_stopped():
    terms = {f"t{n}": f"{{-t{n + 1}}}" * 10 for n in range(15)} | {"t15": ""}
    heavy = [Client() for _ in range(8)]
    for client in heavy:
        client.load("en", terms=terms, messages={"m": "{-t0}"})
        client.send("render", id="b", locale="en", messages=[{"name": "m"}] * 300)
    for client in heavy:
        assert {reply["skipped"][0]["code"] for reply in client.until_done()} == {"too_large"}


def a_caller_that_stops_sending_is_still_answered():
    client = Client()
    client.load("en", messages={"hi": "Hello", "odd": "{"})
    client.send("render", id="b", locale="en-GB", deadline_ms=60_000, messages=[{"name": "hi"}])
    client.send("audit", id="a", locale="en", source="en")
    client.socket.shutdown(socket.SHUT_WR)
    types = sorted(json.loads(line)["type"] for line in client.lines)
    assert types == ["audited", "done", "finding", "message", "need_catalog"], types


def an_endless_line_is_cut_off():
    for waiting in (0, 1):
        client = Client()
        for _ in range(waiting):
            client.send("render", id="b", locale="en", deadline_ms=60_000, messages=[{"name": "m"}])
        client.socket.sendall(b" " * (5 << 20))
        replies = [json.loads(line) for line in client.lines]
        assert len(replies) == 1 + 3 * waiting and "was over" in replies[-1]["reason"], replies


CHECKS = [
    many_clients_keep_their_own_catalogs,
    the_largest_batches_wait_for_the_largest_catalog,
    callbacks_can_be_answered_one_by_one,
    all_that_may_be_kept_can_be_sent_without_reading,
    the_largest_lines_of_broken_characters_are_answered,
    a_full_shelf_refuses_more,
    a_batch_overtakes_the_largest_audit,
    runaway_terms_are_stopped,
    a_caller_that_stops_sending_is_still_answered,
    an_endless_line_is_cut_off,
]

command = [os.environ["PROGRAM"], "--listen", f"127.0.0.1:{PORT}"]
server = subprocess.Popen(command, stdout=subprocess.PIPE)
try:
    assert server.stdout.readline().startswith(b"listening")
    for check in CHECKS:
        start = time.monotonic()
        check()
        print(f"{check.__name__}: {time.monotonic() - start:.2f} s")
    server.terminate()
    assert server.wait(10) == 0
finally:
    server.kill()
