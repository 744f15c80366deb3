#!/usr/bin/env python3
"""Checks the built server, for what a simulation can't show: real sockets, sizes and speed."""
import datetime
import json
import socket
import time

from harness import PADDING, SLOW_TERMS, BusyClient, Client, line_of, run
from mailing import OTHER_MESSAGES, languages, mail


def check_many_clients_keep_their_own_catalogs():
    clients = [Client() for _ in range(100)]
    for number, client in enumerate(clients):
        client.load("en", messages={"hi": f"Hello {number}"})
    for client in clients:
        client.send("render", id="b", locale="en", messages=[{"name": "hi"}])
    for number, client in enumerate(clients):
        assert [reply["text"] for reply in client.until_done()] == [f"Hello {number}"]


RUSSIAN = {
    "one": "v = 0 and i % 10 = 1 and i % 100 != 11",
    "few": "v = 0 and i % 10 = 2..4 and i % 100 != 12..14",
    "many": "v = 0 and i % 10 = 0 or v = 0 and i % 10 = 5..9 or v = 0 and i % 100 = 11..14",
}
FILES = (
    "{who} {g, select, female {sent} other {sent}} "
    "{n, plural, one {# one} few {# few} many {# many} other {# other}} to {-brand}"
)


def full_batch():
    values = ({"who": "Ann", "g": "female", "n": n} for n in range(10_000))
    return [{"name": f"m{n}", "values": each} for n, each in enumerate(values)]


def large_catalog(term="brand"):
    messages = {f"m{n}": FILES for n in range(28_000)}  # nearly 4 MiB
    return {"plurals": RUSSIAN, "terms": {term: "Fox"}, "messages": messages}


def check_the_largest_batches_wait_for_the_largest_catalog():
    """Nothing is read until all has been sent, so the server has to read while it writes."""
    client = Client()
    for id in range(8):
        client.send("render", id=str(id), locale="ru", deadline_ms=60_000, messages=full_batch())
    client.send("catalog", locale="ru", **large_catalog())
    client.send("catalog", locale="uk", **large_catalog())
    answers = [client.until_done() for _ in range(8)]
    for replies in answers:
        texts = [reply["text"] for reply in replies if reply["type"] == "message"]
        assert len(texts) == 10_000 and texts[9_992] == "Ann sent 9992 few to Fox"


def check_callbacks_can_be_answered_one_by_one():
    """As in README.md, the caller stops reading while it sends each catalog."""
    client = Client()
    client.load("en", messages={"page": "x" * 3000})
    foreign = [{"name": "page", "locale": f"x{letter}"} for letter in "abcdefg"]
    messages = foreign + [{"name": "page"}] * 9_000
    client.send("render", id="b", locale="en", deadline_ms=60_000, messages=messages)
    locales = []
    while (reply := client.receive())["type"] != "done":
        if reply["type"] == "need_catalog":
            client.send("catalog", locale=reply["locale"], messages={"page": "x", "pad": PADDING})
        elif reply["type"] != "loaded":
            locales.append(reply["locale"])
    assert sorted(locales) == ["en"] * 9_000 + [each["locale"] for each in foreign]


def check_waiting_costs_little_more_than_sending_catalogs_first():
    only_hi = {"messages": {"hi": "Hi"}}
    regions = [f"fr-{number:04}" for number in range(2000)]
    for split in [
        (1000, 500, languages(100)),
        (1000, 100, languages(600)),
        (100, 1000, regions),
        (10, 10_000, regions),
    ]:
        first = mail(*split, only_hi, is_sent_first=True, deadline_ms=60_000)
        waiting = mail(*split, only_hi, deadline_ms=60_000)
        assert waiting < 5 * first + 1, f"{split[:2]} took {waiting:.1f} s, against {first:.1f} s"


def check_all_that_may_be_kept_can_be_sent_without_reading():
    """That's 32 MiB of catalogs and 16 MiB of waiting batches, behind replies that don't fit."""
    client = Client()
    client.load("en", messages={"page": "x" * 500})
    client.send("render", id="first", locale="en", messages=[{"name": "page"}] * 10_000)
    client.send("render", id="second", locale="en", messages=[{"name": "page"}] * 10_000)
    for id in "abcd":
        messages = [{"name": "page", "values": {"pad": PADDING}}]
        client.send("render", id=id, locale="xh", deadline_ms=60_000, messages=messages)
    for letter in "abcdefgh":
        client.send("catalog", locale=f"x{letter}", messages={"page": letter, "pad": PADDING})
    assert [len(client.until_done()) for _ in range(2)] == [10_000, 10_000]
    assert [client.until_done()[-1]["text"] for _ in range(4)] == ["h"] * 4


def check_the_largest_lines_of_broken_characters_are_answered():
    """Each byte becomes three, so the line that's read is far over the limit on one that's sent."""
    client = Client()
    client.load("en", messages={"hi": "Hi {who}"})
    junk = b"\xff" * len(PADDING)
    client.socket.sendall(b'{"type":"catalog","locale":"en","messages":{"hi":"%s"}}\n' % junk)
    assert "UTF-8" in client.receive()["reason"]

    batch = b'{"type":"render","id":"b","locale":"en","messages":[%s]}\n'
    hi = b'{"name":"hi","values":{"who":"%s"}}'
    client.socket.sendall(batch % b",".join([hi % junk[:380]] * 10_000))
    assert [reply["text"] for reply in client.until_done()] == ["Hi " + "\ufffd" * 380] * 10_000
    client.socket.sendall(batch % b",".join([hi % junk, hi % b"Ann"]))
    long, short = sorted(client.until_done(), key=lambda reply: reply["index"])
    assert long["skipped"][0]["code"] == "too_large" and short["text"] == "Hi Ann"


def styled(text):
    return {"text": text, "styles": {"x": "s"}}


def render_each(client, values):
    """Returns what message m says for each value of x, or else the code of its fault."""
    messages = [{"name": "m", "values": {"x": value}} for value in values]
    client.send("render", id="b", locale="en", messages=messages)
    replies = sorted(client.until_done(), key=lambda reply: reply["index"])
    return [reply["text"] if "text" in reply else reply["skipped"][0]["code"] for reply in replies]


def check_a_full_batch_of_the_longest_numbers_is_capped():
    client = Client()
    cap, mark = 999_999_999, "!" * 64
    style = {"cap": cap, "cap_mark": mark, "min_decimals": 100}
    client.load("en", numbers={"group": ","}, styles={"s": style}, messages={"m": styled("{x}")})
    zeros, nines = "0" * 100, "9" * 100
    texts = {
        f"{cap}.{zeros}": f"{cap:,}.{zeros}",
        f"{cap}.{zeros[1:]}1": f"{cap:,}.{zeros}{mark}",
        f"{nines}.{nines}": f"{cap:,}.{zeros}{mark}",
        f"-{nines}.{nines}": f"-{int(nines):,}.{nines}",
    }
    values = [{"number": sent} for sent in texts]
    assert render_each(client, values * 2_500) == list(texts.values()) * 2_500


def check_a_full_batch_of_dates_agrees_with_python():
    client = Client()
    start = datetime.datetime.min
    names = {
        "MMMM": [f"{start.replace(month=n + 1):%B}" for n in range(12)],
        "EEE": [f"{start.replace(day=n + 1):%a}" for n in range(7)],
        "a": ["AM", "PM"],
    }
    style = {"date": "E MMMM y yy-MM-dd HH hh:mm:ss a"}
    client.load("en", date_names=names, styles={"s": style}, messages={"m": styled("{x}")})
    dates = [start + (datetime.datetime.max - start) // 9_999 * n for n in range(10_000)]
    texts = render_each(client, [{"date": date.isoformat(timespec="seconds")} for date in dates])
    assert texts == [f"{date:%a %B} {date.year} {date:%y-%m-%d %H %I:%M:%S %p}" for date in dates]


def check_the_longest_names_are_not_multiplied():
    """A copy of the names for each style, or for each field, would be far over 1 GiB."""
    client = Client()
    styles = {name: {"date": "a " * 100} for name in ["s", *range(9_000)]}
    names = {"a": ["x" * (1 << 20)] * 2}
    client.load("en", date_names=names, styles=styles, messages={"m": styled("{x}")})
    assert render_each(client, [{"date": "2027-01-08T14:05"}] * 100) == ["too_large"] * 100


def check_the_longest_lists_fill_a_line():
    client = Client()
    message = styled("{x, plural, many {#: {x}}}")
    styles = {"s": {"list": {"between": "," * 64}}}
    client.load("en", plurals=RUSSIAN, styles=styles, messages={"m": message})
    items = [str(n) for n in range(1000)]
    assert render_each(client, [items] * 700) == ["1000: " + ("," * 64).join(items)] * 700


def check_a_list_is_audited_at_every_length():
    client = Client()
    branches = " ".join(f"={n} {{{{x}} {{-lost{n}}}}}" for n in range(1002))
    message = styled(f"{{x, plural, {branches}}}")
    client.load("en", plurals={}, styles={"s": {"list": {"between": ","}}}, messages={"m": message})
    client.send("audit", id="a", locale="en", source="en")
    lists = []
    while (reply := client.receive())["type"] != "audited":
        lists.append(reply["values"]["x"])
    assert [len(items) for items in lists] == list(range(1001))
    assert render_each(client, lists[-1:]) == ["missing_term"]


def check_a_translation_may_lose_thousands_of_values():
    """Each finding has all of the values, so they'd be over 1 GiB if they were made at once."""
    client = Client()
    client.load("en", messages={"m": "".join(f"{{v{n}}}" for n in range(4000))})
    client.load("de", messages={"m": "Nichts"})
    client.send("audit", id="a", locale="de", source="en")
    assert all(b'"drops_value"' in client.lines.readline() for _ in range(4000))
    assert client.receive()["findings"] == 4000


def check_a_full_shelf_refuses_more():
    client = Client()
    catalog = large_catalog()
    for region in range(8):
        client.load(f"ru-{region:03}", **catalog)
    client.send("catalog", locale="ru", **catalog)
    assert client.receive()["type"] == "refused"


def check_a_batch_overtakes_the_largest_audit():
    client = Client()
    client.load("en", **large_catalog())
    client.load("ru", **large_catalog(term="misspelled"))
    client.send("audit", id="a", locale="ru", source="en")
    assert client.receive()["code"] == "missing_term"
    client.send("render", id="b", locale="en", messages=full_batch()[:1])
    assert all(reply["type"] != "audited" for reply in client.until_done())
    while (reply := client.receive())["type"] != "audited":
        assert reply["code"] == "missing_term"
    assert reply["messages"] == reply["findings"] == 28_000


MAIL = "Hello {name}, you have {n, plural, one {# new message} other {# new messages}}"
MAIL_CATALOG = {
    "plurals": {"one": "i = 1 and v = 0"},
    "messages": {f"m{n}": MAIL for n in range(2000)},
}


def start_a_small_audit():
    client = BusyClient()
    client.load("en", **MAIL_CATALOG)
    client.load("de", **MAIL_CATALOG)
    client.post(line_of("audit", id="a", locale="de", source="en"))
    return client


def audit_beside(in_flight, request, last_reply, answers):
    """Sends the request again at each of its last replies, until the audit has ended."""
    client = start_a_small_audit()
    limit = time.monotonic() + 10
    client.post(request * in_flight)
    sent, finished, answered, audited = in_flight, 0, 0, None
    while finished < sent or not audited:
        reply = client.receive()
        if reply["type"] == "message":
            answered += 1
        elif reply["type"] == "audited":
            audited = reply
        else:
            assert reply["type"] == last_reply, reply
            finished += 1
            if not audited:
                assert time.monotonic() < limit, f"the audit stalled beside {in_flight} requests"
                client.post(request)
                sent += 1
    client.close()
    assert (audited["messages"], audited["findings"], answered) == (2000, 0, answers * sent)


def audit_beside_batches(in_flight, size):
    messages = [{"name": "m1", "values": {"name": "Ann", "n": n}} for n in range(size)]
    audit_beside(in_flight, line_of("render", id="b", locale="de", messages=messages), "done", size)


def check_an_audit_ends_while_batches_are_kept_in_flight():
    audit_beside_batches(4, 10_000)


def check_an_audit_ends_whatever_keeps_its_connection_busy():
    audit_beside_batches(64, 1000)
    audit_beside_batches(1000, 100)
    audit_beside(32, line_of("catalog", locale="fr", messages=OTHER_MESSAGES), "loaded", 0)


def check_a_short_audit_overtakes_one_long_batch():
    client = start_a_small_audit()
    catalog = line_of("catalog", locale="fr", terms=SLOW_TERMS, messages={"m": "{-slow}" * 9})
    client.post(catalog + line_of("render", id="b", locale="fr", messages=[{"name": "m"}] * 10_000))
    assert "audited" in (reply["type"] for reply in client.until_done())
    client.close()


def check_a_full_batch_overtakes_an_audit_whose_steps_are_slow():
    client = Client()
    message = styled("{x, plural, other {#}}")
    messages = {f"m{n}": message for n in range(20_000)}
    styles = {"s": {"list": {"between": ","}}}
    client.load("ru", plurals=RUSSIAN, styles=styles, messages={**messages, "hi": "Hi"})
    client.send("audit", id="a", locale="ru", source="ru")
    client.send("render", id="b", locale="ru", messages=[{"name": "hi"}] * 10_000)
    client.until_done()
    client.send("cancel", id="a")
    while (reply := client.receive())["type"] != "audited":
        pass
    assert reply["canceled"], reply


def check_a_full_batch_overtakes_an_audit_whose_findings_are_read_slowly():
    client = Client()
    client.load("en", messages={f"m{n}": "{code}" for n in range(28_000)})
    client.load("de", terms={"t": "x" * 20_000}, messages={f"m{n}": "{-t}" for n in range(28_000)})
    client.send("audit", id="a", locale="de", source="en")
    client.send("render", id="b", locale="en", messages=[{"name": "m0"}] * 10_000)
    assert all(reply["type"] != "audited" for reply in client.until_done())
    client.socket.shutdown(socket.SHUT_RDWR)


def check_runaway_terms_are_stopped():
    terms = {f"t{n}": f"{{-t{n + 1}}}" * 10 for n in range(15)} | {"t15": ""}
    heavy = [Client() for _ in range(8)]
    for client in heavy:
        client.load("en", terms=terms, messages={"m": "{-t0}"})
        client.send("render", id="b", locale="en", messages=[{"name": "m"}] * 300)
    for client in heavy:
        assert {reply["skipped"][0]["code"] for reply in client.until_done()} == {"too_large"}


def check_an_endless_line_is_cut_off():
    for waiting in (0, 1):
        client = Client()
        for _ in range(waiting):
            client.send("render", id="b", locale="en", deadline_ms=60_000, messages=[{"name": "m"}])
        client.socket.sendall(b" " * (5 << 20))
        replies = [json.loads(line) for line in client.lines]
        assert len(replies) == 1 + 3 * waiting and "was over" in replies[-1]["reason"], replies


def check_a_long_line_that_was_read_ahead_is_cut_off():
    client = Client()
    client.load("en", terms=SLOW_TERMS, messages={"m": "{-slow}"})
    messages = [{"name": "m", "locale": "de"}] + [{"name": "m"}] * 9_999
    client.send("render", id="b", locale="en", deadline_ms=60_000, messages=messages)
    client.socket.sendall(b" " * (5 << 20) + b"\n")
    start = time.monotonic()
    assert "was over" in json.loads(list(client.lines)[-1])["reason"]
    assert time.monotonic() - start < 30


run(globals())
