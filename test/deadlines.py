#!/usr/bin/env python3
"""Checks deadlines on the built server. A scene's work takes no time, and it can't half close."""
import json
import socket

from harness import PADDING, SLOW_TERMS, BusyClient, Client, line_of, run
from mailing import OTHER_MESSAGES, languages, mail


def page(deadline_ms):
    messages = [{"name": "hi"}]
    return line_of("render", id="page", locale="en-GB", deadline_ms=deadline_ms, messages=messages)


def batch_of(message, values, size=10_000):
    messages = [{"name": message, "values": values}] * size
    return line_of("render", id="b", locale="en", messages=messages)


def start_a_shop(*lines):
    client = BusyClient()
    news = "Hello {name}, see {link}"
    messages = {"hi": "Hi", "news": news, "nav.catalog": news, "slow": "{-slow}"}
    messages["slowest"] = "{-slow}" * 9
    client.load("en", terms=SLOW_TERMS, messages=messages)
    client.post(b"".join(lines))
    return client


def sentence_in(reply):
    skipped = [(each["locale"], each["code"]) for each in reply["skipped"]]
    return reply["text"], reply["locale"], skipped


def page_among(client, batches, size=10_000):
    """Returns what the page says, and how many of the batches were done before it."""
    said, answers, done = None, 0, 0
    while done < batches or not said:
        reply = client.receive()
        if reply.get("id") == "b":
            answers += reply["type"] == "message"
            done += reply["type"] == "done"
        elif reply.get("id") == "page" and reply["type"] == "message":
            said, done_before = sentence_in(reply), done
    client.close()
    assert answers == batches * size
    return said, done_before


FELL_BACK = ("Hi", "en", [("en-GB", "late_catalog")])
CAME_IN_TIME = ("Hiya", "en-GB", [])
HIYA = b'{ "locale" : "en-GB", "messages" : { "hi" : "Hiya" }, "type" : "catalog" }\n'
SLOW_BATCH = batch_of("slow", {"pad": "x" * 40})


def check_a_deadline_is_kept_whatever_words_a_mailing_holds():
    def done_before_page(message, **values):
        mailing = batch_of(message, {"name": "Ann", **values}) * 100
        said, done = page_among(start_a_shop(page(200), mailing), 100)
        assert said == FELL_BACK, said
        return done

    usual = done_before_page("news", link="/shop/home")
    others = [
        done_before_page("news", link="/shop/catalog"),
        done_before_page("nav.catalog", link="/shop/home"),
        done_before_page("news", link="/shop/home", type="catalog"),
    ]
    assert max(others) < min(50, usual + 25), (usual, others)


def check_a_deadline_is_kept_ahead_of_slow_batches():
    said, done = page_among(start_a_shop(page(50), batch_of("slow", {}) * 10), 10)
    assert said == FELL_BACK and done <= 3, (said, done)


def check_a_deadline_is_kept_however_the_work_behind_it_is_split():
    """The deadline comes about a thirtieth of the way through each queue."""
    for batches, size, pad in [(100_000, 1, 0), (2000, 50, 0), (100, 1000, 0), (100, 1000, 100)]:
        queue = batch_of("slow", {"pad": "x" * pad}, size) * batches
        said, done = page_among(start_a_shop(page(50), queue), batches, size)
        assert said == FELL_BACK and done < batches / 4, (batches, size, said, done)


def check_a_deadline_is_kept_behind_a_flood_of_ready_batches():
    """The sender is faster than the server, which mustn't wait to see all that it has to say."""
    client = BusyClient()
    client.load("en", terms=SLOW_TERMS, messages={"hi": "Hello", "slow": "{-slow}"})
    client.send("render", id="late", locale="en-GB", deadline_ms=50, messages=[{"name": "hi"}])
    messages = [{"name": "slow", "values": {"pad": "x" * 1000}}] * 1000
    client.post(line_of("render", id="b", locale="en", messages=messages) * 60)  # 1 MB each
    ids = [client.until_done()[-1]["id"] for _ in range(61)]
    client.close()
    assert ids.index("late") < 30, ids.index("late")


def check_a_catalog_that_comes_after_a_deadline_does_not_put_it_off():
    """The page's deadline comes while an earlier one is put off by the prompt `no_catalog`."""
    earlier = page(50).replace(b"page", b"earlier")
    prompt = line_of("no_catalog", locale="fr")
    client = start_a_shop(earlier, SLOW_BATCH * 6, page(50), SLOW_BATCH * 6, prompt)
    for _ in range(10):
        client.until_done()
    client.post(SLOW_BATCH * 6 + HIYA)
    said, done = page_among(client, 8)
    assert said == FELL_BACK and 10 + done <= 13, (said, 10 + done)


def check_a_catalog_counts_behind_batches_that_outlast_the_deadline():
    there_is_none = ("Hi", "en", [("en-GB", "no_catalog")])
    for line, expected in [
        (HIYA, CAME_IN_TIME),
        (b'{"locale": "en-GB", "type": "no_catalog"}\n', there_is_none),
        (HIYA.replace(b"catalog", rb"c\u0061talog"), CAME_IN_TIME),
    ]:
        said, _ = page_among(start_a_shop(page(500), SLOW_BATCH * 20, line), 20)
        assert said == expected, (line, said)


def check_a_mailing_in_many_batches_is_in_its_own_languages():
    mail(1000, 100, languages(40), {"messages": {"hi": "Hi", **OTHER_MESSAGES}})


def check_a_prompt_catalog_is_not_late_however_much_is_waiting():
    """The messages for the first catalogs take longer to render than the deadline allows."""
    catalog = {"terms": SLOW_TERMS, "messages": {"hi": "{-slow}", **OTHER_MESSAGES}}
    mail(1000, 100, languages(40), catalog)


def audit(deadline_ms):
    return line_of("audit", id="page", locale="en-GB", source="en", deadline_ms=deadline_ms)


def missing_catalogs(client):
    while (reply := client.receive())["type"] != "audited":
        pass
    return reply["missing_catalogs"]


def check_an_audit_gets_a_catalog_that_is_behind_slow_batches():
    client = start_a_shop(audit(500), SLOW_BATCH * 20, HIYA)
    assert missing_catalogs(client) == []
    client.close()


def check_the_largest_catalog_counts_behind_the_longest_queue_whatever_waits_for_it():
    """The first batch outlasts the deadline, so the server has to hold all the rest unread."""
    queue = batch_of("slowest", {})
    while room := (48 << 20) - len(queue):
        queue += batch_of("hi", {}, 1)[:-1].ljust(min(room, 4 << 20) - 1) + b"\n"
    catalog = line_of("catalog", locale="en-GB", messages={"hi": "Hiya", "pad": PADDING})

    client = start_a_shop(page(1000), queue, catalog)
    while (reply := client.receive()).get("id") != "page":
        pass
    client.close()
    assert reply["text"] == "Hiya", reply

    client = start_a_shop(audit(1000), queue, catalog)
    assert missing_catalogs(client) == []
    client.close()


def check_a_caller_that_stops_sending_is_still_answered():
    client = Client()
    client.load("en", messages={"hi": "Hello", "odd": "{"})
    client.send("render", id="b", locale="en-GB", deadline_ms=60_000, messages=[{"name": "hi"}])
    client.send("audit", id="a", locale="en", source="en")
    client.socket.shutdown(socket.SHUT_WR)
    types = sorted(json.loads(line)["type"] for line in client.lines)
    assert types == ["audited", "done", "finding", "message", "need_catalog"], types


def check_a_catalog_that_ends_the_input_without_its_newline_is_not_waited_for():
    client = Client()
    client.load("en", messages={"hi": "Hi"})
    client.socket.settimeout(20)  # That's well short of the deadline.
    client.socket.sendall(page(60_000) + HIYA.rstrip())
    client.socket.shutdown(socket.SHUT_WR)
    callback, message, done = map(json.loads, client.lines)
    assert callback == {"type": "need_catalog", "locale": "en-GB"}, callback
    assert sentence_in(message) == FELL_BACK, message
    assert done == {"type": "done", "id": "page"}, done


run(globals())
