"""A mailing to many countries, whose batches wait for catalogs that the app sends when asked."""
import itertools
import json
import string
import time

from harness import BusyClient, line_of

# They add 510 KB to a catalog.
OTHER_MESSAGES = {f"m{n}": f"This is the plain message number {n}." for n in range(10_000)}


def languages(count):
    tags = map("".join, itertools.product(string.ascii_lowercase, repeat=2))
    return [tag for tag in tags if tag != "en"][:count]


def mail(batches, size, locales, catalog, is_sent_first=False, **options):
    """Answers each callback at once, behind the batches. Returns the seconds that it all took."""
    client = BusyClient()
    client.load("en", messages={"hi": "Hello"})
    catalogs = {tag: line_of("catalog", locale=tag, **catalog) for tag in locales}
    turns = itertools.cycle(locales)
    wanted = [list(itertools.islice(turns, size)) for _ in range(batches)]
    lines = list(catalogs.values()) if is_sent_first else []
    for id, tags in enumerate(wanted):
        messages = [{"name": "hi", "locale": tag} for tag in tags]
        order = {"id": str(id), "locale": "en", "fallback": ["en"], "messages": messages}
        lines.append(line_of("render", **order, **options))

    start = time.monotonic()
    client.post(b"".join(lines))
    answers, done = [], 0
    while done < batches:
        line = client.lines.readline()
        if line.startswith(b'{"type":"message"'):
            answers.append(line)
        elif (reply := json.loads(line))["type"] == "need_catalog":
            if reply["locale"] in catalogs:
                client.post(catalogs.pop(reply["locale"]))
        elif reply["type"] != "loaded":
            assert reply["type"] == "done", reply
            done += 1
    seconds = time.monotonic() - start
    client.close()

    right = sum(
        reply["locale"] == wanted[int(reply["id"])][reply["index"]] and not reply["skipped"]
        for reply in map(json.loads, answers)
    )
    assert right == len(answers) == batches * size, f"{right} of {batches * size} were right"
    return seconds
