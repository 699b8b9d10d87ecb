#!/usr/bin/env python3
"""Runs the built program, $PROGRAM, at a large ship's size, and compares it with a plain model.

2,000 crew get a million notices over 50 ports, and at each port some of them are replaced. The
groups range from four people to everyone, and some keep crossing the threshold.
"""
import os
import random
import shutil
import time
from concurrent.futures import ThreadPoolExecutor

from program import crew

CREW, PORTS, NOTICES_PER_LEG, REPLACED_PER_PORT = 2000, 50, 20_000, 80
GROUP_SIZES = [4] * 200 + [12] * 60 + [32, 33] * 10 + [150] * 12 + [600] * 3

rng = random.Random(1)
members = {}
texts = []
# The people whose inboxes the model keeps. They're never replaced, but they do change groups.
inboxes = {f"p{number}": [] for number in range(6)}


def timed(label, work):
    start = time.monotonic()
    result = work()
    print(f"{label}: {(time.monotonic() - start) * 1000:.0f} ms")
    return result


def join(group, person):
    members.setdefault(group, set()).add(person)
    return f"join {group} {person}"


def leave(group, person):
    members[group].discard(person)
    return f"leave {group} {person}"


def send(groups):
    texts.append(f"{','.join(groups)} Notice {len(texts) + 1}: report to your station at ten")
    for person, inbox in inboxes.items():
        if any(person in members[group] for group in groups):
            inbox.append(len(texts))
    return f"send {texts[-1]}"


def embark():
    people = [f"p{number}" for number in range(CREW)]
    lines = [join("all", person) for person in people]
    for index, size in enumerate(GROUP_SIZES):
        lines += [join(f"g{index}", person) for person in rng.sample(people, size)]
    return lines


def call_at(port):
    lines = []
    for index, leaver in enumerate(rng.sample(sorted(members["all"] - set(inboxes)), REPLACED_PER_PORT)):
        for group in [group for group in members if leaver in members[group]]:
            lines += [leave(group, leaver), join(group, f"p{port}-{index}")]
    for person in inboxes:
        for group in ["all", *rng.sample([f"g{index}" for index in range(250, 295)], 10)]:
            lines.append((leave if rng.random() < 0.4 else join)(group, person))
    return lines


def sail():
    groups = list(members) + ["all"] * 60
    picks = (rng.sample(groups, rng.choice([1, 1, 2, 3])) for _ in range(NOTICES_PER_LEG))
    return [send(list(dict.fromkeys(picked))) for picked in picks]


def check_inbox(person):
    inbox, seen, position, ending = inboxes[person], [], 0, "more"
    while ending == "more":
        *page, footer = crew("inbox", person, "--after", position, "--limit", 50_000)
        _, position, unread, _, ending = footer.replace(",", "").split()
        assert int(unread) == len(inbox), footer
        seen += page
    assert seen == [f"{number} {texts[number - 1]}" for number in inbox], person


def check_unread():
    for person, inbox in inboxes.items():
        assert crew("unread", person) == [str(len(inbox))], person


crew("init")
lines = embark()
for port in range(PORTS):
    lines += call_at(port) + sail()
half = len(lines) // 2
timed(f"a batch of {half} changes", lambda: crew("batch", lines=lines[:half]))
os.mkdir("backup")
for name in ["head", "journal"]:
    shutil.copy(f"ship/{name}", "backup")
for start in range(half, len(lines), 50_000):
    crew("batch", lines=lines[start : start + 50_000])

assert sum(name.startswith("run-") for name in os.listdir("ship")) == len(texts) // 8192
for person in inboxes:
    check_inbox(person)
for threshold in [0, CREW, 32]:
    crew("threshold", threshold)
    crew("batch", lines=[send(["all", "g0"])])
    check_unread()
timed("rebuild", lambda: crew("rebuild"))
check_inbox("p0")

with open("ship/journal", "r+b") as journal:
    journal.write(bytes(os.path.getsize("backup/journal")))
os.remove("ship/head")
mended = timed("rebuild --from", lambda: crew("rebuild", "--from", "backup"))
assert mended == [f"indexed {len(texts)} messages"], mended
check_inbox("p1")

timed(f"a page, with {len(inboxes['p0'])} unread", lambda: crew("inbox", "p0"))
crew("mark", "p0", inboxes["p0"][-31])
assert timed("a page, with 30 unread", lambda: crew("inbox", "p0"))[-1].endswith("30 unread, more")
timed("one send", lambda: crew("send", "all", "Welcome aboard"))

# Senders in separate processes each get a number of their own, even as the journal is replaced.
with ThreadPoolExecutor(8) as pool:
    mending = pool.submit(crew, "rebuild", "--from", "backup")
    receipts = list(pool.map(lambda index: crew("send", "all", f"Hello {index}")[0], range(64)))
assert sorted(int(receipt.split()[1]) - len(texts) for receipt in receipts) == list(range(2, 66))
mending.result()
assert crew("rebuild") == [f"indexed {len(texts) + 65} messages"]
