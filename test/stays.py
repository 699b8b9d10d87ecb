#!/usr/bin/env python3
"""Checks that the built program, $PROGRAM, reads an inbox quickly however many stays it's made of.

Reading is compared with the processor time that it took to write the same history, so that the
limit suits any machine.
"""
import random

from program import crew, processor_time

MESSAGES = 100_000

slow = []


def timed(store, *arguments, lines=()):
    """Returns the last line that a command printed, and the processor time that it took."""
    before = processor_time()
    printed = crew(*arguments, store=store, lines=lines)
    return printed[-1], processor_time() - before


def check(store, run_size, lines):
    """Every message in `lines` has to reach ann, by a log."""
    crew("init", "--threshold", 0, "--run-size", run_size, store=store)
    _, writing = timed(store, "batch", lines=lines)
    reads = [timed(store, "inbox", "ann") for _ in range(3)]
    reading = min(seconds for _, seconds in reads)
    print(f"{store}: written in {writing:.2f} s, and read in {reading:.2f} s")
    assert all(footer == f"position 20, {MESSAGES} unread, more" for footer, _ in reads), reads
    if reading > 5 * writing:
        slow.append(store)


def history(rng, group_count, comings_and_goings):
    """Ann is in every group, but leaves and rejoins one before this share of the messages."""
    lines = [f"join g{group} ann" for group in range(group_count)]
    for _ in range(MESSAGES):
        groups = [f"g{rng.randrange(group_count)}" for _ in range(rng.choice([1, 1, 2]))]
        if rng.random() < comings_and_goings:
            lines += [f"leave {groups[0]} ann", f"join {groups[0]} ann"]
        lines.append(f"send {','.join(groups)} Report")
    return lines


check("shifts", MESSAGES, ["join duty ann", "send duty Report", "leave duty ann"] * MESSAGES)

rng = random.Random(1)
for run_size in [200, 8192, MESSAGES]:
    for group_count in [1, 300, 20_000]:
        for comings_and_goings in [0, 0.5]:
            store = f"runs-{run_size}-groups-{group_count}-rejoins-{comings_and_goings}"
            check(store, run_size, history(rng, group_count, comings_and_goings))

assert not slow, f"slow to read: {', '.join(slow)}"
