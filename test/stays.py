#!/usr/bin/env python3
"""Checks that the built program, $PROGRAM, reads an inbox quickly however many stays it's made of.

Reading is compared with the processor time that it took to write the same history, so that the
limit suits any machine.
"""
import os
import resource
import subprocess

MESSAGES = 100_000


def crew(*arguments, lines=()):
    """Returns the last line that it printed, and the processor time that it took."""
    command = [os.environ["PROGRAM"], *map(str, arguments)]
    before = resource.getrusage(resource.RUSAGE_CHILDREN)
    done = subprocess.run(command, input="\n".join(lines), stdout=subprocess.PIPE, text=True, check=True)
    after = resource.getrusage(resource.RUSAGE_CHILDREN)
    seconds = after.ru_utime + after.ru_stime - before.ru_utime - before.ru_stime
    return done.stdout.rstrip().rpartition("\n")[2], seconds


def check(store, run_size, lines):
    """Every message in `lines` has to reach ann, by a log."""
    crew(store, "init", "--threshold", 0, "--run-size", run_size)
    _, writing = crew(store, "batch", lines=lines)
    footer, reading = crew(store, "inbox", "ann")
    print(f"{store}: written in {writing:.2f} s, and read in {reading:.2f} s")
    assert footer == f"position 20, {MESSAGES} unread, more", footer
    assert reading < 5 * writing, f"{store} is slow to read"


check("shifts", MESSAGES, ["join duty ann", "send duty Report", "leave duty ann"] * MESSAGES)
