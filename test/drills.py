#!/usr/bin/env python3
"""Times the built program, $PROGRAM, with a large ship's alerts, and compares it with a plain model.

2,000 crew get 200,000 messages over 50 ports, and at each port some of them are replaced. 1,000 of
the messages are alerts to everyone. Each command is compared with the processor time that a rebuild
takes, so that the limit suits any machine.
"""
import os
import random
import statistics
import time

from program import crew, processor_time

CREW, PORTS, REPLACED_PER_PORT, ALERTS_PER_LEG, MESSAGES_PER_ALERT = 2000, 50, 80, 20, 200

rng = random.Random(1)
cabins = {f"p{number}": f"cabin{number // 4}" for number in range(CREW)}  # For those who are aboard.
standings = {}


def timed(*arguments, runs=5):
    """Prints how long a command takes, and returns its processor time."""
    elapsed, used = [], []
    for _ in range(runs):
        start, before = time.monotonic(), processor_time()
        crew(*arguments)
        elapsed.append(time.monotonic() - start)
        used.append(processor_time() - before)
    print(*arguments, f"took {statistics.median(elapsed) * 1000:.0f} ms")
    return min(used)


def alert(number):
    standings[number] = dict.fromkeys(cabins, "waiting")
    return f"alert all Drill {number}"


def confirm(person, number):
    standings[number][person] = "confirmed"
    return f"confirm {person} {number}"


def call_at(port):
    lines = []
    for index, leaver in enumerate(rng.sample(sorted(cabins.keys() - {"p0"}), REPLACED_PER_PORT)):
        joiner = f"p{port}-{index}"
        cabins[joiner] = cabins.pop(leaver)
        for group in ["all", cabins[joiner]]:
            lines += [f"leave {group} {leaver}", f"join {group} {joiner}"]
        for people in standings.values():
            if people.get(leaver) == "waiting":
                people[leaver] = "excused"
    return lines


def sail():
    lines, groups = [], list(cabins.values()) + ["all"] * 500
    for _ in range(ALERTS_PER_LEG):
        number = (len(standings) + 1) * MESSAGES_PER_ALERT
        lines += [f"send {rng.choice(groups)} Report to your station" for _ in range(MESSAGES_PER_ALERT - 2)]
        lines += ["send all A drill follows", alert(number)]
        lines += [confirm(person, number) for person in cabins if rng.random() < 0.99]
    return lines


def check(reader="p0"):
    for number in rng.sample(sorted(standings), 20):
        states = list(standings[number].values())
        tally = ", ".join(f"{states.count(state)} {state}" for state in ["confirmed", "waiting", "excused"])
        people = [f"{person} {state}" for person, state in sorted(standings[number].items())]
        assert crew("who", number) == people + [f"{number}: {tally}"], number
    assert crew("who", 199)[:-1] == [f"{person} unread" for person in sorted(standings[200])]

    counts = {number: list(people.values()).count("waiting") for number, people in standings.items()}
    listed = {number: f"{number} ({count} waiting) all Drill {number}" for number, count in counts.items() if count}
    assert crew("alerts") == list(listed.values())
    assert crew("alerts", reader) == [line for number, line in listed.items() if standings[number][reader] == "waiting"]


def check_speed(label, limit, reader="p0"):
    print(label)
    for command in ["send all Hello", f"inbox {reader}", f"confirm {reader} 200", "who 199", "who 200000", "alerts", f"alerts {reader}"]:
        assert timed(*command.split()) < limit, command
    confirm(reader, 200)


crew("init")
crew("batch", lines=[f"join {group} {person}" for person, cabin in cabins.items() for group in ["all", cabin]])
for port in range(PORTS):
    crew("batch", lines=call_at(port) + sail())
check()
limit = timed("rebuild", runs=1) / 7  # That's about 50 ms where README.md's times were taken.
check()
print(f"the checkpoint has {os.path.getsize('ship/checkpoint')} bytes")
check_speed("Just after a checkpoint:", limit)

crew("batch", lines=call_at(PORTS) + [confirm(person, number) for number in [400, 600] for person in standings[number]])
check_speed("With nearly as much to replay as there can be:", limit)

# These take little room in the journal, but each one has to visit the whole crew.
crew("rebuild")
latest = int(crew("send", "all", "Hello")[0].split()[1])
crew("batch", lines=[alert(latest + 1 + index) for index in range(1000)])
check()
check_speed("With 1,000 more alerts that nobody has confirmed:", limit)

# Everyone who has ever been aboard takes the next one's name, whether or not they've signed off.
groups, page = crew("groups"), crew("inbox", "p0")
names = sorted({person for people in standings.values() for person in people})
renamed = dict(zip(names, names[1:] + names[:1]))
moves = [(names[-1], "spare"), *reversed(list(zip(names, names[1:]))), ("spare", names[0])]
crew("batch", lines=[f"rename {old} {new}" for old, new in moves])
standings = {number: {renamed[person]: state for person, state in people.items()} for number, people in standings.items()}
check(renamed["p0"])
assert (crew("groups"), crew("inbox", renamed["p0"])) == (groups, page)
check_speed("With everyone renamed:", limit, renamed["p0"])
assert min(timed("rename", f"p{number}", f"P{number}", runs=1) for number in range(5)) < limit
timed("alert", "all", "Drill")
timed("close", 200_000)
