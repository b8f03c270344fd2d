#!/usr/bin/env python3
"""Runs the built program, $PROGRAM, on oversold hotels with repairs, where searching is hardest."""
import os
import random
import subprocess
from datetime import date, timedelta

OPENING = date(2027, 1, 4)
MAX_SECONDS = 25  # Each script takes under five, and this leaves room for a slow machine.


def day(number):
    return OPENING + timedelta(number)


def rooms(kind, first, count):
    return f"rooms {kind} " + " ".join(str(first + at) for at in range(count))


def two_kinds(seed, repairs=6):
    """24 rooms with upgrades, and stays of up to a fortnight."""
    rng = random.Random(seed)
    lines = [rooms("single", 101, 12), rooms("double", 113, 12), "upgrades single double"]
    for _ in range(repairs):
        lines.append(f"repair {101 + rng.randrange(24)} {day(rng.randrange(60))} {rng.randint(1, 2)}")
    for guest in range(1, 180):
        start, kind = day(rng.randrange(60)), rng.choice(["single", "double", "single"])
        lines.append(f"book g{guest} {kind} {start} {rng.randint(1, 14)}")
    return lines


def long_stays(seed, repairs=8):
    """30 rooms of one kind, and stays of up to a month."""
    rng = random.Random(seed)
    lines = [rooms("single", 101, 30)]
    for _ in range(repairs):
        lines.append(f"repair {101 + rng.randrange(30)} {day(rng.randrange(60))} {rng.randint(1, 2)}")
    for guest in range(135):
        # Seed 26 gives the script on which the search once refused g134. That was reported with a
        # spare draw for each guest, and without it every later date and length would differ.
        rng.random()
        lines.append(f"book g{guest} single {day(rng.randrange(60))} {rng.randint(1, 30)}")
    return lines


def rota(seed):
    """20 rooms with upgrades, each out of use one night a fortnight, and 90 days' bookings."""
    rng = random.Random(seed)
    lines = [rooms("single", 101, 10), rooms("double", 111, 10), "upgrades single double"]
    for room in range(20):
        lines += [f"repair {101 + room} {day(night)} 1" for night in range(room % 14, 90, 14)]
    for guest in range(360):
        start, kind = day(rng.randrange(90)), "single" if rng.random() < 0.63 else "double"
        lines.append(f"book g{guest} {kind} {start} {rng.randint(1, 10)}")
    return lines


def worked_rota(seed):
    """A rota of any size, ranking and period, that's booked ahead and then worked for a week."""
    rng = random.Random(seed)
    kinds, period = [f"k{rank}" for rank in range(rng.randint(2, 4))], rng.randint(10, 21)
    count = rng.randint(16, 28) // len(kinds) * len(kinds)
    lines = [f"rooms {kinds[room % len(kinds)]} {room}" for room in range(count)]
    lines.append(f"upgrades {' '.join(kinds)}")
    for room in range(count):
        lines += [f"repair {room} {day(night)} 1" for night in range(room % period, 45, period)]

    def kind():
        return min(rng.choices(kinds, k=2))

    starts = [rng.randrange(45) for _ in range(10 * count)]
    lines += [f"book g{at} {kind()} {day(start)} {rng.randint(1, 10)}" for at, start in enumerate(starts)]
    for today in range(7):
        lines += ["departures"] + [f"clean {room}" for room in rng.sample(range(count), count // 2)]
        for guest in (at for at, start in enumerate(starts) if start == today):
            lines += [f"checkin g{guest}", f"extend g{guest} 1"]
        lines += [f"walkin w{today} {kind()} {rng.randint(1, 5)}", "close"]
    return lines


def answers(lines):
    """Returns the new desk's answer to each line, and checks that it's quick and never gives up."""
    began = os.times().children_user
    script = "\n".join([f"open {OPENING}", *lines])
    command = [os.environ["PROGRAM"], "run", "-"]
    output = subprocess.run(command, input=script, stdout=subprocess.PIPE, text=True, check=True).stdout
    seconds, given_up = os.times().children_user - began, output.count("gave up")
    summary = f"{len(lines) + 1} lines took {seconds:.1f} s, and the search gave up on {given_up}"
    print(summary)
    assert seconds < MAX_SECONDS and given_up == 0, summary
    return dict(line.strip().split(": ", 1) for line in output.splitlines() if line.startswith("  "))


for lines, booking in [
    (two_kinds(146), "book g179 single 2027-01-05 12"),
    (long_stays(26), "book g134 single 2027-02-10 13"),
    (rota(3), "book g208 double 2027-02-12 9"),
]:
    answer = answers(lines)[booking]
    assert answer.startswith("room "), (booking, answer)

for seed in range(4):
    for lines in [worked_rota(seed), rota(10 + seed), two_kinds(seed, 24), long_stays(seed, 30)]:
        answers(lines)
