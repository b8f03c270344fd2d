#!/usr/bin/env python3
"""Runs the built program, $PROGRAM, on a busy hotel: busy_hotel.py [ROOMS DAYS].

It then checks the rules against the transcript alone, with a ledger of its own.
"""
import os
import random
import re
import subprocess
import sys
import time
from datetime import date, timedelta

ROOMS, DAYS = map(int, sys.argv[1:]) if sys.argv[1:] else (60, 28)
OPENING = date(2027, 1, 4)
KINDS = ["single", "double", "suite"]


def make_script(early_arrivals=False, upgrades=False, walk_ins=False):
    """With early_arrivals, guests come before the last have left, and half the rooms are dirty."""
    rng = random.Random(1)
    lines = [f"open {OPENING}"] + [f"rooms {KINDS[room % 3]} {room}" for room in range(ROOMS)]
    if upgrades:
        lines.append(f"upgrades {' '.join(KINDS)}")
    arrivals = {}
    for day in range(DAYS):
        if early_arrivals:
            lines += [f"clean {room}" for room in rng.sample(range(ROOMS), ROOMS // 2)]
        else:
            lines += ["departures", "housekeeping"]
        for number in range(ROOMS // 2):
            guest, start = f"g{day}x{number}", day + rng.randrange(14)
            arrivals.setdefault(start, []).append(guest)
            nights = rng.randint(1, 5)
            lines.append(f"book {guest} {rng.choice(KINDS)} {OPENING + timedelta(start)} {nights}")
        for _ in range(ROOMS // 30 + 1):
            start = OPENING + timedelta(day + rng.randrange(10))
            lines.append(f"repair {rng.randrange(ROOMS)} {start} {rng.randint(1, 2)}")
        for guest in arrivals.get(day, []):
            lines.append(f"checkin {guest}")
            if rng.random() < 0.3:
                lines.append(f"extend {guest} {rng.randint(1, 2)}")
        for number in range(ROOMS // 6 if walk_ins else 0):
            lines.append(f"walkin w{day}x{number} {rng.choice(KINDS)} {rng.randint(1, 5)}")
        lines.append("close")
    return "\n".join(lines)


def rack(script, *arguments):
    began = time.monotonic()
    command = [os.environ["PROGRAM"], *arguments, "-"]
    output = subprocess.run(command, input=script, stdout=subprocess.PIPE, text=True, check=True).stdout
    print(f"{' '.join(arguments)}: {time.monotonic() - began:.1f} s")
    return output


def guests_listed(answer, label):
    return re.findall(r"\w+", answer.partition(f"{label}: ")[2].partition(";")[0])


def in_two_steps(transcript):
    """Rewrites each walk-in that was granted as a booking and a check-in, for the checks below."""
    lines = []
    for line in transcript.splitlines():
        if day := re.fullmatch(r"\w{3} (\d{4}-\d\d-\d\d)", line):
            today = day[1]
        if granted := re.fullmatch(r"  walkin (\w+) (\w+) (\d+): ((room [^;]+).*)", line):
            guest, kind, nights, answer, room = granted.groups()
            lines.append(f"  book {guest} {kind} {today} {nights}: {answer}")
            line = f"  checkin {guest}: {room}"
        lines.append(line)
    return "\n".join(lines)


def check_transcript(transcript, upgrades=False):
    stays, in_house = {}, set()  # A stay is [room, first night, morning of departure].
    for index, (operation, answer) in enumerate(re.findall(r"^  (.+?): (.*)$", transcript, re.M)):
        moves = re.findall(r"(\w+) from (\d+) to (\d+)", answer)
        if answer.startswith("refused"):
            assert not moves and "gave up" not in answer, (operation, answer)
            continue

        touched = [guest for guest, _, _ in moves]
        for guest, was, now in moves:
            assert guest not in in_house and stays[guest][0] == int(was), (operation, answer)
            assert upgrades or int(was) % 3 == int(now) % 3, (operation, answer)
            stays[guest][0] = int(now)

        room = re.match(r"room (\d+)", answer)
        match operation.split():
            case ["book", guest, _, start, nights]:
                first = date.fromisoformat(start).toordinal()
                stays[guest] = [int(room[1]), first, first + int(nights)]
                touched.append(guest)
            case ["repair", number, start, nights]:
                first = date.fromisoformat(start).toordinal()
                stays[index] = [int(number), first, first + int(nights)]
                touched.append(index)
            case ["extend", guest, nights]:
                stays[guest][2] += int(nights)
                touched.append(guest)
            case ["checkin", guest]:
                assert stays[guest][0] == int(room[1]), (operation, answer)
                in_house.add(guest)
            case ["close"]:
                for guest in guests_listed(answer, "no-shows"):
                    assert guest not in in_house, (operation, answer)
                    del stays[guest]

        for key in touched:
            number, start, end = stays[key]
            sharing = [s for s in stays.values() if s[0] == number and s[1] < end and start < s[2]]
            assert len(sharing) == 1, (operation, answer)


def check_readiness(transcript):
    """Checks that each guest got a ready room, in a script that leaves check-outs to the close."""
    occupants, dirty, repairs, today = {}, set(), [], OPENING
    for operation, answer in re.findall(r"^  (.+?): (?=room|done|\d)(.*)$", transcript, re.M):
        match operation.split():
            case ["checkin", guest]:
                room = re.match(r"room (\d+)", answer)[1]
                assert room not in dirty and room not in occupants.values(), (operation, answer)
                occupants[guest] = room
            case ["clean", room]:
                dirty.discard(room)
            case ["repair", room, start, nights]:
                first = date.fromisoformat(start)
                repairs.append((room, first, first + timedelta(int(nights))))
            case ["close"]:
                dirty.update(occupants.values())
                dirty.update(room for room, start, end in repairs if start <= today < end)
                for guest in guests_listed(answer, "checked out late"):
                    del occupants[guest]
                today += timedelta(1)


def check_kinds(transcript):
    """Checks that nobody gets less than they booked, and that just the better rooms say so."""
    booked = {}
    for operation, answer in re.findall(r"^  (.+?): (?=room|done|\d)(.*)$", transcript, re.M):
        words = operation.split()
        if words[0] == "book":
            booked[words[1]] = KINDS.index(words[2])
        given = re.findall(r"(?:^room|(\w+) from \d+ to) (\d+)( \(upgrade\))?", answer)
        for guest, room, note in given:
            above = int(room) % 3 - booked[guest or words[1]]
            assert above >= 0 and (above > 0) == bool(note), (operation, answer)


early = rack(make_script(early_arrivals=True), "run")
check_transcript(early)
check_readiness(early)
assert re.search(r"^  checkin .*; moved .*, ", early, re.M), "no check-in needed a reshuffle"

upgraded = rack(make_script(early_arrivals=True, upgrades=True), "run")
check_transcript(upgraded, upgrades=True)
check_readiness(upgraded)
check_kinds(upgraded)
assert "(upgrade)" in upgraded, "nobody was upgraded"

walked_in = rack(make_script(early_arrivals=True, upgrades=True, walk_ins=True), "run")
check_transcript(in_two_steps(walked_in), upgrades=True)
check_readiness(in_two_steps(walked_in))
check_kinds(in_two_steps(walked_in))
assert re.search(r"^  walkin .*; moved ", walked_in, re.M), "no walk-in needed a reshuffle"
assert re.search(r"^  walkin .*: refused, as the (room|last)", walked_in, re.M), "all got a room"
assert not re.search(r"no-shows: [^;\n]*\bw\d", walked_in), "a walk-in left a booking behind"

script = make_script()
check_transcript(rack(script, "run"))
check_transcript(rack(script, "run", "--old"))
totals = rack(script, "compare").split("Totals")[1]
print(totals)
old_sold, new_sold = map(int, totals.split()[-2:])
assert new_sold > old_sold > 0
