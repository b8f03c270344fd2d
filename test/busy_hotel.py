#!/usr/bin/env python3
"""Runs the built program, $PROGRAM, on a busy hotel: busy_hotel.py [ROOMS DAYS].

It then checks the rules against the transcript alone, with a ledger of its own.
"""
import os
import random
import re
import subprocess
import sys
import time
from datetime import date, timedelta
from typing import NamedTuple

ROOMS, DAYS = map(int, sys.argv[1:]) if sys.argv[1:] else (60, 28)
OPENING = date(2027, 1, 4)
KINDS = ["single", "double", "suite"]  # Rooms take these in turn, so room % 3 is a room's rank.


def make_script(early_arrivals=False, upgrades=False, walk_ins=False):
    """With early_arrivals, guests come before the last have left, and half the rooms are dirty."""
    rng = random.Random(1)
    lines = [f"open {OPENING}"] + [f"rooms {KINDS[room % 3]} {room}" for room in range(ROOMS)]
    if upgrades:
        lines.append(f"upgrades {' '.join(KINDS)}")
    arrivals = {}
    for day in range(DAYS):
        if early_arrivals:
            lines += [f"clean {room}" for room in rng.sample(range(ROOMS), ROOMS // 2)]
        else:
            lines += ["departures", "housekeeping"]
        for number in range(ROOMS // 2):
            guest, start = f"g{day}x{number}", day + rng.randrange(14)
            arrivals.setdefault(start, []).append(guest)
            nights = rng.randint(1, 5)
            lines.append(f"book {guest} {rng.choice(KINDS)} {OPENING + timedelta(start)} {nights}")
        for _ in range(ROOMS // 30 + 1):
            start = OPENING + timedelta(day + rng.randrange(10))
            lines.append(f"repair {rng.randrange(ROOMS)} {start} {rng.randint(1, 2)}")
        for guest in arrivals.get(day, []):
            lines.append(f"checkin {guest}")
            if rng.random() < 0.3:
                lines.append(f"extend {guest} {rng.randint(1, 2)}")
        for number in range(ROOMS // 6 if walk_ins else 0):
            lines.append(f"walkin w{day}x{number} {rng.choice(KINDS)} {rng.randint(1, 5)}")
        lines.append("close")
    return "\n".join(lines)


def rack(script, *arguments):
    began = time.monotonic()
    command = [os.environ["PROGRAM"], *arguments, "-"]
    output = subprocess.run(command, input=script, stdout=subprocess.PIPE, text=True, check=True).stdout
    print(f"{' '.join(arguments)}: {time.monotonic() - began:.1f} s")
    return output


class Given(NamedTuple):
    """A room that an answer gives to a guest. `was` is their old room, if it's listed as a move."""
    guest: str
    was: int | None
    room: int
    is_upgrade: bool


class Entry(NamedTuple):
    """An operation and its answer. `own` is the room that the guest whom it names is given."""
    today: date
    words: list[str]
    answer: str
    own: Given | None
    moves: list[Given]

    def guests_listed(self, label):
        return re.findall(r"\w+", self.answer.partition(f"{label}: ")[2].partition(";")[0])


def granted(transcript):
    """Yields each operation that was granted. The others must have moved nobody, and not given up."""
    today = OPENING
    for line in transcript.splitlines():
        if heading := re.fullmatch(r"\w{3} (\d{4}-\d\d-\d\d)", line):
            assert heading[1] == str(today), line
        elif exchange := re.fullmatch(r"  (.+?): (.*)", line):
            words, answer = exchange[1].split(), exchange[2]
            listed = re.findall(r"(\w+) from (\d+) to (\d+)( \(upgrade\))?", answer)
            moves = [Given(guest, int(was), int(room), bool(note)) for guest, was, room, note in listed]
            if answer.startswith("refused"):
                assert not moves and "gave up" not in answer, line
                continue
            room = re.match(r"room (\d+)( \(upgrade\))?", answer)
            own = room and Given(words[1], None, int(room[1]), bool(room[2]))
            yield Entry(today, words, answer, own, moves)
            if words == ["close"]:
                today += timedelta(1)


def check_stays(transcript, upgrades=False):
    """Checks that no room is held twice, and that only guests who haven't arrived are moved."""
    stays, in_house = {}, set()  # A stay is [room, first night, morning of departure].
    for index, entry in enumerate(granted(transcript)):
        touched = [move.guest for move in entry.moves]
        for guest, was, room, _ in entry.moves:
            assert guest not in in_house and stays[guest][0] == was, entry
            assert upgrades or was % 3 == room % 3, entry
            stays[guest][0] = room

        def hold(key, room, first, nights):
            stays[key] = [room, first, first + timedelta(int(nights))]
            touched.append(key)

        match entry.words:
            case ["book", guest, _, start, nights]:
                hold(guest, entry.own.room, date.fromisoformat(start), nights)
            case ["walkin", guest, _, nights]:
                hold(guest, entry.own.room, entry.today, nights)
                in_house.add(guest)
            case ["repair", number, start, nights]:
                hold(index, int(number), date.fromisoformat(start), nights)
            case ["extend", guest, nights]:
                stays[guest][2] += timedelta(int(nights))
                touched.append(guest)
            case ["checkin", guest]:
                assert stays[guest][0] == entry.own.room, entry
                in_house.add(guest)
            case ["close"]:
                for guest in entry.guests_listed("no-shows"):
                    assert guest not in in_house, entry
                    del stays[guest]

        for key in touched:
            number, start, end = stays[key]
            sharing = [s for s in stays.values() if s[0] == number and s[1] < end and start < s[2]]
            assert len(sharing) == 1, entry


def check_readiness(transcript):
    """Checks that each guest got a ready room, in a script that leaves check-outs to the close."""
    occupants, dirty, repairs = {}, set(), []
    for entry in granted(transcript):
        match entry.words:
            case ["checkin" | "walkin", guest, *_]:
                room = entry.own.room
                assert room not in dirty and room not in occupants.values(), entry
                occupants[guest] = room
            case ["clean", number]:
                dirty.discard(int(number))
            case ["repair", number, start, nights]:
                first = date.fromisoformat(start)
                repairs.append((int(number), first, first + timedelta(int(nights))))
            case ["close"]:
                dirty.update(occupants.values())
                dirty.update(room for room, start, end in repairs if start <= entry.today < end)
                for guest in entry.guests_listed("checked out late"):
                    del occupants[guest]


def check_kinds(transcript):
    """Checks that nobody gets less than they booked, and that just the better rooms say so."""
    booked = {}
    for entry in granted(transcript):
        match entry.words:
            case ["book" | "walkin", guest, kind, *_]:
                booked[guest] = KINDS.index(kind)
        for given in entry.moves + ([entry.own] if entry.own else []):
            above = given.room % 3 - booked[given.guest]
            assert above >= 0 and (above > 0) == given.is_upgrade, entry


early = rack(make_script(early_arrivals=True), "run")
check_stays(early)
check_readiness(early)
assert re.search(r"^  checkin .*; moved .*, ", early, re.M), "no check-in needed a reshuffle"

upgraded = rack(make_script(early_arrivals=True, upgrades=True), "run")
check_stays(upgraded, upgrades=True)
check_readiness(upgraded)
check_kinds(upgraded)
assert "(upgrade)" in upgraded, "nobody was upgraded"

walked_in = rack(make_script(early_arrivals=True, upgrades=True, walk_ins=True), "run")
check_stays(walked_in, upgrades=True)
check_readiness(walked_in)
check_kinds(walked_in)
assert re.search(r"^  walkin .*; moved ", walked_in, re.M), "no walk-in needed a reshuffle"
assert re.search(r"^  walkin .*: refused, as the (room|last)", walked_in, re.M), "all got a room"
assert not re.search(r"no-shows: [^;\n]*\bw\d", walked_in), "a walk-in left a booking behind"

script = make_script()
check_stays(rack(script, "run"))
check_stays(rack(script, "run", "--old"))
totals = rack(script, "compare").split("Totals")[1]
print(totals)
old_sold, new_sold = map(int, totals.split()[-2:])
assert new_sold > old_sold > 0
