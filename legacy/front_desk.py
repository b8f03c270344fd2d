"""The training hotel's front desk: bookings, arrivals, extensions, cleaning and the nightly close.

A booking gets the first free room of its kind when it's taken, and keeps that room. A request that
can't be met raises Refused, and changes nothing.
"""
import datetime

EXPECTED = "expected"
IN_HOUSE = "in_house"
DEPARTED = "departed"
REPAIR = "repair"


class Refused(Exception):
    def __init__(self, reason):
        Exception.__init__(self, reason)
        self.reason = reason


class Room(object):
    def __init__(self, number, kind):
        self.number = number
        self.kind = kind
        self.dirty = False


class Slip(object):
    """A booking or a repair in the rack. It holds its room from start until the morning of end."""

    def __init__(self, guest, kind, room, start, end, status):
        self.guest = guest
        self.kind = kind  # as it was booked
        self.room = room
        self.start = start
        self.end = end
        self.status = status


def days_after(day, days):
    try:
        return day + datetime.timedelta(days=days)
    except OverflowError:
        raise Refused("off_calendar")


class FrontDesk(object):
    def __init__(self, rooms, today):
        """rooms is a list of (number, kind), in the order that they're handed out."""
        self.rooms = [Room(number, kind) for number, kind in rooms]
        self.today = today
        self.rack = []

    # Room assignment

    def room_for_booking(self, guest, kind, start, end):
        for room in self.rooms:
            if room.kind == kind and self.is_free(room, start, end):
                return room
        raise Refused("no_room")

    def make_way_for_extension(self, slip, end):
        if not self.is_free(slip.room, slip.end, end):
            raise Refused("no_room")

    def make_way_for_repair(self, room, start, end):
        if not self.is_free(room, start, end):
            raise Refused("no_room")

    def is_free(self, room, start, end):
        return not any(s.room is room and s.start < end and start < s.end for s in self.rack)

    # Bookings and repairs

    def book(self, guest, kind, start, nights):
        if not any(room.kind == kind for room in self.rooms):
            raise Refused("unknown_kind")
        if any(slip.guest == guest for slip in self.slips(EXPECTED, IN_HOUSE)):
            raise Refused("name_taken")
        end = self.end_of(start, nights)
        room = self.room_for_booking(guest, kind, start, end)
        self.rack.append(Slip(guest, kind, room, start, end, EXPECTED))
        return room

    def extend(self, guest, nights):
        slip = self.booking(guest)
        end = self.end_of(slip.end, nights)
        self.make_way_for_extension(slip, end)
        slip.end = end
        return slip.room

    def cancel(self, guest):
        slip = self.booking(guest)
        if slip.status == IN_HOUSE:
            raise Refused("already_in")
        self.rack.remove(slip)

    def repair(self, number, start, nights):
        room = self.room(number)
        end = self.end_of(start, nights)
        self.make_way_for_repair(room, start, end)
        self.rack.append(Slip("", room.kind, room, start, end, REPAIR))

    # Arrivals and departures

    def check_in(self, guest):
        slip = self.booking(guest)
        if slip.status == IN_HOUSE:
            raise Refused("already_in")
        if slip.start != self.today:
            raise Refused("not_due")
        if any(other.room is slip.room for other in self.slips(IN_HOUSE)):
            raise Refused("room_occupied")
        if slip.room.dirty:
            raise Refused("room_dirty")
        slip.status = IN_HOUSE
        return slip.room

    def check_out(self, guest):
        slip = self.booking(guest)
        if slip.status != IN_HOUSE:
            raise Refused("not_in")
        slip.status = DEPARTED
        slip.end = self.today
        slip.room.dirty = True
        if slip.start == slip.end:
            self.rack.remove(slip)

    def check_out_due(self):
        """Checks out everyone whose last night is over, and returns their names."""
        guests = [slip.guest for slip in self.slips(IN_HOUSE) if slip.end == self.today]
        for guest in guests:
            self.check_out(guest)
        return guests

    # Cleaning

    def clean(self, number):
        self.room(number).dirty = False

    def clean_all(self):
        for room in self.rooms:
            room.dirty = False

    # The nightly close

    def close_night(self):
        """Starts the next day. Returns the rooms sold, the no-shows and who had to be checked out."""
        tomorrow = days_after(self.today, 1)
        overdue = self.check_out_due()

        no_shows = [slip for slip in self.slips(EXPECTED) if slip.start == self.today]
        for slip in no_shows:
            self.rack.remove(slip)

        for slip in self.slips(IN_HOUSE, REPAIR):
            if slip.start <= self.today < slip.end:
                slip.room.dirty = True

        self.today = tomorrow
        return len(self.slips(IN_HOUSE)), [slip.guest for slip in no_shows], overdue

    # Lookups

    def slips(self, *statuses):
        return [slip for slip in self.rack if slip.status in statuses]

    def booking(self, guest):
        for slip in self.slips(EXPECTED, IN_HOUSE):
            if slip.guest == guest:
                return slip
        raise Refused("unknown_guest")

    def room(self, number):
        for room in self.rooms:
            if room.number == number:
                return room
        raise Refused("unknown_room")

    def end_of(self, start, nights):
        if nights < 1:
            raise ValueError("a stay lasts at least one night")
        if start < self.today:
            raise Refused("in_the_past")
        return days_after(start, nights)
