"""The Python side of desk.stet, which translates between Stet's values and the front desk's."""
from datetime import date

import front_desk
from stet import (
    Assigner, NightReport, Operation, Refusal, Reply, Request, Slip, Status, Verdict, View,
)

EPOCH = date(1970, 1, 1).toordinal()
STATUSES = {status.value: status for status in Status}  # This is quicker than calling Status.


def night(day):
    return day.toordinal() - EPOCH


def open_slips(desk):
    return [
        slip
        for slip in desk.rack
        if slip.end > desk.today or slip.status == front_desk.IN_HOUSE
    ]


def reassign(desk, positions):
    for slip, position in zip(open_slips(desk), positions, strict=True):
        slip.room = desk.rooms[position]


class ReshufflingDesk(front_desk.FrontDesk):
    """The old desk, with its three assignment methods handed over to Stet."""

    place = None  # Stet's callback, while an operation runs.

    def ask(self, request):
        verdict, positions = self.place(request)
        if verdict != Verdict.placed:
            raise front_desk.Refused(verdict.value)
        return positions

    def room_for_booking(self, guest, kind, start, end):
        *positions, own = self.ask(Request.book(guest, kind, night(start), night(end)))
        reassign(self, positions)
        return self.rooms[own]

    def make_way_for_extension(self, slip, end):
        reassign(self, self.ask(Request.extend(open_slips(self).index(slip), night(end))))

    def make_way_for_repair(self, room, start, end):
        *positions, _ = self.ask(Request.repair(self.rooms.index(room), night(start), night(end)))
        reassign(self, positions)


def carry_out(desk, operation):
    match operation:
        case Operation.book(guest, kind, arrival, nights):
            return Reply.in_room(desk.book(guest, kind, arrival, nights).number)
        case Operation.extend(guest, nights):
            return Reply.in_room(desk.extend(guest, nights).number)
        case Operation.check_in(guest):
            return Reply.in_room(desk.check_in(guest).number)
        case Operation.departures:
            return Reply.checked_out(desk.check_out_due())
        case Operation.close:
            return Reply.closed(NightReport(*desk.close_night()))
        case Operation.cancel(guest):
            desk.cancel(guest)
        case Operation.repair(room, start, nights):
            desk.repair(room, start, nights)
        case Operation.check_out(guest):
            desk.check_out(guest)
        case Operation.clean(room):
            desk.clean(room)
        case Operation.housekeeping:
            desk.clean_all()
        case _:
            raise NotImplementedError(operation)
    return Reply.done


class Desk:
    def __init__(self, desk):
        self.desk = desk
        self.positions = {room: position for position, room in enumerate(desk.rooms)}

    @staticmethod
    def open(rooms, today, assigner):
        kind = front_desk.FrontDesk if assigner == Assigner.legacy else ReshufflingDesk
        return Desk(kind(rooms, today))

    def apply(self, operation, place):
        self.desk.place = place
        try:
            return carry_out(self.desk, operation)
        except front_desk.Refused as refusal:
            return Reply.refused(Refusal(refusal.reason))
        finally:
            self.desk.place = None

    def reassign(self, rooms):
        reassign(self.desk, rooms)

    def view(self, history):
        slips = [
            Slip(
                s.guest, s.kind, self.positions[s.room], night(s.start), night(s.end),
                STATUSES[s.status],
            )
            for s in (self.desk.rack if history else open_slips(self.desk))
        ]
        return View(night(self.desk.today), slips, [room.dirty for room in self.desk.rooms])
