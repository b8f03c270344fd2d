#!/usr/bin/env python3
"""Tests the old front desk module by itself."""
import os
import sys
import unittest
from datetime import date

sys.dont_write_bytecode = True
sys.path.insert(0, os.path.join(os.path.dirname(os.path.abspath(__file__)), "..", "legacy"))
from front_desk import FrontDesk, Refused


def jan(day):
    return date(2027, 1, day)


class FrontDeskTest(unittest.TestCase):
    def setUp(self):
        self.desk = FrontDesk([("1", "twin"), ("2", "twin"), ("3", "suite")], jan(4))
        self.desk.book("Ann", "twin", jan(4), 2)

    def state(self):
        return self.desk.today, [dict(vars(item)) for item in self.desk.rack + self.desk.rooms]

    def refuses(self, reason, operation, *arguments):
        before = self.state()
        with self.assertRaises(Refused) as caught:
            operation(*arguments)
        self.assertEqual(caught.exception.reason, reason)
        self.assertEqual(self.state(), before)

    def test_a_booking_takes_the_first_free_room_of_its_kind(self):
        self.assertEqual(self.desk.book("Bo", "twin", jan(5), 2).number, "2")
        self.assertEqual(self.desk.book("Cy", "twin", jan(6), 1).number, "1")
        self.refuses("no_room", self.desk.book, "Di", "twin", jan(5), 1)

    def test_mistakes_in_a_booking(self):
        self.refuses("unknown_kind", self.desk.book, "Bo", "tent", jan(5), 1)
        self.refuses("name_taken", self.desk.book, "Ann", "twin", jan(9), 1)
        self.refuses("in_the_past", self.desk.book, "Bo", "twin", jan(3), 1)
        self.refuses("off_calendar", self.desk.book, "Bo", "twin", jan(5), 2**62)

    def test_an_extension_or_a_repair_needs_the_room_to_be_free(self):
        self.desk.book("Bo", "twin", jan(7), 1)
        self.desk.extend("Ann", 1)
        self.refuses("no_room", self.desk.extend, "Ann", 1)
        self.refuses("no_room", self.desk.repair, "1", jan(7), 1)
        self.refuses("unknown_room", self.desk.repair, "9", jan(7), 1)
        self.desk.cancel("Bo")
        self.desk.repair("1", jan(7), 1)
        self.refuses("no_room", self.desk.extend, "Ann", 1)

    def test_an_arrival_waits_for_an_empty_clean_room(self):
        self.desk.book("Bo", "twin", jan(6), 1)
        self.desk.check_in("Ann")
        self.refuses("already_in", self.desk.check_in, "Ann")
        self.refuses("already_in", self.desk.cancel, "Ann")
        self.refuses("not_due", self.desk.check_in, "Bo")
        self.refuses("not_in", self.desk.check_out, "Bo")
        self.desk.close_night()
        self.desk.close_night()
        self.refuses("room_occupied", self.desk.check_in, "Bo")
        self.assertEqual(self.desk.check_out_due(), ["Ann"])
        self.refuses("room_dirty", self.desk.check_in, "Bo")
        self.desk.clean("1")
        self.assertEqual(self.desk.check_in("Bo").number, "1")

    def test_leaving_early_frees_the_other_nights_and_the_name(self):
        self.desk.check_in("Ann")
        self.desk.close_night()
        self.desk.check_out("Ann")
        self.refuses("unknown_guest", self.desk.extend, "Ann", 1)
        self.assertEqual(self.desk.book("Ann", "twin", jan(5), 1).number, "1")

    def test_the_close_releases_no_shows_and_checks_out_the_overdue(self):
        self.desk.book("Bo", "twin", jan(4), 1)
        self.desk.repair("3", jan(4), 1)
        self.desk.check_in("Bo")
        self.assertEqual(self.desk.close_night(), (1, ["Ann"], []))
        self.assertEqual([room.dirty for room in self.desk.rooms], [False, True, True])
        self.desk.clean_all()
        self.assertEqual(self.desk.close_night(), (0, [], ["Bo"]))
        self.assertEqual([room.dirty for room in self.desk.rooms], [False, True, False])
        self.assertEqual(self.desk.today, jan(6))


unittest.main()
