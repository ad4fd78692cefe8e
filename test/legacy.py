#!/usr/bin/env python3
"""Pins what the older module pays, faults included."""

import sys
import unittest
from pathlib import Path

sys.dont_write_bytecode = True
sys.path.insert(0, str(Path(__file__).resolve().parent.parent / "legacy"))

from orchard_pay import Bin, Pay, Shift, UnknownGrade, bin_price, divide_bins, pay_run


class OlderPay(unittest.TestCase):
    def test_a_bin_is_priced_by_grade(self):
        self.assertEqual(bin_price("Export"), 4550)
        self.assertRaises(UnknownGrade, bin_price, "gold")

    def test_the_days_crew_shares_equally_and_odd_cents_are_lost(self):
        shifts = [
            Shift("Ana", "A", "mon", 240),
            Shift("Ana", "A", "mon", 240),
            Shift("Ben", "A", "mon", 480),
            Shift("Cai", "A", "mon", 5),
            Shift("Dev", "A", "tue", 480),
        ]
        earned = divide_bins(shifts, [Bin("juice", "A", "mon")])
        self.assertEqual(earned, {"Ana": 833, "Ben": 833, "Cai": 833})

    def test_a_picker_who_moves_has_a_full_share_in_both_crews(self):
        shifts = [Shift("Ana", "A", "mon", 60), Shift("Ana", "B", "mon", 60), Shift("Ben", "B", "mon", 480)]
        earned = divide_bins(shifts, [Bin("juice", "A", "mon"), Bin("juice", "B", "mon")])
        self.assertEqual(earned, {"Ana": 3750, "Ben": 1250})

    def test_a_bin_needs_a_crew(self):
        self.assertRaises(ValueError, divide_bins, [], [Bin("juice", "A", "mon")])

    def test_breaks_are_paid_at_the_hourly_rate(self):
        pay = pay_run([Shift("Ana", "A", "mon", 479)], [Bin("premium", "A", "mon")] * 10, 2400)
        self.assertEqual(pay, {"Ana": Pay(52000, 400, 0)})

    def test_the_top_up_leaves_out_break_time(self):
        pay = pay_run([Shift("Ana", "A", "mon", 480)], [Bin("juice", "A", "mon")], 2400)
        self.assertEqual(pay, {"Ana": Pay(2500, 800, 15900)})


unittest.main()
