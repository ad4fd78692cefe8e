#!/usr/bin/env python3
"""Edits the older module in a copy of the built program, and checks what becomes of its amounts."""

import os
import shutil
import subprocess
import unittest
from pathlib import Path

PROGRAM = Path(os.environ["PROGRAM"])
shutil.copy(PROGRAM, ".")
FOREIGN = Path(shutil.copytree(f"{PROGRAM}.foreign", f"{PROGRAM.name}.foreign"))
[MODULE] = FOREIGN.rglob("orchard_pay.py")
SOURCE = MODULE.read_text()

Path("shifts.csv").write_text(
    "picker,crew,date,start,end\nAna,N,2027-03-01,7:00,11:00\nAna,N,2027-03-08,7:00,11:00\n"
)
Path("bins.csv").write_text(
    "bin,grade,crew,date,start,end\n1,local,N,2027-03-01,7:00,8:00\n2,export,N,2027-03-08,7:00,8:00\n"
)

# Values of each kind that are no amount at all, as they'd be written in the module.
UNUSABLE = [
    *["-1", "-2**63", "2**63", "10**30", "10**5000"],
    *["0.5", "45.50", "-1.0", "1e300", "float('inf')", "float('nan')", "Decimal('45.50')", "Fraction(1, 3)"],
    *["None", "True", "1j", "(45, 50)", "'$45.50'", "'45\\n50'", "'4550'"],
]


def run(edit, command):
    """Runs a command with these lines added to the end of the module."""
    MODULE.write_text(f"{SOURCE}\nfrom decimal import Decimal\nfrom fractions import Fraction\n{edit}\n")
    shutil.rmtree(MODULE.parent / "__pycache__", ignore_errors=True)
    options = [] if command == "shares" else ["--rate", "24"]
    arguments = [f"./{PROGRAM.name}", command, "shifts.csv", "bins.csv", *options]
    return subprocess.run(arguments, capture_output=True, text=True)


def paying(**parts):
    """An edit that gives Ana these amounts in every run."""
    amounts = ", ".join(str(parts.get(part, 0)) for part in ["bins", "breaks", "top_up"])
    return f"pay_run = lambda *_: {{'Ana': Pay({amounts})}}"


class Amounts(unittest.TestCase):
    def assert_refused(self, edit, command, named):
        result = run(edit, command)
        self.assertEqual((result.returncode, result.stdout), (4, ""), result.stderr)
        self.assertRegex(result.stderr, rf"\Apickers: the older calculation failed: .*{named}.*\n\Z")

    def test_a_price_in_dollars_or_below_zero_is_refused(self):
        for grade, price in [("local", "38.00"), ("export", "45.50"), ("export", "-4550")]:
            for command in ["shares", "payslips", "compare", "shortfalls"]:
                with self.subTest(price=price, command=command):
                    self.assert_refused(f"BIN_PRICES['{grade}'] = {price}", command, grade)

    def test_a_price_is_paid_exactly_if_its_whole_cents_in_range(self):
        for cents, dollars in [(0, "0.00"), (1, "0.01"), (38, "0.38"), (4551, "45.51"), (10**8, "1000000.00")]:
            with self.subTest(cents):
                result = run(f"BIN_PRICES['export'] = {cents}", "shares")
                self.assertEqual((result.returncode, result.stdout.split()[-2:]), (0, [dollars, dollars]))

    def test_any_other_price_is_refused_by_its_grade(self):
        for price in [*UNUSABLE, "10**8 + 1", "0.0", "4550.0", "Decimal('38.00')"]:
            with self.subTest(price):
                self.assert_refused(f"BIN_PRICES['export'] = {price}", "payslips", "export")

    def test_a_price_that_no_bin_has_is_never_looked_at(self):
        self.assertEqual(run("BIN_PRICES['juice'] = 25.00", "compare").stdout, run("", "compare").stdout)

    def test_a_grade_thats_a_number_is_listed_with_the_others(self):
        result = run("BIN_PRICES = {1: 5200}", "shares")
        message = "pickers: bins.csv:2: the grade local has no price (these do: 1)\n"
        self.assertEqual((result.returncode, result.stderr), (1, message))

    def test_pay_is_taken_exactly_if_it_comes_to_whole_cents(self):
        # A break of 7.5 minutes, for one, makes the module's amounts floats.
        for cents, total in [(0, "0.00"), ("299.0", "5.98"), ("Decimal(5)", "0.10"), (2**62 - 1, "92233720368547758.06")]:
            with self.subTest(cents):
                self.assertEqual(run(paying(breaks=cents), "compare").stdout.splitlines()[1].split()[-1], total)
                self.assertEqual(run(paying(breaks=cents), "shortfalls").returncode, 0)

    def test_any_other_pay_is_refused(self):
        for amount in UNUSABLE:
            for part in ["bins", "breaks", "top_up"]:
                with self.subTest(amount=amount, part=part):
                    self.assert_refused(paying(**{part: amount}), "compare", "Ana")

    def test_pay_thats_too_much_to_add_up_is_refused(self):
        for edit in [paying(bins=2**62, top_up=2**62), paying(breaks=2**62)]:
            for command in ["compare", "shortfalls"]:
                with self.subTest(edit=edit, command=command):
                    self.assert_refused(edit, command, "too much")


unittest.main()
