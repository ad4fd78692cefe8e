#!/usr/bin/env python3
"""Edits the older module in a copy of the built program, and checks what becomes of its amounts."""

import os
import shutil
import subprocess
import unittest
from pathlib import Path

PROGRAM = Path(os.environ["PROGRAM"])
shutil.copy(PROGRAM, ".")
FOREIGN = Path(shutil.copytree(f"{PROGRAM}.foreign", f"{PROGRAM.name}.foreign"))
[MODULE] = FOREIGN.rglob("orchard_pay.py")
SOURCE = MODULE.read_text()

Path("shifts.csv").write_text(
    "picker,crew,date,start,end\nAna,N,2027-03-01,7:00,11:00\nAna,N,2027-03-08,7:00,11:00\n"
)
Path("bins.csv").write_text(
    "bin,grade,crew,date,start,end\n1,local,N,2027-03-01,7:00,8:00\n2,export,N,2027-03-08,7:00,8:00\n"
)


def run(edit, command):
    """Runs a command with these lines added to the end of the module."""
    MODULE.write_text(f"{SOURCE}\n{edit}\n")
    shutil.rmtree(MODULE.parent / "__pycache__", ignore_errors=True)
    options = [] if command == "shares" else ["--rate", "24"]
    arguments = [f"./{PROGRAM.name}", command, "shifts.csv", "bins.csv", *options]
    return subprocess.run(arguments, capture_output=True, text=True)


class Amounts(unittest.TestCase):
    def assert_refused(self, edit, command, named):
        result = run(edit, command)
        self.assertEqual((result.returncode, result.stdout), (4, ""), result.stderr)
        self.assertRegex(result.stderr, rf"\Apickers: the older calculation failed: .*{named}.*\n\Z")

    def test_a_price_in_dollars_or_below_zero_is_refused(self):
        for grade, price in [("local", "38.00"), ("export", "45.50"), ("export", "-4550")]:
            for command in ["shares", "payslips", "compare", "shortfalls"]:
                with self.subTest(price=price, command=command):
                    self.assert_refused(f"BIN_PRICES['{grade}'] = {price}", command, grade)


unittest.main()
