#!/usr/bin/env python3
"""Checks that no apostrophe or hyphen makes a second picker, going by Unicode's own names for them."""

import os
import re
import subprocess
import sys
import unicodedata
from datetime import date, timedelta

APOSTROPHE = re.compile(
    r"(ARMENIAN |FULLWIDTH |MODIFIER LETTER )?(APOSTROPHE|(GRAVE|ACUTE) ACCENT|(REVERSED )?PRIME)"
    r"|MODIFIER LETTER ((TURNED|REVERSED) COMMA|(LEFT|RIGHT) HALF RING)"
    r"|(LEFT SINGLE|RIGHT SINGLE|SINGLE HIGH-REVERSED-9) QUOTATION MARK"
    r"|LATIN \w+ LETTER SALTILLO"
)


def is_apostrophe(char):
    return APOSTROPHE.fullmatch(unicodedata.name(char, ""))


def is_hyphen(char):
    return unicodedata.category(char) == "Pd" or unicodedata.name(char, "") == "MINUS SIGN"


def pickers_paid(names):
    """Gives each name a day's work, and returns those that get a payslip."""
    with open("shifts.csv", "w", encoding="utf-8") as shifts, open("bins.csv", "w") as bins:
        print("bin,grade,crew,date,start,end", file=bins)
        print("picker,crew,date,start,end", file=shifts)
        for days, name in enumerate(names):
            print(f"{name},North,{date(2027, 3, 1) + timedelta(days)},07:00,08:00", file=shifts)

    arguments = [os.environ["PROGRAM"], "payslips", "shifts.csv", "bins.csv", "--rate", "24"]
    output = subprocess.run(arguments, check=True, stdout=subprocess.PIPE, encoding="utf-8").stdout
    return re.findall("Payslip for (.*)", output)


chars = [chr(code) for code in range(sys.maxunicode + 1)]
paid = pickers_paid(
    [f"Ma{char}afu" for char in chars if is_apostrophe(char)]
    + [f"Mary{char}Jo" for char in chars if is_hyphen(char)]
)
assert paid == ["Ma'afu", "Mary-Jo"], f"{len(paid)} pickers were paid: {ascii(paid)}"
