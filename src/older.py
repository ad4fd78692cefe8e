"""The Python side of older.stet. It only converts values, and leaves every rule of pay to orchard_pay.

A value that doesn't fit its type in Stet is a panic there. So each is checked here, where an
exception becomes a glue.LibraryError.
"""

from decimal import Decimal

import orchard_pay
from stet import Pay, UnknownGrade

# The most cents that a Price and an Earnings hold, in money.stet.
MAX_PRICE = 100_000_000
MAX_EARNINGS = 2**63 - 1


def dollars(cents):
    return Decimal(int(cents)).scaleb(-2)


def price(cents, grade):
    # A price with a point, even 38.00, was meant as dollars.
    if type(cents) is not int or not 0 <= cents <= MAX_PRICE:
        raise ValueError(f"the price of {grade} should be whole cents from 0 to {MAX_PRICE}, such as 4550 for $45.50")
    return dollars(cents)


def earnings(cents, picker):
    if type(cents) not in (int, float, Decimal) or not 0 <= cents <= MAX_EARNINGS or cents % 1:
        raise ValueError(f"the pay for {picker} isn't whole cents, or is out of range")
    return dollars(cents)


def bin_price(grade):
    try:
        return price(orchard_pay.bin_price(grade), grade)
    except orchard_pay.UnknownGrade:
        raise UnknownGrade([str(known) for known in orchard_pay.BIN_PRICES]) from None


def pay_run(shifts, bins, rate):
    pay = orchard_pay.pay_run(
        [orchard_pay.Shift(shift.picker, shift.crew, shift.day, shift.minutes) for shift in shifts],
        [orchard_pay.Bin(full_bin.grade, full_bin.crew, full_bin.day) for full_bin in bins],
        int(rate.scaleb(2)),
    )
    return {
        picker: Pay(earnings(paid.bins, picker), earnings(paid.breaks, picker), earnings(paid.top_up, picker))
        for picker, paid in pay.items()
    }
