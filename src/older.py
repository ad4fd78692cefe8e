"""The Python side of older.stet. It only converts values, and leaves every rule to orchard_pay."""

from decimal import Decimal

import orchard_pay
from stet import Paid, UnknownGrade


def dollars(cents):
    return Decimal(cents).scaleb(-2)


def bin_price(grade):
    try:
        return dollars(orchard_pay.bin_price(grade))
    except orchard_pay.UnknownGrade:
        raise UnknownGrade(list(orchard_pay.BIN_PRICES)) from None


def pay_run(shifts, bins, rate):
    pay = orchard_pay.pay_run(
        [orchard_pay.Shift(shift.picker, shift.crew, shift.day, shift.minutes) for shift in shifts],
        [orchard_pay.Bin(full_bin.grade, full_bin.crew, full_bin.day) for full_bin in bins],
        int(rate.scaleb(2)),
    )
    return {
        picker: Paid(dollars(paid.bins), dollars(paid.breaks), dollars(paid.top_up))
        for picker, paid in pay.items()
    }
