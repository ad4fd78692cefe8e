"""The Python side of older.stet. It only converts values, and leaves every rule to orchard_pay."""

from decimal import Decimal

import orchard_pay
from stet import UnknownGrade


def dollars(cents):
    return Decimal(cents).scaleb(-2)


def bin_price(grade):
    try:
        return dollars(orchard_pay.bin_price(grade))
    except orchard_pay.UnknownGrade:
        raise UnknownGrade(list(orchard_pay.BIN_PRICES)) from None
