"""The orchard's older pay calculation. All money is in cents.

- A bin is priced by its grade.
- Each bin is divided equally among everyone who was in its crew at any time that day. Cents that
  don't divide go to nobody.
- A picker gets one ten-minute break for each full four hours worked in a day, at the hourly rate.
- If bins and breaks come to less than the hourly rate for the time worked, the pay run is topped
  up. Break time isn't counted as time worked.

Past pay is worked out from this file, so mending one of these rules would hide a shortfall.
"""

from collections import Counter, defaultdict, namedtuple

BIN_PRICES = {
    "premium": 5200,
    "export": 4550,
    "local": 3800,
    "juice": 2500,
}

BREAK_MINUTES = 10
MINUTES_PER_BREAK = 240

Shift = namedtuple("Shift", "picker crew day minutes")
Bin = namedtuple("Bin", "grade crew day")
Pay = namedtuple("Pay", "bins breaks top_up")


class UnknownGrade(Exception):
    pass


def bin_price(grade):
    try:
        return BIN_PRICES[grade.lower()]
    except KeyError:
        raise UnknownGrade(grade) from None


def divide_bins(shifts, bins):
    """Returns what each picker earned from the bins."""
    crews = defaultdict(set)
    for shift in shifts:
        crews[shift.crew, shift.day].add(shift.picker)

    earned = Counter()
    for full_bin in bins:
        crew = crews[full_bin.crew, full_bin.day]
        if not crew:
            raise ValueError(f"nobody was in crew {full_bin.crew} on {full_bin.day}")
        share = bin_price(full_bin.grade) // len(crew)
        for picker in crew:
            earned[picker] += share
    return earned


def pay_run(shifts, bins, hourly_rate):
    """Returns the Pay of each picker who has a shift, by name."""
    days = defaultdict(Counter)
    for shift in shifts:
        days[shift.picker][shift.day] += shift.minutes

    earned = divide_bins(shifts, bins)
    pay = {}
    for picker, minutes_by_day in days.items():
        break_count = sum(minutes // MINUTES_PER_BREAK for minutes in minutes_by_day.values())
        breaks = break_count * BREAK_MINUTES * hourly_rate // 60
        minimum = sum(minutes_by_day.values()) * hourly_rate // 60
        pay[picker] = Pay(earned[picker], breaks, max(minimum - earned[picker] - breaks, 0))
    return pay
