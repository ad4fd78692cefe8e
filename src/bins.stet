// Shares each bin's price by the minutes that people worked on it.
part proofs/bins

import time { Date }
import ./money { Money, Price }
import ./spans { Minutes, Span }
import ./timesheet { Shift, Timesheet }

// The most that a bin's last day may be after its first. More than that is taken for a slip.
pub const max_days_open = 7

// A bin may be left part full overnight. `line` is where the bins' file has it.
pub data Bin {
  ticket: Text,
  grade: Text,
  price: Price,
  crew: Text,
  first_day: Date,
  last_day: Date,
  span: Span,
  line: Int,
} where first_day <= last_day and last_day.day_number() - first_day.day_number() <= max_days_open

// One picker's work on one bin in one day.
pub data Work { picker: Text, date: Date, minutes: Minutes }
pub data Share { work: Work, amount: Money }

pub type SharedBin { pub readonly bin: Bin, pub readonly shares: List<Share> }
  // The shares add up to the price, to the cent.
  claim @shares.sum(share => share.amount.units) == @bin.price.units

  // Each is less than a cent from its exact part of the price.
  claim every share in @shares {
    is_in_proportion(share, @bin.price, @shares.sum(other => other.work.minutes))
  }

pub spec fn is_in_proportion(share: Share, price: Price, all_minutes: Int) -> Bool {
  cents = share.amount.units
  cents >= 0
    and (cents - 1) * all_minutes < price.units * share.work.minutes < (cents + 1) * all_minutes
}

pub spec fn Bin.is_open_on(self, date: Date) -> Bool {
  time.epoch_day(@first_day) <= time.epoch_day(date) <= time.epoch_day(@last_day)
}

// A shift only counts toward its own crew's bins, and only while they're being filled.
pub spec fn Bin.minutes_from(self, shift: Shift) -> Int {
  if shift.crew == @crew and @is_open_on(shift.date) {
    shift.span.count_shared_with(@span)
  } else {
    0
  }
}

pub spec fn Bin.minutes_by(self, picker: Str, date: Date, shifts: [Shift]) -> Int {
  shifts.sum(shift => if shift.picker == picker and shift.date == date {
    @minutes_from(shift)
  } else {
    0
  })
}

// Each part has exactly that picker's minutes on that day.
pub spec fn has_true_minutes(work: [Work], bin: Bin, shifts: [Shift]) -> Bool {
  every part in work {
    part.minutes > 0 and part.minutes == bin.minutes_by(part.picker, part.date, shifts)
  }
}

pub spec fn leaves_nobody_out(work: [Work], bin: Bin, shifts: [Shift]) -> Bool {
  every shift in shifts {
    if bin.minutes_from(shift) > 0 {
      any part in work { part.picker == shift.picker and part.date == shift.date }
    }
  }
}

// In order of day and then of name, with nobody twice in a day.
pub spec fn lists_each_once(work: [Work]) -> Bool {
  every i in 0..work.size {
    every j in 0..i {
      time.epoch_day(work[j].date) < time.epoch_day(work[i].date)
        or (work[j].date == work[i].date and work[j].picker < work[i].picker)
    }
  }
}

// The bin is shared among just those whom the timesheet has at work on it.
pub spec fn SharedBin.follows(self, shifts: [Shift]) -> Bool {
  work = @shares.map(share => share.work)
  has_true_minutes(work, @bin, shifts)
    and leaves_nobody_out(work, @bin, shifts)
    and lists_each_once(work)
}

fn SharedBin.new(bin: Bin, work: [Work]) -> SharedBin {
  require work.any(part => part.minutes > 0)
  claim result.bin == bin and result.shares.map(share => share.work) == work

  price: Money = bin.price
  amounts = price.split_by_weights(work.map(part => Int(part.minutes))) else never
  SharedBin {
    bin,
    shares: List.filled_by(work.size, at => Share { work: work[at], amount: amounts[at] }),
  }
}

// One crew on one date.
type CrewDay = (Text, Date)

// Each crew's shifts on each day, in order of picker. `shifts` is the whole timesheet.
type Crews { by_day: Map<CrewDay, List<Shift>>, shifts: [Shift] }
  claim timesheet.is_in_order(@shifts)
  claim every shift in @shifts { @by_day.has((shift.crew, shift.date)) }
  claim every key, group in @by_day {
    identical(group, @shifts.filter(shift => (shift.crew, shift.date) == key))
  }

fn Crews.new(sheet: Timesheet) -> Crews {
  claim identical(result.shifts, sheet.shifts)

  Crews { by_day: sheet.shifts.group_by(shift => (shift.crew, shift.date)), shifts: sheet.shifts }
}

// Adds up each picker's minutes within the span. `shifts` are one crew's on that date.
fn work_within(span: Span, date: Date, shifts: [Shift]) -> List<Work> {
  proved require timesheet.is_in_order(shifts)
  claim is_work_within(result, span, date, shifts)

  by_picker = timesheet.by_picker(shifts)
  var work = List<Work>()
  for at, own in by_picker {
    invariant at == by_picker.size or every part in work { part.picker < by_picker[at][0].picker }
    invariant every i in 0..at {
      if minutes_within(span, by_picker[i][0].picker, shifts) > 0 {
        any part in work { part.picker == by_picker[i][0].picker }
      }
    }

    minutes = own.sum(shift => Int(shift.span.minutes_shared_with(span)))
    prove minutes == own.sum(shift => shift.span.count_shared_with(span))
    prove minutes == minutes_within(span, own[0].picker, shifts)
    if minutes > 0 { work.push(Work { picker: own[0].picker, date, minutes }) }
  }

  work
}

fn work_on(bin: Bin, date: Date, crews: Crews) -> List<Work> {
  proved require bin.is_open_on(date)
  claim is_days_work(result, bin, date, crews.shifts)
  claim (result.size > 0) == bin.was_worked_on(date, crews.shifts)

  shifts = crews.by_day.get((bin.crew, date)) else return []
  prove identical(
    shifts,
    crews.shifts.filter(shift => (shift.crew, shift.date) == (bin.crew, date)),
  )
  work = work_within(bin.span, date, shifts)
  proof one_crew_suffices(work, bin, date, crews.shifts)
  work
}

pub data NobodyWorked { bin: Bin, date: Date }

pub spec fn Bin.was_worked_on(self, date: Date, shifts: [Shift]) -> Bool {
  any shift in shifts { shift.date == date and @minutes_from(shift) > 0 }
}

// Someone has to have worked on the bin on both its first day and its last. Otherwise a mistyped
// date could spread its price over weeks of other work.
pub spec fn Bin.can_be_shared(self, shifts: [Shift]) -> Bool {
  @was_worked_on(@first_day, shifts) and @was_worked_on(@last_day, shifts)
}

fn share(bin: Bin, crews: Crews) -> SharedBin {
  claim succeeds == bin.can_be_shared(crews.shifts)
  claim if succeeds { result.bin == bin and result.follows(crews.shifts) }

  for date in [bin.first_day, bin.last_day] {
    if work_on(bin, date, crews).is_empty() { fail NobodyWorked { bin, date } }
  }

  days = bin.first_day.through(bin.last_day)
  var work = List<Work>()
  for at, date in days {
    invariant is_work_before(work, bin, time.epoch_day(bin.first_day) + at, crews.shifts)

    work.append(work_on(bin, date, crews))
  }

  SharedBin.new(bin, work)
}

pub fn share_all(bins: [Bin], sheet: Timesheet) -> List<SharedBin> {
  // A bin is only refused if nobody worked on it on its first day or its last.
  claim succeeds == every bin in bins { bin.can_be_shared(sheet.shifts) }

  // Every bin is shared, once, by the minutes that the timesheet has.
  claim if succeeds { result.map(shared => shared.bin) == bins }
  claim if succeeds {
    every shared in result { shared.follows(sheet.shifts) }
  }

  crews = Crews.new(sheet)
  bins.map(bin => share(bin, crews))
}

// If two crews each fill a bin within some stretch of time, a picker's shares in the two are for no
// more minutes than that stretch has.
pub proof fn nobody_is_paid_in_two_crews_at_once(
  sheet: Timesheet,
  a: SharedBin,
  b: SharedBin,
  stretch: Span,
) {
  require a.follows(sheet.shifts), b.follows(sheet.shifts), a.bin.crew != b.bin.crew
  require stretch.includes(a.bin.span), stretch.includes(b.bin.span)

  claim every in_a in a.shares {
    every in_b in b.shares {
      if in_a.work.picker == in_b.work.picker {
        in_a.work.minutes + in_b.work.minutes <= stretch.minutes()
      }
    }
  } by {
    crews_share_no_shift(a.bin, in_a.work, b.bin, in_b.work, stretch, sheet.shifts)
    fits_in(stretch, in_a.work.picker, sheet.shifts, stretch.end)
  }
}
