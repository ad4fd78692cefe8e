// The steps from one crew's shifts on one day to a bin's work over the whole timesheet.
part of bins

spec fn minutes_within(span: Span, picker: Str, shifts: [Shift]) -> Int {
  shifts.filter(shift => shift.picker == picker).sum(shift => shift.span.count_shared_with(span))
}

spec fn is_work_within(work: [Work], span: Span, date: Date, shifts: [Shift]) -> Bool {
  (every part in work {
    part.date == date
      and part.minutes > 0
      and part.minutes == minutes_within(span, part.picker, shifts)
  })
    and (every i in 0..work.size {
      every j in 0..i { work[j].picker < work[i].picker }
    })
    and every shift in shifts {
      if minutes_within(span, shift.picker, shifts) > 0 {
        any part in work { part.picker == shift.picker }
      }
    }
}

spec fn is_days_work(work: [Work], bin: Bin, date: Date, shifts: [Shift]) -> Bool {
  has_true_minutes(work, bin, shifts)
    and lists_each_once(work)
    and (every part in work { part.date == date })
    and every shift in shifts {
      if shift.date == date and bin.minutes_from(shift) > 0 {
        any part in work { part.picker == shift.picker }
      }
    }
}

proof fn own_shifts_suffice(bin: Bin, picker: Str, date: Date, shifts: [Shift]) {
  require bin.is_open_on(date)
  claim bin.minutes_by(picker, date, shifts)
    == shifts
      .filter(shift => (shift.crew, shift.date) == (bin.crew, date))
      .filter(shift => shift.picker == picker)
      .sum(shift => shift.span.count_shared_with(bin.span))
}

proof fn minutes_need_a_shift(bin: Bin, picker: Str, date: Date, shifts: [Shift]) {
  claim bin.minutes_by(picker, date, shifts) >= 0
  claim (bin.minutes_by(picker, date, shifts) > 0) == any shift in shifts {
    shift.picker == picker and shift.date == date and bin.minutes_from(shift) > 0
  }
}

proof fn one_crew_suffices(work: [Work], bin: Bin, date: Date, shifts: [Shift]) {
  spec crew = shifts.filter(shift => (shift.crew, shift.date) == (bin.crew, date))

  require bin.is_open_on(date), is_work_within(work, bin.span, date, crew)

  claim is_days_work(work, bin, date, shifts)
  claim (work.size > 0) == bin.was_worked_on(date, shifts)

  prove every shift in shifts {
    if shift.date == date and bin.minutes_from(shift) > 0 {
      any part in work { part.picker == shift.picker }
    }
  } by {
    own_shifts_suffice(bin, shift.picker, date, shifts)
  }

  if work.size > 0 { minutes_need_a_shift(bin, work[0].picker, date, shifts) }
}

// `end` is a day number.
spec fn is_work_before(work: [Work], bin: Bin, end: Int, shifts: [Shift]) -> Bool {
  has_true_minutes(work, bin, shifts)
    and lists_each_once(work)
    and (every part in work { time.epoch_day(part.date) < end })
    and every shift in shifts {
      if time.epoch_day(shift.date) < end and bin.minutes_from(shift) > 0 {
        any part in work { part.picker == shift.picker and part.date == shift.date }
      }
    }
}

proof fn crews_share_no_shift(
  a: Bin,
  on_a: Work,
  b: Bin,
  on_b: Work,
  stretch: Span,
  shifts: [Shift],
) {
  require a.crew != b.crew, on_a.picker == on_b.picker
  require stretch.includes(a.span), stretch.includes(b.span)
  claim a.minutes_by(on_a.picker, on_a.date, shifts) + b.minutes_by(on_b.picker, on_b.date, shifts)
    <= minutes_within(stretch, on_a.picker, shifts)
}

// A picker who has finished by `end` has worked no more of a stretch than has passed by then.
proof fn fits_in(stretch: Span, picker: Str, shifts: [Shift], end: Int) {
  require timesheet.is_in_order(shifts)
  require every shift in shifts {
    if shift.picker == picker { min(shift.span.end, stretch.end) <= end }
  }

  decreases shifts.size
  claim minutes_within(stretch, picker, shifts) <= max(min(end, stretch.end) - stretch.start, 0)

  if shifts.last() is some(last) {
    earlier = shifts[..shifts.size - 1]
    fits_in(stretch, picker, earlier, if last.picker == picker { last.span.start } else { end })
  }
}

pub proof fn every_share_has_a_shift(shared: SharedBin, shifts: [Shift]) {
  require shared.follows(shifts)
  claim every share in shared.shares {
    any shift in shifts {
      shift.picker == share.work.picker and shift.date == share.work.date
    }
  }
}

pub proof fn every_share_is_for_an_open_day(shared: SharedBin, shifts: [Shift]) {
  require shared.follows(shifts)
  claim every share in shared.shares { shared.bin.is_open_on(share.work.date) } by {
    minutes_need_a_shift(shared.bin, share.work.picker, share.work.date, shifts)
  }
}
