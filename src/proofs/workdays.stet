// Between them, the days have every share and every shift once.
part of workdays

proof fn bin_is_paid_out(days: [Workday], shared: SharedBin, shifts: [Shift]) {
  require has_each_day_once(days, shifts), shared.follows(shifts)
  claim days.sum(day => cents_for((day.picker, day.date), shared.shares)) == shared.bin.price.units

  // Every share comes from a shift, so it has a day to be paid on.
  bins.every_share_has_a_shift(shared, shifts)
  sums.by_key(
    days,
    day => (day.picker, day.date),
    day => cents_for((day.picker, day.date), shared.shares),
    shared.shares,
    share => (share.work.picker, share.work.date),
    share => share.amount.units,
  )
}

proof fn bins_are_paid_out(days: [Workday], shared_bins: [SharedBin], shifts: [Shift]) {
  require has_each_day_once(days, shifts), every shared in shared_bins { shared.follows(shifts) }
  require every day in days {
    day.bin_pay.units == cents_from_bins((day.picker, day.date), shared_bins)
  }

  claim days.sum(day => day.bin_pay.units) == shared_bins.sum(shared => shared.bin.price.units)

  prove every shared in shared_bins {
    shared.bin.price.units == days.sum(day => cents_for((day.picker, day.date), shared.shares))
  } by {
    bin_is_paid_out(days, shared, shifts)
  }

  sum_by_rows_or_columns(
    days,
    shared_bins,
    (day, shared) => cents_for((day.picker, day.date), shared.shares),
    day => day.bin_pay.units,
    shared => shared.bin.price.units,
  )
}

// Any choice of days has just the minutes of the shifts on those days.
pub proof fn shifts_are_counted(
  days: [Workday],
  shifts: [Shift],
  is_chosen: fn(PickerDay) -> Bool,
) {
  require has_each_day_once(days, shifts)
  require every day in days {
    day.is_made_of(shifts.filter(shift => (shift.picker, shift.date) == (day.picker, day.date)))
  }

  claim days.filter(day => is_chosen((day.picker, day.date))).sum(day => day.worked)
    == timesheet.minutes_in(shifts.filter(shift => is_chosen((shift.picker, shift.date))))

  sums.by_key(
    days,
    day => (day.picker, day.date),
    day => if is_chosen((day.picker, day.date)) { day.worked } else { 0 },
    shifts,
    shift => (shift.picker, shift.date),
    shift => if is_chosen((shift.picker, shift.date)) {
      shift.span.end - shift.span.start
    } else {
      0
    },
  )
  filter_sum(days, day => is_chosen((day.picker, day.date)), day => day.worked)
  filter_sum(
    shifts,
    shift => is_chosen((shift.picker, shift.date)),
    shift => shift.span.end - shift.span.start,
  )
}
