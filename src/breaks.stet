// The paid rest breaks that each stretch of work earns, and the dates that they belong to.
part proofs/breaks

import ./proofs/sums
import ./spans { Minutes }
import ./timesheet { PickerDay, Shift, Timesheet }

const minutes_per_break = 10
const eight_hours = 480
const gap_that_ends_stretch = 120

// The Employment Relations Act's table of rest breaks, which starts again after each eight hours.
table breaks_within_eight_hours(minutes: Int) -> Int {
  0..=119   => 0
  120..=360 => 1
  else      => 2
}

// A break falls due at two hours, and another after six. Each comes again every eight hours.
spec fn rest_due(length: Int) -> Int {
  10 * ((length + 480 - 120) / 480 + (length + 480 - 361) / 480)
}

// A stretch's length runs from its start to its finish, with the gaps in between.
fn break_minutes_for(length: Minutes) -> Minutes {
  claim result == rest_due(length)

  breaks = 2 * (length / eight_hours) + breaks_within_eight_hours(length % eight_hours)
  breaks * minutes_per_break
}

// The shift at `at` is in the same stretch of work as the one before it. Here and below, `shifts`
// are in order of picker and then of time.
spec fn joins_stretch(shifts: [Shift], at: Int) -> Bool {
  0 < at < shifts.size
    and shifts[at].picker == shifts[at - 1].picker
    and shifts[at].span.start - shifts[at - 1].span.end < 120
}

spec fn stretch_start(shifts: [Shift], at: Int) -> Int {
  require 0 <= at < shifts.size
  decreases at

  if joins_stretch(shifts, at) { stretch_start(shifts, at - 1) } else { shifts[at].span.start }
}

// The rest that each of a picker's stretches earns from its start to its finish, added up.
pub spec fn rest_earned(picker: Str, shifts: [Shift]) -> Int {
  range_list(0, shifts.size)
    .sum(last => if shifts[last].picker == picker and not joins_stretch(shifts, last + 1) {
      rest_due(shifts[last].span.end - stretch_start(shifts, last))
    } else {
      0
    })
}

// Where the minutes that go with a shift's date end. A gap in a stretch stays on the earlier date
// until midnight.
spec fn counted_until(shifts: [Shift], at: Int) -> Int {
  require 0 <= at < shifts.size

  end = shifts[at].span.end
  if joins_stretch(shifts, at + 1) and end < shifts[at + 1].midnight {
    shifts[at + 1].midnight
  } else {
    end
  }
}

// The rest that's earned by the minutes that go with one shift's date.
spec fn rest_with(shifts: [Shift], at: Int) -> Int {
  require 0 <= at < shifts.size

  start = stretch_start(shifts, at)
  from = if joins_stretch(shifts, at) { counted_until(shifts, at - 1) } else { start }
  rest_due(counted_until(shifts, at) - start) - rest_due(from - start)
}

// The rest that belongs to a picker's date, counting the first `count` shifts.
pub spec fn rest_on(day: PickerDay, shifts: [Shift], count: Int) -> Int {
  require count <= shifts.size

  range_list(0, count)
    .sum(at => if (shifts[at].picker, shifts[at].date) == day { rest_with(shifts, at) } else { 0 })
}

fn is_one_stretch(earlier: Shift, later: Shift) -> Bool {
  earlier.picker == later.picker and later.span.start - earlier.span.end < gap_that_ends_stretch
}

// Returns the minutes of paid rest for each picker and date that the timesheet has.
pub fn rest_by_day(sheet: Timesheet) -> Map<PickerDay, Int> {
  claim every day: PickerDay {
    (result.get(day) else 0) == rest_on(day, sheet.shifts, sheet.shifts.size)
  }

  shifts = sheet.shifts
  var rest = Map<PickerDay, Int>(), start = 0, counted = 0
  for at, shift in shifts {
    invariant every day: PickerDay { (rest.get(day) else 0) == rest_on(day, shifts, at) }
    invariant if at > 0 {
      start == stretch_start(shifts, at - 1)
        and counted == rest_due(counted_until(shifts, at - 1) - start)
    }

    if at == 0 or not is_one_stretch(shifts[at - 1], shift) {
      start = shift.span.start
      counted = 0
    }

    // If the stretch goes on, any of the gap that's before midnight is still on this date.
    until = if shifts.get(at + 1) is some(next) and is_one_stretch(shift, next) {
      max(shift.span.end, next.midnight)
    } else {
      shift.span.end
    }

    earned = break_minutes_for(until - start)
    rest.get_or_insert((shift.picker, shift.date), 0) += earned - counted
    counted = earned
  }

  rest
}
