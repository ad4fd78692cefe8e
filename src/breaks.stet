// The paid rest breaks that work earns.
import ./spans { Minutes }
import ./timesheet { Shift }

const minutes_per_break = 10
const eight_hours = 480

// The Employment Relations Act's table of rest breaks, which starts again after each eight hours.
table breaks_within_eight_hours(minutes: Int) -> Int {
  0..=119   => 0
  120..=360 => 1
  else      => 2
}

// A break falls due at two hours, and another after six. Each comes again every eight hours.
pub spec fn rest_due(day_length: Int) -> Int {
  10 * ((day_length + 480 - 120) / 480 + (day_length + 480 - 361) / 480)
}

// A day's length runs from the first start to the last finish.
pub fn break_minutes_for(day_length: Minutes) -> Minutes {
  claim result == rest_due(day_length)

  breaks = 2 * (day_length / eight_hours) + breaks_within_eight_hours(day_length % eight_hours)
  breaks * minutes_per_break
}

// The shift at `at` is in the same stretch of work as the one before it. Here and below, `shifts`
// are in order of picker and then of time.
spec fn joins_stretch(shifts: [Shift], at: Int) -> Bool {
  0 < at < shifts.size
    and shifts[at].picker == shifts[at - 1].picker
    and shifts[at].span.start - shifts[at - 1].span.end < 120
}

spec fn stretch_start(shifts: [Shift], at: Int) -> Int {
  require 0 <= at < shifts.size
  decreases at

  if joins_stretch(shifts, at) { stretch_start(shifts, at - 1) } else { shifts[at].span.start }
}

// The rest that each of a picker's stretches earns from its start to its finish, added up.
pub spec fn rest_earned(picker: Str, shifts: [Shift]) -> Int {
  range_list(0, shifts.size)
    .sum(last => if shifts[last].picker == picker and not joins_stretch(shifts, last + 1) {
      rest_due(shifts[last].span.end - stretch_start(shifts, last))
    } else {
      0
    })
}
