// The paid rest breaks that work earns.
import ./spans { Minutes }

const minutes_per_break = 10
const eight_hours = 480

// The Employment Relations Act's table of rest breaks, which starts again after each eight hours.
table breaks_within_eight_hours(minutes: Int) -> Int {
  0..=119   => 0
  120..=360 => 1
  else      => 2
}

// A break falls due at two hours, and another after six. Each comes again every eight hours.
pub spec fn rest_due(day_length: Int) -> Int {
  10 * ((day_length + 480 - 120) / 480 + (day_length + 480 - 361) / 480)
}

// A day's length runs from the first start to the last finish.
pub fn break_minutes_for(day_length: Minutes) -> Minutes {
  claim result == rest_due(day_length)

  breaks = 2 * (day_length / eight_hours) + breaks_within_eight_hours(day_length % eight_hours)
  breaks * minutes_per_break
}
