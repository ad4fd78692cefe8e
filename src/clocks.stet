// Turns the times on New Zealand's clocks into minutes that really passed.
import time { Date, TimeOfDay }
import tzdata
import zone { LocalTime, Zone }
import ./spans { Minute }

pub type LocalClock { zone: Zone }

pub fn LocalClock.new() -> LocalClock {
  LocalClock { zone: tzdata.load("Pacific/Auckland") else panic("tzdata has New Zealand") }
}

// The minute when a date begins.
pub fn LocalClock.midnight(self, date: Date) -> Minute {
  @zone.start_of_day(date).seconds().floor_div(60)
}

// An hour comes twice when the clocks go back, and is skipped when they go forward.
pub type BadTime = unreadable | came_twice | skipped

// `text` is a time such as 7:30 or 07:30, or else 24:00 for the end of the date.
pub fn LocalClock.minute(self, date: Date, text: Str) -> Minute {
  local = local_time(date, text) else fail BadTime.unreadable
  match @zone.to_moment(local) {
    :unique(moment) => moment.seconds().floor_div(60)
    :ambiguous(_, _) => fail BadTime.came_twice
    :skipped(_, _) => fail BadTime.skipped
  }
}

fn local_time(date: Date, text: Str) -> LocalTime? {
  (hours, some(minutes)) = text.cut(':') else return none
  if hours.size > 2 or minutes.size != 2 { return none }
  if text == "24:00" {
    return LocalTime { date: try date.plus_days(1), time: TimeOfDay.from_ms_since_midnight(0) }
  }

  LocalTime {
    date,
    time: try TimeOfDay.of(try hours.parse_digits(10), try minutes.parse_digits(10), 0),
  }
}
