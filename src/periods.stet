// The checking periods, in each of which the hourly guarantee has to be met.
import time { Date }

pub table Length | days: Int {
  day            | 1
  week           | 7
  fortnight      | 14
}

// Periods follow each other without gaps, both before and after the one that begins on `start`.
pub data Calendar { length: Length, start: Date }

// The first and last days of a period, as day numbers.
pub data Period { first: Int, last: Int }

pub fn Period.has(self, date: Date) -> Bool { @first <= date.day_number() <= @last }

pub fn Calendar.period_of(self, date: Date) -> Period {
  claim result.has(date) and result.last - result.first + 1 == @length.days
  claim (result.first - @start.day_number()) % @length.days == 0

  first = date.day_number() - (date.day_number() - @start.day_number()).floor_mod(@length.days)
  Period { first, last: first + @length.days - 1 }
}

pub Period is Shown {
  fn text(self) -> Text {
    first = Date.from_day_number(@first)
    if @first == @last { "{first}" } else { "{first} to {Date.from_day_number(@last)}" }
  }
}
