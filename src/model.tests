// A slow, plain model of the pay rules, which goes through the records a minute at a time. It's
// written from README.md and NOTES.md, and must call none of the program's code.
//
// A time is what the clock shows, in minutes from the start of day 0, so each day has 1440 of them.
// Money is in cents.
import time { Date }

pub type Picker = ana | ben | cai | dev | eru | fia
pub type Crew = north | south | west

// The records lie around one of these Sundays.
pub table Season | sunday: Str {
  clocks_back    | "2027-04-04"
  clocks_forward | "2027-09-26"
  harvest        | "2027-03-07"
  new_year       | "2028-01-02"
  leap_day       | "2028-02-27"
}

pub table Grade | cents: Int {
  premium       | 5200
  export        | 4550
  local         | 3800
  juice         | 2500
}

pub data Shift { picker: Picker, crew: Crew, start: Int, end: Int }
pub data Bin { grade: Grade, crew: Crew, start: Int, end: Int }

// A new rate for one picker, or a new general rate.
pub data Change { picker: Picker?, day: Int, rate: Int }

// `sunday` says which day is the season's Sunday, and `rate` is the general rate until it changes.
pub data Orchard {
  season: Season,
  sunday: Int,
  shifts: List<Shift>,
  bins: List<Bin>,
  rate: Int,
  changes: List<Change> = [],
}

pub data Share { picker: Picker, day: Int, minutes: Int, cents: Int = 0 }

pub data Pay { bins: Int, breaks: Int, top_up: Int }

pub fn Pay.total(self) -> Int { @bins + @breaks + @top_up }

// A picker's minutes and pay for some days, if those are checked together.
pub data Slip { worked: Int, rest: Int, pay: Pay, guaranteed: Int }

// The hour from 2:00 comes twice on April's first Sunday, and is skipped on September's last.
pub fn Orchard.times_shown(self, minute: Int) -> Int {
  day = minute / 1440
  if minute % 1440 / 60 != 2 or (day - @sunday) % 7 != 0 { return 1 }

  match @date(day) {
    Date { month: 4, day: 1..=7, .. } => 2
    Date { month: 9, day: 24..=30, .. } => 0
    else => 1
  }
}

// A record can only have a time that the clocks show once.
pub fn Orchard.next_plain_time(self, minute: Int) -> Int {
  if @times_shown(minute) == 1 { minute } else { (minute / 60 + 1) * 60 }
}

fn Orchard.minutes_between(self, start: Int, end: Int) -> Int {
  var minutes = 0
  for minute in start..end { minutes += @times_shown(minute) }
  minutes
}

// The days of each period, up to the last that has a shift. One period begins on the day `start`.
pub fn Orchard.periods(self, length: Int, start: Int) -> List<List<Int>> {
  var first = start, periods = List<List<Int>>()
  while first > 0 { first -= length }
  while @shifts.any(shift => shift.start / 1440 >= first) {
    periods.push(List.filled_by(length, at => first + at))
    first += length
  }

  periods
}

fn Orchard.shifts_on(self, day: Int) -> List<Shift> {
  @shifts.filter(shift => shift.start / 1440 == day)
}

// In order of day, and then of name.
pub fn Orchard.shares(self, bin: Bin) -> List<Share> {
  var counts = Map<(Int, Picker), Int>()
  for shift in @shifts.filter(shift => shift.crew == bin.crew) {
    for minute in shift.start..shift.end {
      if bin.start <= minute < bin.end {
        counts.get_or_insert((minute / 1440, shift.picker), 0) += @times_shown(minute)
      }
    }
  }

  var shares = counts.map(((day, picker), minutes) => Share { picker, day, minutes })
  shares.retain(share => share.minutes > 0)
  shares.sort_by(share => (share.day, share.picker.name))

  whole = shares.sum(share => share.minutes)
  for edit share in shares { share.cents = bin.grade.cents * share.minutes / whole }
  var lost = shares.map(share => bin.grade.cents * share.minutes % whole)
  while shares.sum(share => share.cents) < bin.grade.cents {
    var most = 0
    for at in 0..lost.size {
      if lost[at] > lost[most] { most = at }
    }

    shares[most].cents += 1
    lost[most] = 0
  }

  shares
}

fn Orchard.older_share(self, bin: Bin, picker: Picker, day: Int) -> Int {
  if (bin.end - 1) / 1440 != day { return 0 }

  crew = Set.of(@shifts_on(day).filter(shift => shift.crew == bin.crew).map(shift => shift.picker))
  if crew.has(picker) { bin.grade.cents / crew.size } else { 0 }
}

fn Orchard.worked_on(self, picker: Picker, day: Int) -> Int {
  own = @shifts_on(day).filter(shift => shift.picker == picker)
  own.sum(shift => @minutes_between(shift.start, shift.end))
}

// With no picker, this is the general rate.
fn Orchard.rate_on(self, picker: Picker?, day: Int) -> Int {
  begun = @changes.filter(change => change.picker == picker and change.day <= day)
  if begun.max_by(change => change.day) is some(latest) { return latest.rate }
  if picker is none { @rate } else { 0 }
}

fn Orchard.guarantee(self, picker: Picker, day: Int) -> Int {
  max(@rate_on(none, day), @rate_on(picker, day))
}

// What the picker's payslip says of their guarantee.
pub fn Orchard.guarantees(self, picker: Picker, days: [Int]) -> Text {
  var text = "", before: Int? = none
  for day in days.filter(day => @worked_on(picker, day) > 0) {
    rate = @guarantee(picker, day)
    if before is none {
      text.add("${dollars(rate)} an hour")
    } else if before != rate {
      text.add(", then ${dollars(rate)} from {@date(day)}")
    }

    before = rate
  }

  text
}

// The rate that the older calculation is given for a run. If nobody worked in it, any will do.
pub fn Orchard.older_rate(self, run: [Int]) -> Int {
  @rate_on(none, run.first_where(day => not @shifts_on(day).is_empty()) else run[0])
}

// What one run of the older calculation pays for these days.
pub fn Orchard.older_run(self, picker: Picker, days: [Int], rate: Int) -> Pay {
  minutes = days.map(day => @worked_on(picker, day))
  bins = days.sum(day => @bins.sum(bin => @older_share(bin, picker, day)))
  breaks = rate * minutes.sum(worked => worked / 240 * 10) / 60
  Pay { bins, breaks, top_up: max(rate * minutes.sum() / 60 - bins - breaks, 0) }
}

// What the picker was paid for each of `periods`, if the older calculation was run for each of
// `runs`.
pub fn Orchard.paid(self, picker: Picker, periods: [List<Int>], runs: [List<Int>]) -> List<Int> {
  var paid = List.filled(periods.size, 0)
  for run in runs {
    rate = @older_rate(run)
    var rest = @older_run(picker, run, rate).total(), top_ups = List<(Int, Int)>()
    for at, period in periods {
      days = period.filter(day => run.has(day))
      if days.all(day => @worked_on(picker, day) == 0) { continue }

      own = @older_run(picker, days, rate)
      paid[at] += own.bins + own.breaks
      rest -= own.bins + own.breaks
      top_ups.push((at, own.top_up))
    }

    for (at, top_up) in top_ups {
      paid[at] += min(rest, top_up)
      rest -= min(rest, top_up)
    }

    if top_ups.last() is some((at, _)) { paid[at] += rest }
  }

  paid
}

// The day of each break that the picker earns. Their shifts are listed in order of time.
pub fn Orchard.break_days(self, picker: Picker) -> List<Int> {
  var days = List<Int>(), stretch = 0, finish: Int? = none
  for shift in @shifts.filter(shift => shift.picker == picker) {
    var from = shift.start
    if finish is some(end) and @minutes_between(end, shift.start) < 120 {
      from = end
    } else {
      stretch = 0
    }

    for minute in from..shift.end {
      for _ in 0..@times_shown(minute) {
        stretch += 1
        if stretch % 480 is 120 | 361 { days.push(minute / 1440) }
      }
    }

    finish = shift.end
  }

  days
}

// `shares` are those of all the bins, and `break_days` are the picker's.
pub fn Orchard.slip(self, shares: [Share], break_days: [Int], picker: Picker, days: [Int]) -> Slip {
  var worked = 0, rest = 0, bins = 0, breaks = 0, sixtieths = 0
  for day in days {
    day_worked = @worked_on(picker, day)
    if day_worked == 0 { continue }

    day_rest = 10 * break_days.count(break_day => break_day == day)
    day_bins =
      shares.filter(share => share.picker == picker and share.day == day).sum(share => share.cents)

    rate = @guarantee(picker, day)
    sixtieths += rate * (day_worked + day_rest)
    worked += day_worked
    rest += day_rest
    bins += day_bins
    breaks += max((day_bins * day_rest + day_worked - 1) / day_worked, (rate * day_rest + 59) / 60)
  }

  guaranteed = (sixtieths + 59) / 60
  top_up = max(guaranteed - bins - breaks, 0)
  Slip { worked, rest, guaranteed, pay: Pay { bins, breaks, top_up } }
}

pub fn Slip.total_in_cash(self) -> Int {
  due = @pay.total()
  lower = due - due % 10
  if due % 10 >= 5 or lower < @guaranteed { lower + 10 } else { lower }
}

pub fn dollars(cents: Int) -> Text {
  "{if cents < 0 { "-" } else { "" }}{cents.abs() / 100}.{(cents.abs() % 100).zero_pad(2)}"
}

pub fn clock(minutes: Int) -> Text { "{minutes / 60}:{(minutes % 60).zero_pad(2)}" }

pub fn Orchard.date(self, day: Int) -> Date {
  Date.parse(@season.sunday)?.plus_days(day - @sunday) else panic("it's near the season's Sunday")
}

pub fn Orchard.shifts_file(self) -> Text {
  var text = "picker,crew,date,start,end\n"
  for shift in reverse @shifts {
    day = shift.start / 1440
    times = "{clock(shift.start - day * 1440)},{clock(shift.end - day * 1440)}"
    text.add("{shift.picker.name},{shift.crew.name},{@date(day)},{times}\n")
  }

  text
}

pub fn Orchard.bins_file(self) -> Text {
  var text = "bin,grade,crew,date,start,end_date,end\n"
  for ticket, bin in @bins {
    last_day = (bin.end - 1) / 1440
    start = "{@date(bin.start / 1440)},{clock(bin.start % 1440)}"
    end = "{@date(last_day)},{clock(bin.end - last_day * 1440)}"
    text.add("{ticket},{bin.grade.name},{bin.crew.name},{start},{end}\n")
  }

  text
}

pub fn Orchard.rates_file(self) -> Text {
  var text = "picker,from,rate\n"
  for change in @changes {
    name = (change.picker?.name else "").upper_ascii()
    text.add("{name},{@date(change.day)},{dollars(change.rate)}\n")
  }

  "{text},2000-01-01,{dollars(@rate)}\n"
}
