import ./model { Season }
import ./orchards { Roster, Turn }
import ./records
import ./samples { bin, march, rate, shift }

test "breaks are paid at the piece rate, or at the guarantee if that's higher" {
  expect Workday.new("Ana", march(1), 400, 20, 300.00, 24.00).break_pay == 15.00
  expect Workday.new("Ana", march(1), 400, 20, 300.01, 24.00).break_pay == 15.01
  expect Workday.new("Ana", march(1), 400, 20, 100.00, 24.00).break_pay == 8.00
  expect Workday.new("Ana", march(1), 100, 0, 100.00, 24.00).break_pay == 0.00
}

test "a day has the work in every crew, and its stretch includes the gaps" {
  sheet = Timesheet.new([
    shift("Ana", "A", 2, 420, 480),
    shift("Ana", "B", 1, 660, 800),
    shift("Ana", "A", 1, 420, 600),
  ])

  shared = bins.share_all([bin(100.00, "A", 1, 420, 500), bin(60.00, "B", 1, 700, 800)], sheet)
  days = all(sheet, shared, Rates.flat(24.00))
  expect days.map(day => (day.date.day, day.worked, day.break_minutes))
    == [(1, 320, 20), (2, 60, 0)]
  expect days.map(day => "{day.bin_pay} {day.break_pay}") == ["160.00 10.00", "0.00 0.00"]
}

test "a break is paid at that picker's guarantee on its date" {
  sheet = Timesheet.new([
    shift("Ana", "A", 1, 420, 540),
    shift("Ana", "A", 2, 420, 540),
    shift("Ben", "A", 2, 420, 540),
  ])

  rows = [rate(rates.everyone, 1, 24.00), rate(rates.everyone, 2, 27.00), rate("Ben", 1, 30.00)]
  expect all(sheet, [], Rates.new(rows)).map(day => "{day.break_pay}") == ["4.00", "4.50", "5.00"]
}

fn expect_breaks_as_modeled(roster: Roster) {
  orchard = roster.orchard()
  days = all(records.read_timesheet(orchard.shifts_file()), [], Rates.flat(24.00))
  expect days.flat_map(day => List.filled(day.break_minutes / 10, day.date))
    == orchard.break_days(:ana).map(day => orchard.date(day))
}

test "each break that a stretch earns is paid on the date of its minute" (roster: Roster) {
  expect_breaks_as_modeled(roster)
}

test "that holds wherever midnight or a change of the clocks falls" {
  // The 120th and 361st minutes are in gaps, the 600th ends a shift, and the 841st begins one. A
  // second stretch follows.
  turns = [(60, 119), (151, 90), (180, 119), (61, 60), (1, 120), (120, 0)].map(
    ((length, gap)) => Turn { crew: :north, length, gap }
  )
  season = each(Season.clocks_back, Season.clocks_forward)
  expect_breaks_as_modeled(Roster { season, start: each(300..1700), turns })
}
