// Between them, a picker's dates have each break of their stretches once.
part of breaks

// The first `count` shifts have all the breaks of the stretches that they finish, and those so far
// of one that goes on.
proof fn shifts_have_each_break(picker: Str, shifts: [Shift], count: Int) {
  require 0 <= count <= shifts.size
  decreases count

  claim range_list(0, count)
      .sum(at => if shifts[at].picker == picker { rest_with(shifts, at) } else { 0 })
    == range_list(0, count)
        .sum(last => if shifts[last].picker == picker and not joins_stretch(shifts, last + 1) {
          rest_due(shifts[last].span.end - stretch_start(shifts, last))
        } else {
          0
        })
      + if joins_stretch(shifts, count) and shifts[count].picker == picker {
        rest_due(counted_until(shifts, count - 1) - stretch_start(shifts, count - 1))
      } else {
        0
      }

  if count > 0 { shifts_have_each_break(picker, shifts, count - 1) }
}

pub proof fn days_have_each_break<D: Exact>(
  picker: Str,
  days: [D],
  key: fn(D) -> PickerDay,
  rest: fn(D) -> Int,
  shifts: [Shift],
) {
  require every i in 0..days.size {
    every j in 0..i { key(days[i]) != key(days[j]) }
  }

  require every shift in shifts {
    any day in days { key(day) == (shift.picker, shift.date) }
  }

  require every day in days { rest(day) == rest_on(key(day), shifts, shifts.size) }

  claim days.sum(day => if key(day).0 == picker { rest(day) } else { 0 })
    == rest_earned(picker, shifts)

  shifts_have_each_break(picker, shifts, shifts.size)
  sums.by_key(
    days,
    day => some(key(day)),
    day => if key(day).0 == picker { rest(day) } else { 0 },
    range_list(0, shifts.size),
    at => shifts.get(at).map(shift => (shift.picker, shift.date)),
    at => if 0 <= at < shifts.size and shifts[at].picker == picker {
      rest_with(shifts, at)
    } else {
      0
    },
  )
}
