// Who worked in which crew, and when.
part proofs/timesheet

import time { Date }
import ./spans { Minute, Span }

// Unbroken work in one crew. `midnight` is when its date begins, and `line` is where the
// timesheet's file has it.
pub data Shift { picker: Text, crew: Text, date: Date, midnight: Minute, span: Span, line: Int }
  where midnight <= span.start

// One picker on one date.
pub type PickerDay = (Text, Date)

pub type Timesheet { pub readonly shifts: List<Shift> }
  // No picker is in two crews at once, or twice in one.
  claim every i in 0..@shifts.size {
    every j in 0..i { not clashes(@shifts[j], @shifts[i]) }
  }

  claim is_in_order(@shifts)

// In order of picker, and then of time.
pub spec fn is_in_order(shifts: [Shift]) -> Bool {
  every i in 0..shifts.size {
    every j in 0..i { comes_before(shifts[j], shifts[i]) }
  }
}

pub spec fn comes_before(a: Shift, b: Shift) -> Bool {
  a.picker < b.picker or (a.picker == b.picker and a.span.end <= b.span.start)
}

pub spec fn clashes(a: Shift, b: Shift) -> Bool {
  a.picker == b.picker and a.span.start < b.span.end and b.span.start < a.span.end
}

pub spec fn minutes_in(shifts: [Shift]) -> Int {
  shifts.sum(shift => shift.span.end - shift.span.start)
}

pub data Clash { earlier: Shift, later: Shift }

pub fn Timesheet.new(shifts: [Shift]) -> Timesheet {
  claim if succeeds { is_permutation(result.shifts, shifts) }
  claim if fails Clash { earlier, later } {
    clashes(earlier, later) and shifts.has(earlier) and shifts.has(later)
  }

  sorted = shifts.sorted_by(shift => (shift.picker[..], shift.span.start))
  for at in 1..sorted.size {
    earlier = sorted[at - 1]
    later = sorted[at]
    if earlier.picker == later.picker and later.span.start < earlier.span.end {
      fail Clash { earlier, later }
    }
  }

  Timesheet { shifts: sorted }
}

// Whatever the minute, at most one shift has a picker at work in it.
pub proof fn no_minute_counts_twice(sheet: Timesheet, i: Size, j: Size, minute: Int) {
  require i < sheet.shifts.size, j < sheet.shifts.size
  require sheet.shifts[i].picker == sheet.shifts[j].picker
  require sheet.shifts[i].span.covers(minute), sheet.shifts[j].span.covers(minute)

  claim i == j
}

// The proof only matches its groups with the code's if both name the same function.
fn picker_of(shift: Shift) -> Str { shift.picker }

// Returns each picker's shifts, in order of picker.
pub fn by_picker(shifts: [Shift]) -> List<[Shift]> {
  proved require is_in_order(shifts)
  claim every group in result {
    group.size > 0 and identical(group, shifts.filter(shift => shift.picker == group[0].picker))
  }

  claim every shift in shifts {
    any group in result { group[0].picker == shift.picker }
  }

  claim every i in 0..result.size {
    every j in 0..i { result[j][0].picker < result[i][0].picker }
  }

  proof one_group_each(shifts)
  shifts.chunks_by(picker_of)
}
