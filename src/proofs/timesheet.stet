// What follows from the order of a timesheet.
part of timesheet

// Ordered shifts have all of a picker's together, so each picker has just one run.
proof fn one_run_each(shifts: [Shift]) {
  require is_in_order(shifts)
  decreases shifts.size

  spec runs = shifts.chunks_by(picker_of)
  claim every run in runs {
    identical(run, shifts.filter(shift => shift.picker == run[0].picker))
  }

  claim every shift in shifts {
    any run in runs { run[0].picker == shift.picker }
  }

  claim every i in 0..runs.size {
    every j in 0..i { runs[j][0].picker < runs[i][0].picker }
  }

  if shifts.size > 0 {
    end = runs[0].size
    first = shifts[..end]
    rest = shifts[end..]
    later = rest.chunks_by(picker_of)
    prove identical(runs, [first] + later)
    prove every shift in first { shift.picker == shifts[0].picker }
    prove if end < shifts.size { shifts[end].picker != shifts[0].picker }
    prove every shift in rest { shifts[0].picker < shift.picker }
    one_run_each(rest)
    prove every run in later { rest.has(run[0]) }
    prove every run in later {
      identical(run, shifts.filter(shift => shift.picker == run[0].picker))
    } by {
      filter_join(first, rest, shift => shift.picker == run[0].picker)
      filter_none(first, shift => shift.picker == run[0].picker)
    }

    filter_join(first, rest, shift => shift.picker == first[0].picker)
    filter_all(first, shift => shift.picker == first[0].picker)
    filter_none(rest, shift => shift.picker == first[0].picker)
  }
}
