// What follows from the order of a timesheet.
part of timesheet

// Ordered shifts have all of a picker's together, so each picker has just one group.
proof fn one_group_each(shifts: [Shift]) {
  require is_in_order(shifts)
  decreases shifts.size

  spec groups = shifts.chunks_by(picker_of)
  claim every group in groups {
    identical(group, shifts.filter(shift => shift.picker == group[0].picker))
  }

  claim every shift in shifts {
    any group in groups { group[0].picker == shift.picker }
  }

  claim every i in 0..groups.size {
    every j in 0..i { groups[j][0].picker < groups[i][0].picker }
  }

  if shifts.size > 0 {
    end = groups[0].size
    first = shifts[..end]
    rest = shifts[end..]
    later = rest.chunks_by(picker_of)
    prove identical(groups, [first] + later)
    prove every shift in first { shift.picker == shifts[0].picker }
    prove if end < shifts.size { shifts[end].picker != shifts[0].picker }
    prove every shift in rest { shifts[0].picker < shift.picker }
    one_group_each(rest)
    prove every group in later { rest.has(group[0]) }
    prove every group in later {
      identical(group, shifts.filter(shift => shift.picker == group[0].picker))
    } by {
      filter_join(first, rest, shift => shift.picker == group[0].picker)
      filter_none(first, shift => shift.picker == group[0].picker)
    }

    filter_join(first, rest, shift => shift.picker == first[0].picker)
    filter_all(first, shift => shift.picker == first[0].picker)
    filter_none(rest, shift => shift.picker == first[0].picker)
  }
}
