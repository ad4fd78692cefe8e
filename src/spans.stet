// Stretches of time, in whole minutes.

// Minutes since the start of 1970 in UTC. The range covers every date that can be written.
pub type Minute = Int where -5_000_000_000 <= it <= 5_000_000_000
pub type Minutes = Int where 0 <= it <= 10_000_000_000

// A span leaves out its end, so one span may start at the minute when another ends.
pub data Span { start: Minute, end: Minute } where start < end

pub spec fn Span.covers(self, minute: Int) -> Bool { @start <= minute < @end }

pub spec fn Span.includes(self, other: Span) -> Bool { @start <= other.start and other.end <= @end }

// Goes through this span a minute at a time, and counts those that the other covers too.
pub spec fn Span.count_shared_with(self, other: Span) -> Int {
  claim result == max(min(@end, other.end) - max(@start, other.start), 0)

  proof count_covered(other, @start, @end)

  range_list(@start, @end).count(minute => other.covers(minute))
}

proof fn count_covered(span: Span, start: Int, end: Int) {
  decreases max(end - start, 0)
  claim range_list(start, end).count(minute => span.covers(minute))
    == max(min(end, span.end) - max(start, span.start), 0)

  if start < end { count_covered(span, start, end - 1) }
}

pub fn Span.minutes(self) -> Minutes { @end - @start }

pub fn Span.minutes_shared_with(self, other: Span) -> Minutes {
  claim result == @count_shared_with(other)
  claim result <= @minutes() and result <= other.minutes()
  claim (result > 0) == (@start < other.end and other.start < @end)

  max(min(@end, other.end) - max(@start, other.start), 0)
}

test "shared minutes are those that both spans cover" {
  span = Span { start: 3, end: 6 }
  start = each(0..9)
  other = Span { start, end: start + each(1..9) }
  expect span.minutes_shared_with(other)
    == [3, 4, 5].count(minute => other.start <= minute < other.end)
}
