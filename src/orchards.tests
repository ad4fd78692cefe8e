// Turns a generated plan into valid records for the model.
import random
import ./model { Bin, Change, Crew, Grade, Orchard, Picker, Season, Shift }

type Gap = Int where 0 <= it <= 200
type Stint = Int where 1 <= it <= 500
type Cents = Int where 1 <= it <= 6000
type DaysOff = Int where 0 <= it <= 15

// `sunday` chooses which of the days is the season's Sunday, so that it's never a day off.
pub data Plan { season: Season, sunday: u8, days: Days, rate: Cents }
type Days = List<Day> where it.size <= 16

// A day of work, and the days off that follow it.
data Day { steps: Steps, days_off: DaysOff }
type Steps = List<Step> where it.size <= 14

// A picker's next shift on a day, and the bins that are begun during it.
data Step { picker: Picker, crew: Crew, gap: Gap, length: Stint, bins: NewBins }

// A bin that runs on is finished with one of its crew's later shifts, up to seven days on, which
// that number chooses.
data NewBin { grade: Grade, offset: u16, length: Stint, runs_on: u8? }
type NewBins = List<NewBin> where it.size <= 3

pub fn Plan.orchard(self) -> Orchard {
  sunday = @days[..Int(@sunday) % max(@days.size, 1)].sum(day => 1 + day.days_off)
  var orchard = Orchard { season: @season, sunday, shifts: [], bins: [], rate: @rate }
  var begun = List<(Shift, NewBin)>(), midnight = 0
  for day in @days {
    var free_from = List.filled(Picker.all.size, midnight)
    for step in day.steps {
      start = orchard.next_plain_time(free_from[Int(step.picker)] + step.gap)
      if start >= midnight + 1440 { continue }
      end = orchard.next_plain_time(min(start + step.length, midnight + 1440))
      free_from[Int(step.picker)] = end

      shift = Shift { picker: step.picker, crew: step.crew, start, end }
      orchard.shifts.push(shift)
      for bin in step.bins { begun.push((shift, bin)) }
    }

    midnight += (1 + day.days_off) * 1440
  }

  orchard.bins = begun.map(((shift, bin)) => bin.begun_in(shift, orchard))
  orchard
}

fn NewBin.begun_in(self, shift: Shift, orchard: Orchard) -> Bin {
  chosen = shift.start + Int(@offset) % (shift.end - shift.start)
  start = if orchard.times_shown(chosen) == 1 { chosen } else { shift.start }
  end = if @runs_on is some(choice) {
    later = orchard.shifts.filter(
      other => other.crew == shift.crew
        and other.end > start
        and other.start / 1440 - start / 1440 <= 7
    )
    later[Int(choice) % later.size].end
  } else {
    orchard.next_plain_time(min(start + @length, (start / 1440 + 1) * 1440))
  }

  Bin { grade: @grade, crew: shift.crew, start, end }
}

// A rate that starts within three days of the shift that `near` chooses.
pub data NewRate { picker: Picker?, near: u8, days_later: Nearby, rate: Cents }
type Nearby = Int where -3 <= it <= 3

pub fn with_rates(take orchard: Orchard, new_rates: [NewRate]) -> Orchard {
  // A second rate for the same picker and day is a wrong record, so here it replaces the first.
  var rates = Map<(Picker?, Int), Int>()
  for new in new_rates {
    shift = orchard.shifts.get(Int(new.near) % max(orchard.shifts.size, 1))
    rates[(new.picker, (shift?.start else 0) / 1440 + new.days_later)] = new.rate
  }

  Orchard { ..orchard, changes: rates.map(((picker, day), rate) => Change { picker, day, rate }) }
}

// Enough to change the general rate every few days, and most pickers' own.
pub fn many_rates() -> List<NewRate> {
  var rng = random.new(1)
  List.filled_by(24, at => NewRate {
    picker: if at % 3 == 0 { none } else { Picker.all[rng.below(Picker.all.size)] },
    near: u8(rng.below(256)),
    days_later: 0,
    rate: 800 + rng.below(2000),
  })
}

// Sixteen full days in a row, since generated plans tend to be small.
pub fn busy_plan(season: Season) -> Plan {
  var rng = random.new(u64(Int(season)))
  days =
    List.filled_by(16, _ => Day { steps: List.filled_by(14, _ => any_step(edit rng)), days_off: 0 })
  Plan { season, sunday: 8, days, rate: 1195 }
}

fn any_step(edit rng: random.Rng) -> Step {
  Step {
    picker: Picker.all[rng.below(Picker.all.size)],
    crew: Crew.all[rng.below(Crew.all.size)],
    gap: rng.below(201),
    length: 1 + rng.below(500),
    bins: List.filled_by(rng.below(3), _ => NewBin {
      grade: Grade.all[rng.below(Grade.all.size)],
      offset: u16(rng.below(200)),
      length: 1 + rng.below(500),
      runs_on: if rng.chance(0.3) { u8(rng.below(12)) } else { none },
    }),
  }
}

// Ana's work round the clock, from `start` minutes into the Saturday before the season's Sunday.
pub data Roster { season: Season, start: Start, turns: Turns }
type Start = Int where 0 <= it < 2880
type Turns = List<Turn> where it.size <= 12
pub data Turn { crew: Crew, length: Stint, gap: Gap }

pub fn Roster.orchard(self) -> Orchard {
  var orchard = Orchard { season: @season, sunday: 1, shifts: [], bins: [], rate: 2400 }
  var next: Int = @start
  for turn in @turns {
    var start = orchard.next_plain_time(next)
    finish = orchard.next_plain_time(start + turn.length)
    while start < finish {
      end = min(finish, (start / 1440 + 1) * 1440)
      orchard.shifts.push(Shift { picker: :ana, crew: turn.crew, start, end })
      start = end
    }

    next = finish + turn.gap
  }

  orchard
}
