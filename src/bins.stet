// Shares each bin's price by the minutes that people worked on it.
import time { Date }
import ./money { Money, Price }
import ./spans { Minutes, Span }
import ./timesheet { Shift, Timesheet }

// A bin may be left part full overnight. `line` is where the bins' file has it.
pub data Bin {
  ticket: Text,
  grade: Text,
  price: Price,
  crew: Text,
  first_day: Date,
  last_day: Date,
  span: Span,
  line: Int,
} where first_day <= last_day

// One picker's work on one bin in one day.
pub data Work { picker: Text, date: Date, minutes: Minutes }
pub data Share { work: Work, amount: Money }

pub type SharedBin { pub readonly bin: Bin, pub readonly shares: List<Share> }
  // The shares add up to the price, to the cent.
  claim @shares.sum(share => share.amount.units) == @bin.price.units

  // Each is less than a cent from its exact part of the price.
  claim every share in @shares {
    is_in_proportion(share, @bin.price, @shares.sum(other => other.work.minutes))
  }

pub spec fn is_in_proportion(share: Share, price: Price, all_minutes: Int) -> Bool {
  cents = share.amount.units
  cents >= 0
    and (cents - 1) * all_minutes < price.units * share.work.minutes < (cents + 1) * all_minutes
}

fn SharedBin.new(bin: Bin, work: [Work]) -> SharedBin {
  require work.any(part => part.minutes > 0)
  claim result.bin == bin and result.shares.map(share => share.work) == work

  price: Money = bin.price
  amounts = price.split_by_weights(work.map(part => Int(part.minutes))) else never
  SharedBin {
    bin,
    shares: List.filled_by(work.size, at => Share { work: work[at], amount: amounts[at] }),
  }
}

// Each crew's shifts on each day, in order of picker.
type Crews = Map<(Text, Date), List<Shift>>

fn work_on(bin: Bin, date: Date, crews: Crews) -> List<Work> {
  shifts = crews.get((bin.crew, date)) else return []
  var work = List<Work>()
  for own in shifts.chunks_by(shift => shift.picker[..]) {
    minutes = own.sum(shift => Int(shift.span.minutes_shared_with(bin.span)))
    if minutes > 0 { work.push(Work { picker: own[0].picker, date, minutes }) }
  }

  work
}

pub data NobodyWorked { bin: Bin, date: Date }

// Someone has to have worked on the bin on both its first day and its last. Otherwise a mistyped
// date could spread its price over weeks of other work.
fn share(bin: Bin, crews: Crews) -> SharedBin {
  claim if succeeds { result.bin == bin }

  for date in [bin.first_day, bin.last_day] {
    if work_on(bin, date, crews).is_empty() { fail NobodyWorked { bin, date } }
  }

  days = bin.first_day.through(bin.last_day)
  SharedBin.new(bin, days.flat_map(date => work_on(bin, date, crews)))
}

pub fn share_all(bins: [Bin], sheet: Timesheet) -> List<SharedBin> {
  // Every bin is shared, once.
  claim if succeeds { result.map(shared => shared.bin) == bins }

  crews = sheet.shifts.group_by(shift => (shift.crew, shift.date))
  bins.map(bin => share(bin, crews))
}
