// What's still owed for each checking period, after what the older calculation paid for it.
part proofs/shortfalls

import ./bins { SharedBin }
import ./money { Money }
import ./past_pay { Payment, Runs }
import ./periods { Calendar, Period }
import ./proofs/sums
import ./timesheet { Timesheet }
import ./top_ups { PeriodPay }

// One picker's pay for a period under the new rules, and what they were paid for it.
pub data Balance { now: PeriodPay, paid: Money }

// This is negative if the older calculation paid more than was due.
pub spec fn Balance.cents_missing(self) -> Int {
  top_ups.cents_earned(@now.days) + @now.top_up.units - @paid.units
}

pub fn Balance.shortfall(self) -> Money {
  claim result.units == max(@cents_missing(), 0)

  // Once it's paid, the picker has had the guarantee for this period.
  claim top_ups.meets_guarantee(@paid.units + result.units, @now.days)

  max(@now.due().total() - @paid, 0)
}

// The part of the shortfall that it takes just to reach the guarantee.
pub fn Balance.below_guarantee(self) -> Money {
  claim 0 <= result.units <= max(@cents_missing(), 0)

  // It's enough, and a cent less wouldn't be.
  claim top_ups.meets_guarantee(@paid.units + result.units, @now.days)
  claim result == 0 or not top_ups.meets_guarantee(@paid.units + result.units - 1, @now.days)

  max(top_ups.guaranteed(@now.days) - @paid, 0)
}

pub fn owed(balances: [Balance]) -> Money {
  // A period that was overpaid takes nothing off what's owed for another.
  claim result.units == balances.sum(balance => max(balance.cents_missing(), 0))

  var total: Money = 0
  for balance in balances { total += balance.shortfall() }
  total
}

pub fn below_guarantee(balances: [Balance]) -> Money {
  balances.sum(balance => balance.below_guarantee())
}

pub spec fn cents_paid(picker: Str, balances: [Balance]) -> Int {
  balances.sum(balance => if balance.now.picker == picker { balance.paid.units } else { 0 })
}

spec fn cents_in(picker: Str, period: Period, payments: [Payment], calendar: Calendar) -> Int {
  payments.sum(
    payment => if (payment.picker, calendar.period_of(payment.date)) == (picker, period) {
      payment.pay.cents()
    } else {
      0
    }
  )
}

fn paid_by_period(payments: [Payment], calendar: Calendar) -> Map<(Text, Period), Money> {
  claim every key: (Text, Period) {
    (result.get(key) else 0).units == cents_in(key.0, key.1, payments, calendar)
  }

  var paid = Map<(Text, Period), Money>()
  for done, payment in payments {
    invariant every key: (Text, Period) {
      (paid.get(key) else 0).units == cents_in(key.0, key.1, payments[..done], calendar)
    }

    paid.get_or_insert((payment.picker, calendar.period_of(payment.date)), 0) += payment.pay.total()
  }

  paid
}

pub fn from_runs(
  pay: [PeriodPay],
  runs: Runs,
  sheet: Timesheet,
  shared_bins: [SharedBin],
  calendar: Calendar,
) -> List<Balance> {
  proved require calendar.start == runs.rates.calendar.start
  proved require past_pay.are_for_work(runs.payments, sheet.shifts)
  proved require top_ups.has_no_period_twice(pay)
  proved require every shift in sheet.shifts {
    any now in pay {
      now.picker == shift.picker and now.period == calendar.period_of(shift.date)
    }
  }

  // Every period has one balance, in the same order.
  claim if succeeds { identical(result.map(balance => balance.now), pay) }

  // Over all their periods, a picker is taken to have been paid just what the runs paid them.
  claim if succeeds {
    every picker: Text {
      cents_paid(picker, result) == past_pay.cents_for(picker, runs.payments)
    }
  }

  // A period that holds whole runs was paid their sum.
  claim if succeeds and runs.rates.calendar.length.days <= calendar.length.days {
    every balance in result {
      balance.paid.units
        == cents_in(balance.now.picker, balance.now.period, runs.payments, calendar)
    }
  }

  payments = runs.within(calendar, sheet, shared_bins)
  paid = paid_by_period(payments, calendar)
  balances = pay.map(now => Balance { now, paid: paid[(now.picker, now.period)] })

  prove every picker: Text {
    cents_paid(picker, balances) == past_pay.cents_for(picker, payments)
  } by {
    payments_are_counted(picker, balances, payments, calendar)
  }

  balances
}
