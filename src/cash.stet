// Rounds each period's pay to an amount that can be paid in coins.
part proofs/cash

import ./money { Money }
import ./pay { Pay }
import ./top_ups { PeriodPay }

const coin_cents = 10

// The pay for one checking period, or the sum of several, as it's handed over in cash.
pub type CashPay { pub readonly due: Pay, pub readonly rounding: Money, pub readonly total: Money }
  // It can be paid in ten-cent coins.
  claim @total.units % 10 == 0

  // The bins, breaks, top-up and rounding add up to it.
  claim @due.cents() + @rounding.units == @total.units

pub fn CashPay.new(pay: PeriodPay) -> CashPay {
  claim result.due == pay.due()
  claim -10 < result.rounding.units < 10

  // Rounding never takes anyone below the guarantee.
  claim top_ups.meets_guarantee(result.total.units, pay.days)

  // It goes down just when that's nearer, and still meets the guarantee.
  spec odd_cents = pay.due().cents() % 10
  claim (result.rounding < 0)
    == (0 < odd_cents < 5 and top_ups.meets_guarantee(pay.due().cents() - odd_cents, pay.days))

  due = pay.due()
  nearest_coins = (due.total().units + coin_cents / 2).floor_div(coin_cents)
  guaranteed_coins = top_ups.guaranteed(pay.days).units.ceil_div(coin_cents)
  total = Money.units(max(nearest_coins, guaranteed_coins) * coin_cents)
  CashPay { due, rounding: total - due.total(), total }
}

pub fn CashPay.sum(parts: [CashPay]) -> CashPay {
  claim result.due.bins.units == parts.sum(pay => pay.due.bins.units)
  claim result.due.breaks.units == parts.sum(pay => pay.due.breaks.units)
  claim result.due.top_up.units == parts.sum(pay => pay.due.top_up.units)
  claim result.rounding.units == parts.sum(pay => pay.rounding.units)
  claim result.total.units == parts.sum(pay => pay.total.units)

  proof sum_is_in_coins(parts)
  CashPay {
    due: Pay.sum(parts.map(pay => pay.due)),
    rounding: parts.sum(pay => pay.rounding),
    total: parts.sum(pay => pay.total),
  }
}
