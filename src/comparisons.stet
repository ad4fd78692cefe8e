// Each picker's whole pay under the new rules, beside what the older calculation paid them.
import ./past_pay { Runs }
import ./pay { Pay }
import ./top_ups { PeriodPay }

pub data Comparison { picker: Text, older: Pay, now: Pay }

// A part is negative if the older calculation paid more of it.
pub fn Comparison.change(self) -> Pay {
  Pay {
    bins: @now.bins - @older.bins,
    breaks: @now.breaks - @older.breaks,
    top_up: @now.top_up - @older.top_up,
  }
}

// `pay` has each picker's periods together.
pub fn by_picker(pay: [PeriodPay], runs: Runs) -> List<Comparison> {
  payments = runs.payments.group_by(payment => payment.picker)
  pay.chunks_by(period => period.picker[..]).map(own => Comparison {
    picker: own[0].picker,
    older: Pay.sum(payments[own[0].picker].map(payment => payment.pay)),
    now: top_ups.due_for(own),
  })
}
