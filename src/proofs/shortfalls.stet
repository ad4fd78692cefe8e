// Between them, a picker's periods have each of their payments once.
part of shortfalls

proof fn payments_are_counted(
  picker: Str,
  balances: [Balance],
  payments: [Payment],
  calendar: Calendar,
) {
  require top_ups.has_no_period_twice(balances.map(balance => balance.now))
  require every balance in balances {
    balance.paid.units == cents_in(balance.now.picker, balance.now.period, payments, calendar)
  }

  require every payment in payments {
    any balance in balances {
      balance.now.picker == payment.picker
        and balance.now.period == calendar.period_of(payment.date)
    }
  }

  claim cents_paid(picker, balances) == past_pay.cents_for(picker, payments)

  sums.by_key(
    balances,
    balance => (balance.now.picker, balance.now.period),
    balance => if balance.now.picker == picker { balance.paid.units } else { 0 },
    payments,
    payment => (payment.picker, calendar.period_of(payment.date)),
    payment => if payment.picker == picker { payment.pay.cents() } else { 0 },
  )
}
