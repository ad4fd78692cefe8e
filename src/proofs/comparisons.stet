// Between them, a picker's periods have each of their payments once.
part of comparisons

proof fn payments_are_counted(
  picker: Str,
  comparisons: [Comparison],
  payments: [Payment],
  calendar: Calendar,
) {
  require top_ups.has_no_period_twice(comparisons.map(compared => compared.now))
  require every compared in comparisons {
    compared.paid.units == cents_in(compared.now.picker, compared.now.period, payments, calendar)
  }

  require every payment in payments {
    any compared in comparisons {
      compared.now.picker == payment.picker
        and compared.now.period == calendar.period_of(payment.date)
    }
  }

  claim cents_paid(picker, comparisons) == past_pay.cents_for(picker, payments)

  sums.by_key(
    comparisons,
    compared => (compared.now.picker, compared.now.period),
    compared => if compared.now.picker == picker { compared.paid.units } else { 0 },
    payments,
    payment => (payment.picker, calendar.period_of(payment.date)),
    payment => if payment.picker == picker { payment.pay.cents() } else { 0 },
  )
}
