// Between them, the periods have each day's breaks once.
part of top_ups

proof fn periods_have_each_break(
  picker: Str,
  all_pay: [PeriodPay],
  days: [Workday],
  calendar: Calendar,
) {
  require has_no_period_twice(all_pay)
  require every pay in all_pay {
    identical(
      pay.days,
      days.filter(day => (day.picker, calendar.period_of(day.date)) == (pay.picker, pay.period)),
    )
  }

  require every day in days {
    any pay in all_pay {
      pay.picker == day.picker and pay.period == calendar.period_of(day.date)
    }
  }

  claim all_pay.sum(pay => workdays.rest_for(picker, pay.days)) == workdays.rest_for(picker, days)

  sums.by_key(
    all_pay,
    pay => (pay.picker, pay.period),
    pay => workdays.rest_for(picker, pay.days),
    days,
    day => (day.picker, calendar.period_of(day.date)),
    day => if day.picker == picker { day.break_minutes } else { 0 },
  )
}
