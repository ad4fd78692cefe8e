// Lays out what the commands print.
import unicode { Align }
import ./bins { SharedBin }
import ./cash { CashPay }
import ./comparisons { Comparison }
import ./money { Money }
import ./pay { Pay }
import ./periods { Length }
import ./shortfalls { Balance }
import ./top_ups { PeriodPay }
import ./workdays { Workday }

// A table whose first columns hold words, and the rest numbers.
fn columns(rows: [List<Text>], word_columns: Int) -> Text {
  alignments =
    List.filled_by(rows[0].size, at => if at < word_columns { Align.left } else { :right })
  unicode.format_table(rows, alignments)
}

// An amount of pay, and the heading of the column that it goes in.
data Amount { heading: Str, money: Money }

fn parts(pay: Pay) -> List<Amount> {
  [
    Amount { heading: "Bins", money: pay.bins },
    Amount { heading: "Breaks", money: pay.breaks },
    Amount { heading: "Top-up", money: pay.top_up },
  ]
}

fn total(money: Money) -> Amount { Amount { heading: "Total", money } }

fn amounts(pay: Pay) -> List<Amount> { parts(pay) + [total(pay.total())] }

fn headings(amounts: [Amount]) -> List<Text> { amounts.map(amount => copy amount.heading) }

fn cells(amounts: [Amount]) -> List<Text> { amounts.map(amount => "{amount.money}") }

pub fn share_list(shared_bins: [SharedBin]) -> Text {
  var rows: List<List<Text>> = [["Bin", "Grade", "Picker", "Date", "Minutes", "Share", "Price"]]
  for shared in shared_bins {
    bin = shared.bin
    for at, share in shared.shares {
      work = share.work
      var row: List<Text> = [
        bin.ticket,
        bin.grade,
        work.picker,
        "{work.date}",
        "{work.minutes}",
        "{share.amount}",
      ]

      // The price goes beside the bin's last share, as their total.
      if at == shared.shares.size - 1 { row.push("{bin.price}") }
      rows.push(row)
    }
  }

  columns(rows, 4)
}

// `pay` has each picker's periods together, and in order.
pub fn payslips(pay: [PeriodPay], length: Length, in_cash: Bool) -> Text {
  amounts_for = if in_cash { cash_amounts } else { exact_amounts }
  by_picker = pay.chunks_by(period => period.picker[..])
  by_picker.map(own => payslip(own, length, amounts_for)).join("\n")
}

fn exact_amounts(periods: [PeriodPay]) -> List<Amount> { amounts(top_ups.due_for(periods)) }

fn cash_amounts(periods: [PeriodPay]) -> List<Amount> {
  pay = CashPay.sum(periods.map(period => CashPay.new(period)))
  parts(pay.due) + [Amount { heading: "Rounding", money: pay.rounding }, total(pay.total)]
}

// `amounts_for` gives the amounts for some periods together.
fn payslip(own: [PeriodPay], length: Length, amounts_for: fn([PeriodPay]) -> List<Amount>) -> Text {
  gross = amounts_for(own)
  var rows: List<List<Text>> = [["Date", "Worked", "Rest"] + headings(gross)]
  for at, pay in own {
    // A top-up belongs to a whole period, so the days of a longer one are listed without it.
    if length != :day {
      for day in pay.days {
        rows.push(["  {day.date}"] + time_cells([day]) + ["{day.bin_pay}", "{day.break_pay}"])
      }
    }

    rows.push(["{pay.period}"] + time_cells(pay.days) + cells(amounts_for(own[at..=at])))
  }

  days = own.flat_map(pay => pay.days)
  rows.push(["Gross pay"] + time_cells(days) + cells(gross))

  terms = "Guaranteed {guarantees(days)}, checked each {length.name}"
  "Payslip for {own[0].picker}\n{terms}\n{columns(rows, 1)}"
}

// The first day's guarantee, and then each change.
fn guarantees(days: [Workday]) -> Text {
  by_rate = days.chunks_by(day => day.rate)
  changes = by_rate[1..].map(group => ", then ${group[0].rate} from {group[0].date}")
  "${days[0].rate} an hour{changes.join("")}"
}

fn time_cells(days: [Workday]) -> List<Text> {
  [hours(days.sum(day => Int(day.worked))), hours(days.sum(day => Int(day.break_minutes)))]
}

fn hours(minutes: Int) -> Text { "{minutes / 60}:{(minutes % 60).zero_pad(2)}" }

pub fn comparison_list(comparisons: [Comparison]) -> Text {
  var rows: List<List<Text>> = [["Picker", ""] + headings(amounts(Pay {}))]
  for comparison in comparisons {
    rows.push([comparison.picker, "older"] + cells(amounts(comparison.older)))
    rows.push(["", "new"] + cells(amounts(comparison.now)))
    rows.push(["", "change"] + cells(amounts(comparison.change())))
  }

  columns(rows, 2)
}

// `balances` has each picker's periods together.
pub fn shortfall_list(balances: [Balance]) -> Text {
  underpaid = balances.filter(balance => balance.shortfall() > 0)
  if underpaid.is_empty() { return "No shortfalls.\n" }

  var rows: List<List<Text>> = [["Picker", "Period", "Paid", "Due", "Owed", "Below guarantee"]]
  for own in underpaid.chunks_by(balance => balance.now.picker[..]) {
    for balance in own {
      now = balance.now
      rows.push(
        [now.picker, "{now.period}", "{balance.paid}", "{now.due().total()}"]
          + owed_cells([balance])
      )
    }

    rows.push([own[0].now.picker, "total", "", ""] + owed_cells(own))
  }

  rows.push(["Everyone", "total", "", ""] + owed_cells(underpaid))
  columns(rows, 2)
}

fn owed_cells(balances: [Balance]) -> List<Text> {
  ["{shortfalls.owed(balances)}", "{shortfalls.below_guarantee(balances)}"]
}
