// What `compare` and `shortfalls` print.
import server/scenarios { run_command, write_file }
import ../samples { march }
import ./tool { bin_tickets, expect_report, shifts, with_tool, write_hours, write_records }

// The general rate rises on a Thursday, and Cai has a higher one.
fn write_rise_in_mid_week() {
  write_records(
    [
      "Ana,N,2027-03-31,7:00,8:00", "Ana,N,2027-04-01,7:00,8:00", "Ben,N,2027-04-02,7:00,11:00",
      "Ana,N,2027-04-05,7:00,8:00", "Cai,N,2027-04-05,7:00,8:00",
    ],
    ["1,juice,N,2027-04-02,7:00,11:00,"],
  )
  write_file(
    "rates",
    "from,rate,picker\n2027-03-31,24.00,\n2027-04-01,27.00,\n2027-03-31,30.00,Cai\n",
  )
}

test "compare sets each part of the pay beside the older calculation's" with scenarios {
  report = """
    Picker            Bins  Breaks  Top-up   Total
    Ana     older    78.00    4.00   62.00  144.00
            new     143.00    4.77   24.00  171.77
            change   65.00    0.77  -38.00   27.77
    Ben     older    78.00    0.00    0.00   78.00
            new      13.00    0.00    0.00   13.00
            change  -65.00    0.00    0.00  -65.00
    """

  with_tool(() => expect_report("compare shifts bins --rate 24", report))
}

test "shortfalls are listed by period, and an overpayment offsets nothing" with scenarios {
  // The older calculation overpays Ana on the 3rd, when she leaves Ben to fill a bin alone.
  report = """
    Picker    Period        Paid     Due   Owed  Below guarantee
    Ana       2027-03-01  120.00  147.77  27.77             4.00
    Ana       total                       27.77             4.00
    Ben       2027-03-03   26.00   52.00  26.00             0.00
    Ben       total                       26.00             0.00
    Everyone  total                       53.77             4.00
    """

  with_tool(() => {
    write_file(
      "shifts",
      "{shifts}\nAna,North,2027-03-03,07:00,07:05\nBen,North,2027-03-03,07:00,08:00",
    )
    write_file("bins", "{bin_tickets}\n4,premium,North,2027-03-03,07:05,08:00")
    expect_report("shortfalls shifts bins --rate 24 --older-period day", report)
  })
}

test "a picker who was paid in full has no shortfall" with scenarios {
  with_tool(() => {
    write_file("shifts", "picker,crew,date,start,end\nAna,North,2027-03-01,07:00,08:00")
    write_file("bins", "bin,grade,crew,date,start,end")
    expect_report("shortfalls shifts bins --rate 24", "No shortfalls.")
  })
}

test "a top-up that a weekly run never paid is owed" with scenarios {
  report = """
    Picker    Period      Paid    Due   Owed  Below guarantee
    Ana       2027-03-02  0.00  24.00  24.00            24.00
    Ana       total                    24.00            24.00
    Everyone  total                    24.00            24.00
    """

  with_tool(() => {
    write_hours([1, 2], bin_day: 1)
    expect_report("shortfalls shifts bins --rate 24", report)
    expect_report("shortfalls shifts bins --rate 24 --older-period day", "No shortfalls.")
  })
}

test "a run's top-up goes to its earliest poor days" with scenarios {
  report = """
    Picker    Period       Paid    Due   Owed  Below guarantee
    Ana       2027-03-01  20.00  24.00   4.00             4.00
    Ana       2027-03-03   0.00  24.00  24.00            24.00
    Ana       total                     28.00            28.00
    Everyone  total                     28.00            28.00
    """

  with_tool(() => {
    write_hours([1, 2, 3, 8], bin_day: 2)
    expect_report("shortfalls shifts bins --rate 24", report)
  })
}

test "a run's odd cents go to the last day that was worked" with scenarios {
  report = """
    Picker    Period        Paid     Due  Owed  Below guarantee
    Ana       2027-03-01  107.99  108.34  0.35             0.00
    Ana       2027-03-02  107.99  108.34  0.35             0.00
    Ana       2027-03-03  107.99  108.34  0.35             0.00
    Ana       2027-03-04  107.99  108.34  0.35             0.00
    Ana       2027-03-05  107.99  108.34  0.35             0.00
    Ana       2027-03-06  108.00  108.34  0.34             0.00
    Ana       total                       2.09             0.00
    Everyone  total                       2.09             0.00
    """

  with_tool(() => {
    days = [1, 2, 3, 4, 5, 6]
    write_records(
      days.map(day => "Ana,N,{march(day)},7:00,11:00"),
      days.map(day => "{day}0,premium,N,{march(day)},7:00,9:00,")
        + days.map(day => "{day}1,premium,N,{march(day)},9:00,11:00,"),
    )
    expect_report("shortfalls shifts bins --rate 23.95", report)

    // The odd cent was paid for a break, so it isn't shown as a top-up.
    expect run_command("compare shifts bins --rate 23.95").stdout
      .contains("Ana     older   624.00   23.95    0.00  647.95")
  })
}

test "a fortnight was paid the sum of its weekly runs" with scenarios {
  report = """
    Picker           Bins  Breaks  Top-up  Total
    Ana     older   52.00    0.00   24.00  76.00
            new     52.00    0.00   20.00  72.00
            change   0.00    0.00   -4.00  -4.00
    """

  with_tool(() => {
    write_hours([1, 2, 8], bin_day: 1)
    expect_report(
      "compare shifts bins --rate 24 --period fortnight --period-start 2027-03-01",
      report,
    )
  })
}

test "a rise in mid run, or a higher contract, shows as a shortfall" with scenarios {
  report = """
    Picker    Period       Paid     Due   Owed  Below guarantee
    Ana       2027-04-01  24.00   27.00   3.00             3.00
    Ana       total                       3.00             3.00
    Ben       2027-04-02  96.00  112.50  16.50            16.50
    Ben       total                      16.50            16.50
    Cai       2027-04-05  27.00   30.00   3.00             3.00
    Cai       total                       3.00             3.00
    Everyone  total                      22.50            22.50
    """

  with_tool(() => {
    write_rise_in_mid_week()
    expect_report("shortfalls shifts bins --rates rates", report)
  })
}

test "daily older runs each have their own day's general rate" with scenarios {
  report = """
    Picker           Bins  Breaks  Top-up   Total
    Ana     older    0.00    0.00   78.00   78.00
            new      0.00    0.00   78.00   78.00
            change   0.00    0.00    0.00    0.00
    Ben     older   25.00    4.50   78.50  108.00
            new     25.00    4.50   83.00  112.50
            change   0.00    0.00    4.50    4.50
    Cai     older    0.00    0.00   27.00   27.00
            new      0.00    0.00   30.00   30.00
            change   0.00    0.00    3.00    3.00
    """

  with_tool(() => {
    write_rise_in_mid_week()
    expect_report("compare shifts bins --rates rates --period week --older-period day", report)
  })
}

test "a fortnightly run is divided among its weeks" with scenarios {
  report = """
    Picker    Period                     Paid    Due   Owed  Below guarantee
    Ana       2027-03-08 to 2027-03-14  44.00  76.00  32.00            32.00
    Ana       total                                   32.00            32.00
    Everyone  total                                   32.00            32.00
    """

  with_tool(() => {
    write_records(
      ["Ana,N,2027-03-01,7:00,8:00", "Ana,N,2027-03-08,7:00,10:00"],
      ["1,premium,N,2027-03-01,7:00,8:00,"],
    )
    expect_report(
      "shortfalls shifts bins --rate 24 --period week --older-period fortnight --period-start 2027-03-01",
      report,
    )
  })
}
