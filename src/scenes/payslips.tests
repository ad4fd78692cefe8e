// What `payslips` prints, at one rate and at rates that change.
import server/scenarios { CommandResult, run_command, write_file }
import ./tool { expect_report, with_tool, write_records }

test "a payslip has each day's bins, breaks and top-up" with scenarios {
  report = """
    Payslip for Ana
    Guaranteed $24.00 an hour, checked each day
    Date        Worked  Rest    Bins  Breaks  Top-up   Total
    2027-03-01    5:00  0:10  143.00    4.77    0.00  147.77
    2027-03-02    1:00  0:00    0.00    0.00   24.00   24.00
    Gross pay     6:00  0:10  143.00    4.77   24.00  171.77

    Payslip for Ben
    Guaranteed $24.00 an hour, checked each day
    Date        Worked  Rest   Bins  Breaks  Top-up  Total
    2027-03-01    0:20  0:00  13.00    0.00    0.00  13.00
    Gross pay     0:20  0:00  13.00    0.00    0.00  13.00
    """

  with_tool(() => expect_report("payslips shifts bins --rate 24", report))
}

test "a week has one top-up, and starts on Monday or the chosen day" with scenarios {
  week = """
    Date                      Worked  Rest    Bins  Breaks  Top-up   Total
      2027-03-01                5:00  0:10  143.00    4.77
      2027-03-02                1:00  0:00    0.00    0.00
    2027-03-01 to 2027-03-07    6:00  0:10  143.00    4.77    0.23  148.00
    Gross pay                   6:00  0:10  143.00    4.77    0.23  148.00
    """

  with_tool(() => {
    weekly = "payslips shifts bins --rate 24 --period week"
    expect run_command(weekly).stdout.contains(week)
    expect run_command("{weekly} --period-start 2027-01-05").stdout
      .contains("2027-03-02 to 2027-03-08    1:00  0:00    0.00    0.00   24.00   24.00")
  })
}

test "breaks go by stretch of work, across midnight and short gaps" with scenarios {
  report = """
    Payslip for Ana
    Guaranteed $24.00 an hour, checked each day
    Date        Worked  Rest   Bins  Breaks  Top-up  Total
    2027-03-01    1:30  0:00   0.00    0.00   36.00  36.00
    2027-03-02    1:30  0:10  52.00    5.78    0.00  57.78
    Gross pay     3:00  0:10  52.00    5.78   36.00  93.78

    Payslip for Ben
    Guaranteed $24.00 an hour, checked each day
    Date        Worked  Rest  Bins  Breaks  Top-up  Total
    2027-03-01    1:00  0:00  0.00    0.00   24.00  24.00
    Gross pay     1:00  0:00  0.00    0.00   24.00  24.00

    Payslip for Cai
    Guaranteed $24.00 an hour, checked each day
    Date        Worked  Rest  Bins  Breaks  Top-up  Total
    2027-03-01    1:31  0:10  0.00    4.00   36.40  40.40
    Gross pay     1:31  0:10  0.00    4.00   36.40  40.40

    Payslip for Dee
    Guaranteed $24.00 an hour, checked each day
    Date        Worked  Rest  Bins  Breaks  Top-up  Total
    2027-03-01    1:30  0:00  0.00    0.00   36.00  36.00
    Gross pay     1:30  0:00  0.00    0.00   36.00  36.00

    Payslip for Eru
    Guaranteed $24.00 an hour, checked each day
    Date        Worked  Rest  Bins  Breaks  Top-up   Total
    2027-03-01    2:00  0:10  0.00    4.00   48.00   52.00
    2027-03-02    8:00  0:20  0.00    8.00  192.00  200.00
    2027-03-03    6:00  0:10  0.00    4.00  144.00  148.00
    Gross pay    16:00  0:40  0.00   16.00  384.00  400.00
    """

  with_tool(() => {
    write_records(
      [
        "Ana,N,2027-03-01,22:30,24:00",
        "Ana,N,2027-03-02,0:00,1:30",
        "Ben,S,2027-03-01,6:00,6:30",
        "Ben,S,2027-03-01,20:00,20:30",
        "Cai,S,2027-03-01,7:00,8:00",
        "Cai,S,2027-03-01,9:59,10:30",
        "Dee,S,2027-03-01,7:00,8:00",
        "Dee,S,2027-03-01,10:00,10:30",
        "Eru,S,2027-03-01,22:00,24:00",
        "Eru,S,2027-03-02,0:00,6:00",
        "Eru,S,2027-03-02,22:00,24:00",
        "Eru,S,2027-03-03,0:00,6:00",
      ],
      ["1,premium,N,2027-03-02,0:00,1:30,"],
    )
    expect_report("payslips shifts bins --rate 24", report)
  })
}

test "a week across a rise is checked as one period" with scenarios {
  rate_rows = """
    from,rate
    2027-04-01,24.5
    2027-03-01,23.95
    """

  report = """
    Payslip for Ana
    Guaranteed $23.95 an hour, then $24.50 from 2027-04-01, checked each week
    Date                      Worked  Rest   Bins  Breaks  Top-up   Total
      2027-03-31                3:00  0:10  52.00    4.00
      2027-04-01                3:00  0:10  25.00    4.09
    2027-03-29 to 2027-04-04    6:00  0:20  77.00    8.09   68.34  153.43
    Gross pay                   6:00  0:20  77.00    8.09   68.34  153.43

    Payslip for Ben
    Guaranteed $24.50 an hour, checked each week
    Date                      Worked  Rest  Bins  Breaks  Top-up  Total
      2027-04-02                1:00  0:00  0.00    0.00
    2027-03-29 to 2027-04-04    1:00  0:00  0.00    0.00   24.50  24.50
    Gross pay                   1:00  0:00  0.00    0.00   24.50  24.50
    """

  with_tool(() => {
    write_records(
      ["Ana,N,2027-03-31,7:00,10:00", "Ana,N,2027-04-01,7:00,10:00", "Ben,S,2027-04-02,7:00,8:00"],
      ["1,premium,N,2027-03-31,7:00,10:00,", "2,juice,N,2027-04-01,7:00,10:00,"],
    )
    write_file("rates", rate_rows)
    expect_report("payslips shifts bins --rates rates --period week", report)
  })
}

test "a payslip gives each change in that picker's guarantee, by the dates that they worked"
    with scenarios {
  rate_rows = """
    From,Rate,Picker,Note
    2027-03-01,23.95,,
    2027-04-01,24.50,,minimum wage
    2027-03-01,26.35,ANA,crew leader
    2027-04-05,25,ana,
    2027-03-01,24,Ben,
    2027-04-06,27,Ben,
    2027-03-01,30,Kai,
    """

  report = """
    Payslip for Ana
    Guaranteed $26.35 an hour, then $25.00 from 2027-04-06, checked each day
    Date        Worked  Rest   Bins  Breaks  Top-up   Total
    2027-03-31    2:00  0:10  17.34    4.40   35.36   57.10
    2027-04-02    2:00  0:10  22.75    4.40   29.95   57.10
    2027-04-06    2:00  0:10   0.00    4.17   50.00   54.17
    Gross pay     6:00  0:30  40.09   12.97  115.31  168.37

    Payslip for Ben
    Guaranteed $24.00 an hour, then $24.50 from 2027-04-02, then $27.00 from 2027-04-06, checked each day
    Date        Worked  Rest   Bins  Breaks  Top-up   Total
    2027-03-31    2:00  0:10  17.33    4.00   30.67   52.00
    2027-04-02    2:00  0:10  22.75    4.09   26.25   53.09
    2027-04-06    2:00  0:10   0.00    4.50   54.00   58.50
    Gross pay     6:00  0:30  40.08   12.59  110.92  163.59

    Payslip for Cai
    Guaranteed $23.95 an hour, checked each day
    Date        Worked  Rest   Bins  Breaks  Top-up  Total
    2027-03-31    2:00  0:10  17.33    4.00   30.57  51.90
    Gross pay     2:00  0:10  17.33    4.00   30.57  51.90
    """

  with_tool(() => {
    write_records(
      [
        "Ana,N,2027-03-31,7:00,9:00", "Ben,N,2027-03-31,7:00,9:00", "Cai,N,2027-03-31,7:00,9:00",
        "Ana,N,2027-04-02,7:00,9:00", "Ben,N,2027-04-02,7:00,9:00", "Ana,N,2027-04-06,7:00,9:00",
        "Ben,N,2027-04-06,7:00,9:00",
      ],
      ["1,premium,N,2027-03-31,7:00,9:00,", "2,export,N,2027-04-02,7:00,9:00,"],
    )
    write_file("rates", rate_rows)
    expect run_command("payslips shifts bins --rates rates") == CommandResult {
      stdout: "{report}\n",
      stderr: "pickers: rates: Kai has a rate, but no shifts\n",
    }
  })
}

test "a night across a rise has each date's work and breaks at that date's guarantee"
    with scenarios {
  rate_rows = """
    from,rate,picker
    2027-03-01,24.00,
    2027-04-01,30.00,
    """

  report = """
    Payslip for Ana
    Guaranteed $24.00 an hour, then $30.00 from 2027-04-01, checked each week
    Date                      Worked  Rest   Bins  Breaks  Top-up  Total
      2027-03-31                1:30  0:00  13.00    0.00
      2027-04-01                1:30  0:10  13.00    5.00
    2027-03-29 to 2027-04-04    3:00  0:10  26.00    5.00   55.00  86.00
    Gross pay                   3:00  0:10  26.00    5.00   55.00  86.00

    Payslip for Ben
    Guaranteed $24.00 an hour, then $30.00 from 2027-04-01, checked each week
    Date                      Worked  Rest   Bins  Breaks  Top-up  Total
      2027-03-31                2:00  0:10  17.33    4.00
      2027-04-01                1:00  0:00   8.67    0.00
    2027-03-29 to 2027-04-04    3:00  0:10  26.00    4.00   52.00  82.00
    Gross pay                   3:00  0:10  26.00    4.00   52.00  82.00
    """

  with_tool(() => {
    write_records(
      [
        "Ana,N,2027-03-31,22:30,24:00", "Ana,N,2027-04-01,0:00,1:30",
        "Ben,N,2027-03-31,22:00,24:00", "Ben,N,2027-04-01,0:00,1:00",
      ],
      ["1,premium,N,2027-03-31,22:00,1:30,2027-04-01"],
    )
    write_file("rates", rate_rows)
    expect_report("payslips shifts bins --rates rates --period week", report)
  })
}

test "a shift has the minutes that really passed when the clocks changed" with scenarios {
  report = """
    Payslip for Ana
    Guaranteed $24.00 an hour, checked each day
    Date        Worked  Rest   Bins  Breaks  Top-up   Total
    2027-04-04    6:30  0:20  52.00    8.00  104.00  164.00
    Gross pay     6:30  0:20  52.00    8.00  104.00  164.00

    Payslip for Ben
    Guaranteed $24.00 an hour, checked each day
    Date        Worked  Rest  Bins  Breaks  Top-up  Total
    2027-09-26    1:59  0:00  0.00    0.00   47.60  47.60
    Gross pay     1:59  0:00  0.00    0.00   47.60  47.60
    """

  with_tool(() => {
    write_records(
      ["Ana,N,2027-04-04,0:30,6:00", "Ben,N,2027-09-26,1:00,3:59"],
      ["1,premium,N,2027-04-04,1:00,4:00,"],
    )
    expect_report("payslips shifts bins --rate 24", report)
  })
}
