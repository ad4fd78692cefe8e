// Payslips with --cash.
import server/scenarios { write_file }
import ./tool { expect_report, with_tool, write_records }

test "in cash, each picker's total is rounded by itself" with scenarios {
  report = """
    Payslip for Ana
    Guaranteed $23.95 an hour, checked each day
    Date        Worked  Rest   Bins  Breaks  Top-up  Rounding  Total
    2027-03-01    0:30  0:00  17.34    0.00    0.00     -0.04  17.30
    Gross pay     0:30  0:00  17.34    0.00    0.00     -0.04  17.30

    Payslip for Ben
    Guaranteed $23.95 an hour, checked each day
    Date        Worked  Rest   Bins  Breaks  Top-up  Rounding  Total
    2027-03-01    0:30  0:00  17.33    0.00    0.00     -0.03  17.30
    Gross pay     0:30  0:00  17.33    0.00    0.00     -0.03  17.30

    Payslip for Cai
    Guaranteed $23.95 an hour, checked each day
    Date        Worked  Rest   Bins  Breaks  Top-up  Rounding  Total
    2027-03-01    0:30  0:00  17.33    0.00    0.00     -0.03  17.30
    Gross pay     0:30  0:00  17.33    0.00    0.00     -0.03  17.30
    """

  with_tool(() => {
    write_records(
      ["Ana,N,2027-03-01,7:00,7:30", "Ben,N,2027-03-01,7:00,7:30", "Cai,N,2027-03-01,7:00,7:30"],
      ["1,premium,N,2027-03-01,7:00,7:30,"],
    )
    expect_report("payslips shifts bins --rate 23.95 --cash", report)
  })
}

test "in cash, five cents goes up, and nothing is carried to the next period" with scenarios {
  report = """
    Payslip for Ana
    Guaranteed $24.00 an hour, checked each day
    Date        Worked  Rest   Bins  Breaks  Top-up  Rounding  Total
    2027-03-01    0:45  0:00  22.75    0.00    0.00      0.05  22.80
    2027-03-02    0:45  0:00  22.75    0.00    0.00      0.05  22.80
    2027-03-03    1:00  0:00  38.00    0.00    0.00      0.00  38.00
    Gross pay     2:30  0:00  83.50    0.00    0.00      0.10  83.60

    Payslip for Ben
    Guaranteed $24.00 an hour, checked each day
    Date        Worked  Rest   Bins  Breaks  Top-up  Rounding  Total
    2027-03-01    0:45  0:00  22.75    0.00    0.00      0.05  22.80
    2027-03-02    0:45  0:00  22.75    0.00    0.00      0.05  22.80
    Gross pay     1:30  0:00  45.50    0.00    0.00      0.10  45.60
    """

  with_tool(() => {
    write_records(
      [
        "Ana,N,2027-03-01,7:00,7:45", "Ben,N,2027-03-01,7:00,7:45", "Ana,N,2027-03-02,7:00,7:45",
        "Ben,N,2027-03-02,7:00,7:45", "Ana,N,2027-03-03,7:00,8:00",
      ],
      [
        "1,export,N,2027-03-01,7:00,7:45,", "2,export,N,2027-03-02,7:00,7:45,",
        "3,local,N,2027-03-03,7:00,8:00,",
      ],
    )
    expect_report("payslips shifts bins --rate 24.00 --cash", report)
  })
}

test "in cash, gross pay adds up the roundings and the rounded totals" with scenarios {
  report = """
    Payslip for Ana
    Guaranteed $23.95 an hour, checked each day
    Date        Worked  Rest    Bins  Breaks  Top-up  Rounding   Total
    2027-03-01    2:00  0:10   91.00    7.59    0.00      0.01   98.60
    2027-03-02    3:00  0:10   97.50    5.42    0.00     -0.02  102.90
    2027-03-03    2:00  0:10   76.00    6.34    0.00     -0.04   82.30
    Gross pay     7:00  0:30  264.50   19.35    0.00     -0.05  283.80
    """

  with_tool(() => {
    write_records(
      ["Ana,N,2027-03-01,7:00,9:00", "Ana,N,2027-03-02,7:00,10:00", "Ana,N,2027-03-03,7:00,9:00"],
      [
        "1,export,N,2027-03-01,7:00,8:00,", "2,export,N,2027-03-01,8:00,9:00,",
        "3,premium,N,2027-03-02,7:00,8:30,", "4,export,N,2027-03-02,8:30,10:00,",
        "5,local,N,2027-03-03,7:00,8:00,", "6,local,N,2027-03-03,8:00,9:00,",
      ],
    )
    expect_report("payslips shifts bins --cash --rate 23.95", report)
  })
}

test "in cash, a week is rounded once, and its other amounts stay as they are" with scenarios {
  in_cash = """
    Payslip for Ana
    Guaranteed $23.95 an hour, checked each week
    Date                      Worked  Rest    Bins  Breaks  Top-up  Rounding   Total
      2027-03-01                2:00  0:10   76.00    6.34
      2027-03-02                2:00  0:10   76.00    6.34
    2027-03-01 to 2027-03-07    4:00  0:20  152.00   12.68    0.00      0.02  164.70
      2027-03-08                2:00  0:10   76.00    6.34
    2027-03-08 to 2027-03-14    2:00  0:10   76.00    6.34    0.00     -0.04   82.30
    Gross pay                   6:00  0:30  228.00   19.02    0.00     -0.02  247.00
    """

  unrounded = """
    Payslip for Ana
    Guaranteed $23.95 an hour, checked each week
    Date                      Worked  Rest    Bins  Breaks  Top-up   Total
      2027-03-01                2:00  0:10   76.00    6.34
      2027-03-02                2:00  0:10   76.00    6.34
    2027-03-01 to 2027-03-07    4:00  0:20  152.00   12.68    0.00  164.68
      2027-03-08                2:00  0:10   76.00    6.34
    2027-03-08 to 2027-03-14    2:00  0:10   76.00    6.34    0.00   82.34
    Gross pay                   6:00  0:30  228.00   19.02    0.00  247.02
    """

  with_tool(() => {
    write_records(
      ["Ana,N,2027-03-01,7:00,9:00", "Ana,N,2027-03-02,7:00,9:00", "Ana,N,2027-03-08,7:00,9:00"],
      [
        "1,local,N,2027-03-01,7:00,8:00,", "2,local,N,2027-03-01,8:00,9:00,",
        "3,local,N,2027-03-02,7:00,8:00,", "4,local,N,2027-03-02,8:00,9:00,",
        "5,local,N,2027-03-08,7:00,8:00,", "6,local,N,2027-03-08,8:00,9:00,",
      ],
    )
    expect_report("payslips shifts bins --rate 23.95 --period week --cash", in_cash)
    expect_report("payslips shifts bins --rate 23.95 --period week", unrounded)
  })
}

test "in cash, a fortnight with a file of rates is rounded too" with scenarios {
  report = """
    Payslip for Ana
    Guaranteed $26.35 an hour, checked each fortnight
    Date                      Worked  Rest    Bins  Breaks  Top-up  Rounding   Total
      2027-03-31                2:00  0:10  104.00    8.67
      2027-04-01                2:00  0:10  104.00    8.67
    2027-03-29 to 2027-04-11    4:00  0:20  208.00   17.34    0.00     -0.04  225.30
    Gross pay                   4:00  0:20  208.00   17.34    0.00     -0.04  225.30

    Payslip for Ben
    Guaranteed $23.95 an hour, then $24.50 from 2027-04-01, checked each fortnight
    Date                      Worked  Rest    Bins  Breaks  Top-up  Rounding   Total
      2027-03-31                2:10  0:10   83.50    6.43
      2027-04-01                2:00  0:10   83.50    6.96
    2027-03-29 to 2027-04-11    4:10  0:20  167.00   13.39    0.00      0.01  180.40
    Gross pay                   4:10  0:20  167.00   13.39    0.00      0.01  180.40
    """

  with_tool(() => {
    write_records(
      [
        "Ana,N,2027-03-31,7:00,9:00", "Ben,S,2027-03-31,7:00,9:10", "Ana,N,2027-04-01,7:00,9:00",
        "Ben,S,2027-04-01,7:00,9:00",
      ],
      [
        "1,premium,N,2027-03-31,7:00,8:00,", "2,premium,N,2027-03-31,8:00,9:00,",
        "3,export,S,2027-03-31,7:00,8:00,", "4,local,S,2027-03-31,8:00,9:10,",
        "5,premium,N,2027-04-01,7:00,8:00,", "6,premium,N,2027-04-01,8:00,9:00,",
        "7,export,S,2027-04-01,7:00,8:00,", "8,local,S,2027-04-01,8:00,9:00,",
      ],
    )
    write_file(
      "rates",
      "from,rate,picker\n2027-03-01,23.95,\n2027-04-01,24.50,\n2027-03-01,26.35,Ana",
    )
    expect_report(
      "payslips shifts bins --rates rates --period fortnight --period-start 2027-03-29 --cash",
      report,
    )
  })
}

test "in cash, a top-up stays as it is" with scenarios {
  report = """
    Payslip for Ana
    Guaranteed $23.95 an hour, checked each day
    Date        Worked  Rest   Bins  Breaks  Top-up  Rounding  Total
    2027-03-01    1:10  0:00  25.00    0.00    2.95      0.05  28.00
    Gross pay     1:10  0:00  25.00    0.00    2.95      0.05  28.00
    """

  with_tool(() => {
    write_records(["Ana,N,2027-03-01,7:00,8:10"], ["1,juice,N,2027-03-01,7:00,8:10,"])
    expect_report("payslips shifts bins --rate 23.95 --cash", report)
  })
}

test "in cash, a total goes up if the nearest ten cents is below the guarantee" with scenarios {
  // The three days are guaranteed 37.92, 82.32 and 82.29.
  report = """
    Payslip for Ana
    Guaranteed $37.92 an hour, then $37.99 from 2027-03-02, then $37.98 from 2027-03-03, checked each day
    Date        Worked  Rest    Bins  Breaks  Top-up  Rounding   Total
    2027-03-01    1:00  0:00    0.00    0.00   37.92      0.08   38.00
    2027-03-02    2:00  0:10   76.00    6.34    0.00      0.06   82.40
    2027-03-03    2:00  0:10   76.00    6.34    0.00     -0.04   82.30
    Gross pay     5:00  0:20  152.00   12.68   37.92      0.10  202.70
    """

  with_tool(() => {
    write_records(
      ["Ana,N,2027-03-01,7:00,8:00", "Ana,N,2027-03-02,7:00,9:00", "Ana,N,2027-03-03,7:00,9:00"],
      [
        "1,local,N,2027-03-02,7:00,8:00,",
        "2,local,N,2027-03-02,8:00,9:00,",
        "3,local,N,2027-03-03,7:00,8:00,",
        "4,local,N,2027-03-03,8:00,9:00,",
      ],
    )
    write_file("rates", "from,rate\n2027-03-01,37.92\n2027-03-02,37.99\n2027-03-03,37.98")
    expect_report("payslips shifts bins --rates rates --cash", report)
  })
}

test "in cash, a day that's topped up can be rounded up by nine cents" with scenarios {
  report = """
    Payslip for Ana
    Guaranteed $24.01 an hour, checked each day
    Date        Worked  Rest   Bins  Breaks  Top-up  Rounding  Total
    2027-03-01    1:00  0:00   0.00    0.00   24.01      0.09  24.10
    2027-03-02    0:30  0:00  17.34    0.00    0.00     -0.04  17.30
    Gross pay     1:30  0:00  17.34    0.00   24.01      0.05  41.40

    Payslip for Ben
    Guaranteed $24.01 an hour, checked each day
    Date        Worked  Rest   Bins  Breaks  Top-up  Rounding  Total
    2027-03-02    0:30  0:00  17.33    0.00    0.00     -0.03  17.30
    Gross pay     0:30  0:00  17.33    0.00    0.00     -0.03  17.30

    Payslip for Cai
    Guaranteed $24.01 an hour, checked each day
    Date        Worked  Rest   Bins  Breaks  Top-up  Rounding  Total
    2027-03-02    0:30  0:00  17.33    0.00    0.00     -0.03  17.30
    Gross pay     0:30  0:00  17.33    0.00    0.00     -0.03  17.30
    """

  with_tool(() => {
    write_records(
      [
        "Ana,N,2027-03-01,7:00,8:00", "Ana,N,2027-03-02,7:00,7:30", "Ben,N,2027-03-02,7:00,7:30",
        "Cai,N,2027-03-02,7:00,7:30",
      ],
      ["1,premium,N,2027-03-02,7:00,7:30,"],
    )
    expect_report("payslips shifts bins --rate 24.01 --cash", report)
  })
}
