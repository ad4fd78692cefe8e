// What the command accepts in its files, and what it refuses as a wrong record.
import server/scenarios { CommandResult, run_command, write_file }
import ./tool { an_hour_each, expect_failure, expect_report, shifts, with_tool, write_records }

test "a wrong record or a missing file is named, and nothing is printed" with scenarios {
  with_tool(() => {
    expect_failure("shares shifts none", 2, "none: no such file or folder")
    expect_failure("shares shifts shifts", 1, "shifts:1: there's no column named bin")

    write_file("twice", "{shifts}\nBen,South,2027-03-01,07:50,09:00")
    expect_failure(
      "shares twice bins",
      1,
      "twice:5: Ben is already in crew North at that time (line 3)",
    )
  })
}

test "a bin that's open for more than seven days is a wrong record" with scenarios {
  with_tool(() => {
    write_records(
      ["Ana,N,2027-03-01,7:00,8:00", "Ben,N,2027-03-08,7:00,8:00", "Ben,N,2027-03-09,7:00,8:00"],
      [
        "1,premium,N,2027-03-01,7:00,8:00,2027-03-08",
        "2,premium,N,2027-03-01,7:00,8:00,2027-03-09",
      ],
    )
    expect_failure(
      "shares shifts bins",
      1,
      "bins:3: end_date 2027-03-09 is more than 7 days after date 2027-03-01",
    )
  })
}

test "a mistake about rates names the file that it's in" with scenarios {
  command = "{each("payslips", "compare", "shortfalls")} shifts bins --rates rates"
  with_tool(() => {
    write_records(["Ana,N,2027-04-01,7:00,8:00", "Ana,N,2027-03-31,7:00,8:00"], [])
    expect_failure(command, 2, "rates: no such file or folder")

    write_file("rates", "from,rate,picker\n2027-04-01,24.50,\n2027-03-01,26.35,Ana")
    expect_failure(command, 1, "shifts:3: there's no general rate yet on 2027-03-31")

    write_file(
      "rates",
      "from,rate,picker\n2027-03-01,23.95,\n2027-04-01,26.35,Ana\n2027-04-01,26.95,ana",
    )
    expect_failure(command, 1, "rates:4: there's already a rate for Ana from 2027-04-01 (line 3)")
  })
}

test "a picker who has rates but no shifts is named once, and changes nothing" with scenarios {
  command = "{each("payslips", "compare", "shortfalls")} shifts bins"
  rate_rows = """
    from,rate,picker
    2027-03-01,24,
    2027-03-01,30,Kai
    2027-03-02,31,KAI
    2027-03-01,20,BEN
    2027-09-01,30,Anna
    """

  with_tool(() => {
    write_file("rates", rate_rows)
    expect run_command("{command} --rates rates") == CommandResult {
      stdout: run_command("{command} --rate 24").stdout,
      stderr: ["Anna", "Kai"]
        .map(name => "pickers: rates: {name} has a rate, but no shifts\n")
        .join(""),
    }
  })
}

test "a rate under another heading doesn't become everyone's" with scenarios {
  with_tool(() => {
    write_records(an_hour_each, [])
    write_file("rates", "From,Rate,Name\n2027-03-01,23.95,\n2027-03-02,19.16,Ana\n")
    expect_failure(
      "{each("payslips", "compare", "shortfalls")} shifts bins --rates rates",
      1,
      `rates:3: an extra column isn't blank: head the pickers' column "picker", or add an empty one`,
    )
  })
}

test "bins with no end_date are refused at the first thing in an extra column" with scenarios {
  finished = """
    bin,grade,crew,date,start,end,finished
    1,premium,N,2027-03-01,07:30,08:00,2/03/2027
    """

  noted = """
    bin,note,grade,crew,date,start,end
    1, ,juice,N,2027-03-01,07:00,07:30
    2,wet,juice,N,2027-03-01,07:30,08:00
    3,2027-03-03,juice,N,2027-03-02,07:00,08:00
    """

  message = `an extra column isn't blank: head the finishing dates "end_date", or add an empty column of that name`
  with_tool(() => {
    write_records(an_hour_each, [])
    write_file("bins", finished)
    expect_failure("payslips shifts bins --rate 23.95", 1, "bins:2: {message}")

    write_file("bins", noted)
    expect_failure("shares shifts bins", 1, "bins:3: {message}")
  })
}

test "an extra column may be blank, or have anything if the file has picker" with scenarios {
  report = """
    Payslip for Ana
    Guaranteed $23.95 an hour, checked each day
    Date        Worked  Rest   Bins  Breaks  Top-up  Total
    2027-03-01    1:00  0:00  52.00    0.00    0.00  52.00
    Gross pay     1:00  0:00  52.00    0.00    0.00  52.00

    Payslip for Bob
    Guaranteed $24.50 an hour, checked each day
    Date        Worked  Rest  Bins  Breaks  Top-up  Total
    2027-03-02    1:00  0:00  0.00    0.00   24.50  24.50
    Gross pay     1:00  0:00  0.00    0.00   24.50  24.50
    """

  with_tool(() => {
    write_records(an_hour_each, [])
    write_file("bins", "bin,grade,crew,date,start,end,note\n1,premium,N,2027-03-01,07:30,08:00, \n")
    write_file("rates", "from,rate,picker,note\n2027-03-01,23.95,,\n2027-03-02,24.50,,Ana\n")
    expect_report("payslips shifts bins --rates rates", report)
  })
}

test "blank rows are skipped in all three files, even above the headings" with scenarios {
  report = """
    Payslip for Ana
    Guaranteed $23.95 an hour, checked each day
    Date        Worked  Rest   Bins  Breaks  Top-up  Total
    2027-03-01    1:00  0:00  17.33    0.00    6.62  23.95
    Gross pay     1:00  0:00  17.33    0.00    6.62  23.95

    Payslip for Bob
    Guaranteed $23.95 an hour, checked each day
    Date        Worked  Rest   Bins  Breaks  Top-up  Total
    2027-03-02    1:00  0:00  34.67    0.00    0.00  34.67
    Gross pay     1:00  0:00  34.67    0.00    0.00  34.67
    """

  with_tool(() => {
    write_file(
      "shifts",
      ",,,,\npicker,crew,date,start,end\nAna,N,2027-03-01,07:00,08:00\n,,\n"
        + "Bob,N,2027-03-02,07:00,08:00\n \n",
    )
    write_file(
      "bins",
      " \nbin,grade,crew,date,start,end,end_date,note\n\t\n"
        + "1,premium,N,2027-03-01,07:30,08:00,2027-03-02,wet\n,,,,,,,,,,,\n",
    )
    write_file("rates", ",\n\nfrom,rate,note\n2027-03-01,23.95,\n ")
    expect_report("payslips shifts bins --rates rates", report)
  })
}

test "a missing heading is given at the headings' own line" with scenarios {
  with_tool(() => {
    write_file("shifts", ",,,\n \npicker,crew,date,start\nAna,N,2027-03-01,07:00\n")
    expect_failure("shares shifts bins", 1, "shifts:3: there's no column named end")
  })
}

test "a Turkish name in capitals doesn't get a picker into two crews" with scenarios {
  with_tool(() => {
    write_records(["Yılmaz,N,2027-03-01,7:00,8:00", "YILMAZ,S,2027-03-01,7:00,8:00"], [])
    expect_failure(
      "payslips shifts bins --rate 23.95",
      1,
      "shifts:3: Yılmaz is already in crew N at that time (line 2)",
    )
  })
}

test "a Turkish name has one payslip and its own rate, and macrons still count" with scenarios {
  report = """
    Payslip for Tipene
    Guaranteed $23.95 an hour, checked each day
    Date        Worked  Rest  Bins  Breaks  Top-up  Total
    2027-03-01    1:00  0:00  0.00    0.00   23.95  23.95
    Gross pay     1:00  0:00  0.00    0.00   23.95  23.95

    Payslip for Tīpene
    Guaranteed $23.95 an hour, checked each day
    Date        Worked  Rest  Bins  Breaks  Top-up  Total
    2027-03-01    1:00  0:00  0.00    0.00   23.95  23.95
    Gross pay     1:00  0:00  0.00    0.00   23.95  23.95

    Payslip for Yılmaz
    Guaranteed $26.35 an hour, checked each day
    Date        Worked  Rest  Bins  Breaks  Top-up  Total
    2027-03-01    1:00  0:00  0.00    0.00   26.35  26.35
    Gross pay     1:00  0:00  0.00    0.00   26.35  26.35

    Payslip for İpek
    Guaranteed $23.95 an hour, checked each day
    Date        Worked  Rest  Bins  Breaks  Top-up  Total
    2027-03-01    1:00  0:00  0.00    0.00   23.95  23.95
    2027-03-02    1:00  0:00  0.00    0.00   23.95  23.95
    Gross pay     2:00  0:00  0.00    0.00   47.90  47.90
    """

  with_tool(() => {
    write_records(
      [
        "İpek,N,2027-03-01,07:00,08:00",
        "ipek,N,2027-03-02,07:00,08:00",
        "Yılmaz,N,2027-03-01,07:00,08:00",
        "Tīpene,N,2027-03-01,07:00,08:00",
        "Tipene,S,2027-03-01,07:00,08:00",
      ],
      [],
    )
    write_file("rates", "from,rate,picker\n2027-03-01,23.95,\n2027-03-01,26.35,YILMAZ\n")
    expect_report("payslips shifts bins --rates rates", report)
  })
}

test "a ticket that's listed again, even in capitals, is a wrong record" with scenarios {
  with_tool(() => {
    write_records(
      ["Ana,N,2027-03-01,7:00,12:00", "Ben,S,2027-03-02,7:00,12:00"],
      [
        "a1,juice,N,2027-03-01,7:00,8:00,", "2,juice,N,2027-03-01,8:00,9:00,",
        "A1,local,N,2027-03-01,9:00,10:00,",
      ],
    )
    expect_failure("shares shifts bins", 1, "bins:4: bin A1 is already listed (line 2)")
  })
}

test "a grade with no price is a wrong record" with scenarios {
  with_tool(() => {
    write_records(
      ["Ana,N,2027-03-01,7:00,12:00", "Ben,S,2027-03-02,7:00,12:00"],
      ["1,juice,N,2027-03-01,7:00,8:00,", "2,gold,N,2027-03-01,8:00,9:00,"],
    )
    expect_failure(
      "payslips shifts bins --rate 24",
      1,
      "bins:3: the grade gold has no price (these do: premium, export, local, juice)",
    )
  })
}

test "a bin that nobody in its crew finished is a wrong record" with scenarios {
  with_tool(() => {
    write_records(
      ["Ana,N,2027-03-01,7:00,12:00", "Ben,S,2027-03-02,7:00,12:00"],
      ["1,juice,N,2027-03-01,7:00,8:00,", "2,local,N,2027-03-01,11:00,8:00,2027-03-02"],
    )
    expect_failure(
      "compare shifts bins --rate 24",
      1,
      "bins:3: nobody in crew N worked on bin 2 on 2027-03-02",
    )
  })
}
