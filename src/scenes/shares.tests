// What `shares` prints.
import server/scenarios { write_file }
import ./tool { expect_report, with_tool, write_records }

test "shares lists each bin's shares beside its price" with scenarios {
  report = """
    Bin  Grade    Picker  Date        Minutes  Share  Price
    1    premium  Ana     2027-03-01       60  39.00
    1    premium  Ben     2027-03-01       20  13.00  52.00
    2    premium  Ana     2027-03-01      120  52.00  52.00
    3    premium  Ana     2027-03-01      120  52.00  52.00
    """

  with_tool(() => expect_report("shares shifts bins", report))
}

test "odd cents go by name as it's printed, and an overnight bin has a share for each day"
    with scenarios {
  report = """
    Bin  Grade    Picker  Date        Minutes  Share  Price
    1    juice    Ben     2027-03-01       60   8.34
    1    juice    Cai     2027-03-01       60   8.33
    1    juice    ana     2027-03-01       60   8.33  25.00
    2    export   Ben     2027-03-01       30  15.17
    2    export   ana     2027-03-01       60  30.33  45.50
    3    local    Ben     2027-03-01       30  38.00  38.00
    4    premium  ana     2027-03-01       20  17.33
    4    premium  Cai     2027-03-02       40  34.67  52.00
    """

  with_tool(() => {
    write_records(
      [
        "ana,N,2027-03-01,7:00,12:00", "Ben,N,2027-03-01,7:00,8:30", "Ben,S,2027-03-01,8:30,12:00",
        "Cai,N,2027-03-01,7:00,8:00", "Cai,N,2027-03-02,7:00,9:00",
      ],
      [
        "1,juice,N,2027-03-01,7:00,8:00,", "2,export,N,2027-03-01,8:00,9:00,",
        "3,local,S,2027-03-01,8:00,9:00,", "4,premium,N,2027-03-01,11:40,7:40,2027-03-02",
      ],
    )
    expect_report("shares shifts bins", report)
  })
}

test "however a name is typed, it has one share, under its first spelling" with scenarios {
  shift_rows = """
    Picker,Crew,Date,Start,End
    Mary-Jo,North,2027-03-01,7:00,7:20
    Ma'afu,north,2027-03-01,7:00,7:10
     MARY\u{2011}JO ,NORTH,2027-03-01,7:40,8:00
    ma\u{2bb}afu\u{200b},North,2027-03-01,7:50,8:00
    """

  bin_rows = """
    bin,grade,crew,date,start,end,End Date
    1,export,nORTH,2027-03-01,7:00,8:00,
    """

  report = """
    Bin  Grade   Picker   Date        Minutes  Share  Price
    1    export  Ma'afu   2027-03-01       20  15.17
    1    export  Mary-Jo  2027-03-01       40  30.33  45.50
    """

  with_tool(() => {
    write_file("shifts", shift_rows)
    write_file("bins", bin_rows)
    expect_report("shares shifts bins", report)
  })
}
