// The options, and the ways that a command can fail apart from a wrong record. The other tests of
// the whole command are in scenes/.
import glue
import server/scenarios { CommandResult, run_command, start_command, write_file }
import ./money { HourlyRate, Price }
import ./older { CrewTime, FullBin, Older, Paid }
import ./scenes/tool { expect_failure, with_tool }

// It can price no bin, and its pay runs pay nobody.
type BrokenModule {}

BrokenModule is Older {
  fn bin_price(self, _grade: Str) -> Price { fail glue.LibraryError { message: "broken" } }

  fn pay_run(self, _shifts: [CrewTime], _bins: [FullBin], _rate: HourlyRate) -> Map<Text, Paid> {
    Map()
  }
}

test "just one of --rate and --rates has to be given" with scenarios {
  command = "{each("payslips", "compare", "shortfalls")} shifts bins"
  with_tool(() => {
    write_file("rates", "from,rate,picker\n2027-03-01,23.95,")
    expect_failure(
      "{command} {each("", "--rate 24 --rates rates")}",
      2,
      "give either --rate or --rates, but not both (see --help)",
    )
  })
}

test "a file's rate is anything that --rate accepts" with scenarios {
  good = ["24", "+24", "024", "24.", ".5", "24.500", "2.4e1", "0.01", "1000000"]
  bad = ["0", "-24", "23.955", "1000000.01", "1e30", "$24", "1_000", "NaN"]
  with_tool(() => {
    for rate in good[..] + bad {
      write_file("rates", "from,rate\n2027-03-01,{rate}")
      by_option = run_command("payslips shifts bins --rate={rate}")
      by_file = run_command("payslips shifts bins --rates rates")
      expect by_file.stdout == by_option.stdout
      expect (by_option.exit_code, by_file.exit_code)
        == if good.has(rate) { (0, 0) } else { (2, 1) }
    }
  })
}

test "--cash is only for payslips, and takes no value" with scenarios {
  command = each(
    "shortfalls shifts bins --rate 23.95 --cash",
    "compare shifts bins --rate 23.95 --cash",
    "shares shifts bins --cash",
    "payslips shifts bins --rate 23.95 --cash=true",
  )
  with_tool(() => {
    result = run_command(command)
    expect result is CommandResult { exit_code: 2, stdout: "", .. }
    expect result.stderr.contains("--cash")
  })
}

test "terms that are missing or make no sense are refused" with scenarios {
  terms = each(
    "",
    "--rate 0",
    "--rate=-24",
    "--rate 23.955",
    "--rate 1000000.01",
    "--rate 24 --period month",
    "--rate 24 --period fortnight",
  )
  with_tool(() => {
    expect run_command("payslips shifts bins {terms}")
      is CommandResult { exit_code: 2, stdout: "", .. }
  })
}

test "a fortnight of either kind needs a day to start on" with scenarios {
  command = "{each("compare", "shortfalls")} shifts bins --rate 24"
  with_tool(() => {
    result = run_command("{command} {each("--period", "--older-period")} fortnight")
    expect result is CommandResult { exit_code: 2, stdout: "", .. }
    expect result.stderr.contains("a fortnight needs --period-start")
  })
}

test "a fault in the older module stops the command" with scenarios, Older = BrokenModule {} {
  with_tool(() => {
    expect_failure("shares shifts bins", 4, "the older calculation failed: broken")

    write_file("no-bins", "bin,grade,crew,date,start,end")
    expect_failure(
      "compare shifts no-bins --rate 24",
      4,
      "the older calculation failed: it has no pay for Ana in 2027-03-01 to 2027-03-07",
    )
  })
}

test "a reader that goes away ends the tool with 141" with scenarios {
  with_tool(() => {
    process = start_command("shares shifts bins")
    process.close_output()
    expect process.wait_for_exit(1m) == 141
  })
}
