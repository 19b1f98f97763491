// These tests run the real main on a simulated machine.
import server/scenarios { CommandResult, run_command }

const example: Str = embed "../examples/rivera.json"
const example_worksheet: Str = embed "../examples/rivera.txt"

fn with_tool(scene: fn()) {
  scenarios.run(main, autostart: false, files: [("docket.json", example)], scene)
}

test "the example's worksheet, from a file or standard input" with scenarios {
  with_tool(() => {
    expect run_command("docket.json") == CommandResult { stdout: example_worksheet }
    expect run_command("-", input: example) == CommandResult { stdout: example_worksheet }
  })
}

test "the JSON holds the whole worksheet" with scenarios {
  with_tool(() => {
    printed = run_command("--json docket.json").stdout
    expect json.decode<worksheet.Worksheet>(printed) == worksheet.prepare(Docket.read(example))
    expect printed.contains(`"unexplained_gaps":[{"from":"2026-04-23","to":"2026-05-03"}]`)
  })
}

test "a docket that's refused or missing gives a message and no worksheet" with scenarios {
  with_tool(() => {
    expect run_command("-", input: example.replace(`["TR-7"]`, `["TR-8"]`)) == CommandResult {
      exit_code: 1,
      stderr: "credit: custody[2] is held on TR-8, which isn't in cases\n",
    }

    expect run_command("-", input: "[").exit_code == 1
    expect run_command("missing.json") == CommandResult {
      exit_code: 2,
      stderr: "credit: \"missing.json\": no such file or folder\n",
    }
  })
}

test "a wrong option gives no worksheet" with scenarios {
  with_tool(() => {
    refused = run_command("--jsn docket.json")
    expect refused.exit_code == 2 and refused.stdout.is_empty() and refused.stderr.contains("--jsn")
  })
}

const golden = embed "../golden/"

fn golden_text(name: Str) -> Text {
  file = golden.first_where(file => file.0 == name) else panic("golden/ has no {name}")
  file.1.utf8() else panic("{name} isn't text")
}

// Given golden/NAME.json, the command prints golden/NAME.out.
fn expect_golden(args: Str, name: Str) {
  expect run_command(args, input: golden_text("{name}.json"))
    == CommandResult { stdout: golden_text("{name}.out") }
}

test "a date's hours add up within a jail and count once, and a transfer needs none"
    with scenarios {
  with_tool(() => expect_golden("-", "minimum-hours"))
}

test "under overnight, a transfer across midnight costs a day unless its stays meet"
    with scenarios {
  with_tool(() => expect_golden("-", "transfers-overnight"))
}

test "months and years go by the calendar, from a month's end in a leap year" with scenarios {
  with_tool(() => {
    scenarios.write_file("months.json", golden_text("months-and-years.json"))
    expect run_command("months.json")
      == CommandResult { stdout: golden_text("months-and-years.out") }
  })
}

test "a docket with no custody leaves every term whole, and raises no flag" with scenarios {
  with_tool(() => expect_golden("-", "no-custody"))
}

test "the dates that a thorough trade gives are the ones that are printed" with scenarios {
  with_tool(() => expect_golden("-", "thorough-trade"))
}

test "a stay during time on bond keeps its credit, and the judge is told" with scenarios {
  with_tool(() => {
    expect_golden("-", "forgotten-release")
    expect_golden("-", "every-flag")
    expect_golden("--json -", "gap-around-stay")
  })
}

test "bonding out and coming back raise no flag" with scenarios {
  with_tool(() => {
    expect_golden("-", "bond-and-return")
    expect_golden("--json -", "furlough")
  })
}

test "all of the hundredth year before the hearing's is accepted" with scenarios {
  with_tool(() => expect_golden("-", "oldest-booking"))
}

test "spare days are carried by order, shared and traded, after the cases' own days"
    with scenarios {
  with_tool(() => {
    expect_golden("-", "own-days-first")
    expect_golden("-", "carried-trade")
  })
}

test "nothing from before an offense is carried to its case, or flagged for it" with scenarios {
  with_tool(() => {
    expect_golden("-", "offense-dates")
    expect_golden("--json -", "offer-reasons")
  })
}

test "the local rule carries spare days both ways along a chain" with scenarios {
  with_tool(() => {
    expect_golden("-", "along-chain")
    expect_golden("-", "back-along-chain")
  })
}

test "counts share their days with each other, and not with another case's" with scenarios {
  with_tool(() => {
    expect_golden("-", "two-counts")
    expect_golden("-", "count-names")
    expect_golden("--json -", "two-cases-of-counts")
  })
}

test "each count takes its own turn, and trades and carries like any case" with scenarios {
  with_tool(() => {
    expect_golden("-", "case-between-counts")
    expect_golden("-", "counts-trade")
    expect_golden("-", "counts-carry")
  })
}

test "no day is lost among counts, own or carried, or where chains branch" with scenarios {
  name = each("best-among-counts", "best-carried", "best-where-chains-branch")
  with_tool(() => expect_golden("-", name))
}

test "an ordinary docket of ten counts has no line about trading" with scenarios {
  with_tool(() => expect_golden("-", "ten-counts"))
}

test "a booking that's a year before the offense keeps its credit, and the judge is told"
    with scenarios {
  with_tool(() => expect_golden("-", "before-offense"))
}

test "a count that no stay names gets nothing, and the judge is told" with scenarios {
  with_tool(() => expect_golden("-", "forgotten-count"))
}

test "the JSON gives the cases that have slips by their positions" with scenarios {
  with_tool(() => expect_golden("--json -", "slips"))
}

// Given golden/refused-NAME.json, the command prints just this message.
fn expect_refusal(name: Str, message: Str) {
  for args in ["-", "--json -"] {
    expect run_command(args, input: golden_text("refused-{name}.json"))
      == CommandResult { exit_code: 1, stderr: "credit: {message}\n" }
  }
}

test "a refusal names the entry that's at fault, and gives no worksheet" with scenarios {
  (name, message) = each(
    ("booked-in-0026", "custody[0] begins more than 100 years before the hearing"),
    ("booked-in-1925", "custody[1] begins more than 100 years before the hearing"),
    ("excluded-from-0026", "excluded[0] begins more than 100 years before the hearing"),
    ("excluded-from-1925", "excluded[1] begins more than 100 years before the hearing"),
    ("carries-from-itself", "case A carries from A, which isn't another case in cases"),
    // Case A's offense is on the hearing date itself, which is allowed.
    ("offense-after-hearing", "case B has an offense date after the hearing"),
    ("held-on-case-name", "custody[0] is held on CR-7, which isn't in cases"),
    ("release-with-no-time", "custody[1] needs times of day, since the rules count hours"),
    ("blank-count-of", `"cases[0].count_of": can't be blank`),
    (
      "misspelled-rule",
      `"rules": line 4: partial_day isn't allowed here. Did you mean partial_days?`,
    ),
  )
  with_tool(() => expect_refusal(name, message))
}
