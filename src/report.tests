import time
import ./keys { down, enter, to_lines }
import ./pay
import ./samples
import ./session { browser_of, squeezed, type_into }

fn mixed() -> Browser { browser_of(samples.mixed_last, samples.mixed_this) }

fn report_after(keys: Str, take browser: Browser = mixed()) -> Text {
  _ = type_into(edit browser, keys)
  text(browser)
}

const agency_chart = """
  Weeks ending 2026-12-27 → 2027-01-03
  Agency
  Up 1,334.00 (95.3%)  Hours 80 → 54

  Last week     1,400.00
  Starters     +2,000.00
  Leavers        -800.00
  Hours           +60.00
  Rates           +44.00
  Corrections     +30.00
  This week     2,734.00

  Findings: 1 open, 1,800.00 over and nothing under

  """

test "it has the weeks, the heading, the causes, the findings and the rows" {
  expect report_after("") == agency_chart + """

    Chosen: all five causes together
    Branch     Change  Last week  This week    Mostly
    South   +1,200.00     800.00   2,000.00  Starters
    North     +134.00     600.00     734.00     Hours

    """
}

test "choosing a cause changes just the rows" {
  expect report_after("4") == agency_chart + """

    Chosen: Rates (new rates on this week's hours, and flat pay)
    Branch   Rates  Last week  This week   Change
    North   +44.00     600.00     734.00  +134.00

    """
}

test "a cause with no rows says so" {
  expect report_after("\r4").ends_with("flat pay)\nNothing here is under Rates.\n")
}

test "at a pair's lines, the sentences take the rows' place" {
  expect report_after("{down}{to_lines}") == """
    Weeks ending 2026-12-27 → 2027-01-03
    Agency › North › Acme › W1 › Basic
    Up 134.00 (22.3%)  Hours 40 → 44

    Last week    600.00
    Starters       0.00
    Leavers        0.00
    Hours        +60.00
    Rates        +44.00
    Corrections  +30.00
    This week    734.00

    Findings: none

    Chosen: all five causes together
    Hours 40 → 44, rate 15.00 → 16.00. Pay for other weeks 0.00 → 30.00.

    """
}

test "the sentences start with the findings', and say which are ticked" {
  (keys, tick) = each((to_lines, ""), ("f \r", "✓ "))
  expect report_after(keys).contains(
    "together\n{tick}Mistyped +1,800.00: line 4 of this run didn't pay hours × rate.\nA starter"
  )
}

test "a tick changes just the line about the findings, and a bookmark changes nothing" {
  expect report_after("f f")
    == report_after("").replace("1 open, 1,800.00 over and nothing under", "none open, 1 ticked")
  expect report_after("fbf") == report_after("")
}

test "runs that aren't a week apart get their warning" {
  older = pay.Run {
    ..samples.last_run(samples.mixed_last),
    week: time.Date.of(2026, 12, 20) else panic("it's a date"),
  }

  expect text(Browser.new(older, samples.this_run(samples.mixed_this)))
    .starts_with("Weeks ending 2026-12-20 → 2027-01-03  14 days apart!\n")
}

test "a long name is whole, and leaves the other rows narrow" {
  long = "n".repeat(200)
  browser = browser_of(["漢字,Acme,W1,Basic,,,,5"], ["{long},Acme,W1,Basic,,,,7"])
  expect text(browser).ends_with(
    "\n{long}   +7.00       0.00       7.00   Rates\n漢字     -5.00       5.00       0.00   Rates\n"
  )
  expect report_after(enter, browser).contains("\nAgency › {long}\n")
}

test "a name can't break a line or start a color" {
  row: List<Text> = ["\"Far\nNorth\x1b[31m\",Acme,W1,Basic,,,,5"]
  expect squeezed(report_after("", browser_of(row, row)))
    .ends_with("\nFar North [31m 0.00 5.00 5.00")
  expect report_after(enter, browser_of(row, row)).contains("\nAgency › Far North [31m\n")
}
