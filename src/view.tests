import time
import ./keys { down, enter, left, page_down, page_up, shift_tab, to_kinds, to_lines, up }
import ./samples { earlier_week, last_week, named_run, this_week }
import ./pay
import ./pay_file
import ./session { browser_of, frame_after, prose_after, render, screen_after, squeezed }

const example_last_week: Str = embed "../examples/last-week.csv"
const example_this_week: Str = embed "../examples/this-week.csv"

fn agency() -> Browser {
  browser_of(
    [
      "North,Acme,Ann,Basic,,40,15,600",
      "North,Acme,Bo,Basic,,20,15,300",
      "South,Cray,Cy,Basic,,10,20,200",
      "South,Cray,Di,Basic,,20,20,400",
    ],
    [
      "North,Acme,Ann,Basic,,44,16,704",
      "North,Acme,Ann,Basic,{earlier_week},2,15,30",
      "North,Bolt,Bo,Basic,,20,18,360",
      "South,Cray,Cy,Basic,,10,20,200",
      "South,Cray,Ed,Basic,,17.8,20,356",
    ],
  )
}

fn selected_after(keys: Str) -> Text { squeezed(ui.highlighted_text(frame_after(keys, agency()))) }

test "it opens on the agency's change, by branch" {
  screen = screen_after("", agency())
  expect screen.contains(
    "Weeks ending 2026-12-27 → 2027-01-03\nAgency\nUp 150.00 (10.0%) Hours 90 → 91.8\n"
  )
  expect screen.contains(
    "North +194.00 900.00 1,094.00 Rates\nSouth -44.00 600.00 556.00 Leavers\n"
  )
  expect not screen.contains("apart")
}

test "a cause opens by branch, client, worker and kind" {
  expect selected_after("4") == "North +104.00 900.00 1,094.00 +194.00"
  expect selected_after("4\r") == "Bolt +60.00 0.00 360.00 +360.00"
  expect selected_after("4\r{down}\r") == "Ann +44.00 600.00 734.00 +134.00"
  expect screen_after("4\r{down}\r\r", agency()).contains("Agency › North › Acme › Ann\n")
  expect screen_after("4\r{down}\r\r", agency()).contains("Rates by kind of pay")
}

test "the chart follows the level" {
  screen = screen_after("{down}\r", agency())
  for step in ["Last week 600.00", "1 Starters +356.00", "2 Leavers -400.00", "This week 556.00"] {
    expect screen.contains(step)
  }
}

test "going back selects the row that was opened" {
  expect selected_after("{down}\r\r{left}{left}").starts_with("South")
  expect screen_after(left, agency()) == screen_after("", agency())
}

test "Tab and Shift-Tab go round the causes" {
  expect screen_after("\t", agency()) == screen_after("1", agency())
    and screen_after(shift_tab, agency()) == screen_after("5", agency())
  expect screen_after("5\t", agency()) == screen_after("", agency())
    and screen_after("30", agency()) == screen_after("", agency())
}

test "a cause with nothing under it says so, and can't be opened" {
  expect screen_after("\r1\r", agency())
    .contains("Nothing here is under Starters. Press 0 to see every client.")
}

test "runs that aren't a week apart get a warning" {
  row: List<Text> = ["N,Acme,Ann,Basic,,1,1,1"]
  older = pay.Run { ..samples.last_run(row), week: time.Date.of(2026, 12, 20) else panic("a date") }
  expect frame_after("", Browser.new(older, samples.this_run(row)))
    .text()
    .contains("14 days apart!")
}

test "the warning for a single day is in the singular" {
  row: List<Text> = ["North,Acme,W1,Basic,,40,15,600"]
  older = pay_file.parse("last.csv", samples.csv_text("2027-01-02", row))
  expect screen_after("", Browser.new(older, samples.this_run(row)))
    .lines()[0]
    .contains(" 1 day apart! ")
}

test "any keys work on a screen of any size" (choices: List<u8>, columns: u8, rows: u8) {
  var browser = agency(), session = ui.Session.new((Int(columns), Int(rows)))
  _ = render(edit session, edit browser)
  for choice in choices {
    events = session.active_events()
    session.send_event(events[choice % events.size])
    _ = render(edit session, edit browser)
    expect browser.rows.is_empty() or browser.selected < browser.rows.size
    if browser.level() is not none {
      expect browser.rows.sum(row => drill.share(row.bridge, browser.cause))
        == drill.share(browser.total, browser.cause)
    }
  }
}

test "the drill ends at the original lines" {
  expect screen_after("4\r{down}\r\r\r", agency()).contains("""
    Hours 40 → 44, rate 15.00 → 16.00. Pay for other weeks 0.00 → 30.00.
    Last week, in last.csv
    Line 2: 40 h × 15.00 = 600.00
    2026-12-27,North,Acme,Ann,Basic,,40,15,600
    This week, in this.csv
    Line 2: 44 h × 16.00 = 704.00
    2027-01-03,North,Acme,Ann,Basic,,44,16,704
    Line 3: 2 h × 15.00 = 30.00 back pay for 2026-12-20
    2027-01-03,North,Acme,Ann,Basic,2026-12-20,2,15,30
    """)
}

test "a mover's two lines are shown together, from either end" {
  expect screen_after("4{to_lines}", agency()).contains("""
    Moved here from other work, so not a starter. Hours 0 → 20, rate 15.00 →
    18.00. 20 hours moved in at 15.00.
    Last week, no line here in last.csv
    Line 3: 20 h × 15.00 = 300.00 at North › Acme
    """)
  expect screen_after("3\r{down}\r\r\r", agency())
    .contains("Line 4: 20 h × 18.00 = 360.00 at North › Bolt")
}

test "a starter and a leaver have just one line" {
  expect screen_after("1{to_lines}", agency()).contains("A starter")
  expect screen_after("1{to_lines}", agency())
    .contains("Last week, no line here in last.csv\nThis week, in")
  expect screen_after("2{to_lines}", agency()).contains("A leaver")
}

test "the lines say why someone with a late timesheet isn't a starter" {
  last: List<Text> = ["North,Acme,W1,Basic,,40,15,600"]
  this = last + ["North,Acme,W2,Basic,{last_week},40,15,600", "North,Bolt,W2,Basic,,30,16,480"]
  why = "Not a starter, since the files show pay for 2026-12-27 at North › Acme › Basic."
  expect prose_after("", browser_of(last, this)).contains("Hours 40 → 70")
  expect prose_after("3{to_lines}", browser_of(last, this))
    .contains("{why} Hours 0 → 30. Last week")
  expect prose_after("5{to_lines}", browser_of(last, this))
    .contains("{why} Pay for other weeks 0.00 → 600.00.")
}

test "the lines say why someone who was paid in advance isn't a leaver" {
  this: List<Text> = ["North,Acme,W1,Basic,,40,15,600"]
  last = this + ["North,Acme,W2,Basic,,40,15,600", "North,Acme,W2,Holiday,{this_week},40,15,600"]
  expect prose_after("3{to_lines}", browser_of(last, this)).contains(
    "Not a leaver, since the files show pay for 2027-01-03 at North › Acme › Holiday. Hours 40 → 0."
  )
}

test "the lines say why someone whose overtime ended isn't a leaver" {
  this: List<Text> = ["North,Acme,W1,Basic,,40,15,600"]
  screen = prose_after(to_lines, browser_of(this + ["North,Acme,W1,Overtime,,4,22.50,90"], this))
  expect screen.contains("3 Hours -90.00") and screen.contains("2 Leavers 0.00")
  expect screen.contains(
    "Ended here, but has other pay this week, so not a leaver. Hours 4 → 0. Last week,"
  )
}

test "someone who has only back pay isn't called a starter or a leaver" {
  last: List<Text> = ["North,Acme,W1,Basic,,40,15,600"]
  this = last + ["North,Acme,W2,Basic,{last_week},2,15,30"]
  screen = prose_after("5{to_lines}", browser_of(last, this))
  expect screen.contains("Pay for other weeks 0.00 → 30.00.")
  expect not screen.contains("starter") and not screen.contains("leaver")
}

test "a line whose amount isn't its hours at its rate is pointed out" {
  browser = browser_of(
    ["N,Acme,Ann,Basic,,40,15,600"],
    ["N,Acme,Ann,Basic,,40,15,6000", "N,Acme,Ann,Basic,2027-01-10,,,50"],
  )
  screen = screen_after(to_lines, browser)
  expect screen.contains("rate 15.00 → 15.00")
  expect screen.contains("40 h × 15.00 ≠ 6,000.00 hours × rate is 600.00")
  expect screen.contains("Line 3: 50.00 advance for 2027-01-10")
}

test "so is pay for no hours at a stated rate, unless it's a flat fee" {
  screen = prose_after(
    to_lines,
    browser_of(
      ["N,Acme,W1,Basic,,40,15,600"],
      ["N,Acme,W1,Basic,,0,15,600", "N,Acme,W1,Basic,,,75,75"],
    ),
  )
  expect screen.contains("Mistyped +600.00: line 2 of this run didn't pay hours × rate.")
  expect screen.contains("This week's pay at 15.00 was 600.00 over. Flat pay 0.00 → 75.00.")
  expect screen.contains("Line 2: 0 h × 15.00 ≠ 600.00 hours × rate is 0.00")
  expect screen.contains("Line 3: 75.00 2027-01-03,")
}

test "the sentence gives a miscalculated line's stated rate, and how far over or under it was" {
  (right, over) = ("N,Acme,W1,Basic,,40,15,600", "N,Acme,W1,Basic,,40,15,6000")
  rates = "4{to_lines}"
  expect prose_after(rates, browser_of([over], ["N,Acme,W1,Basic,,20,15,300"])).contains(
    "Hours 40 → 20, rate 15.00 → 15.00. Last week's pay at 15.00 was 5,400.00 over. Last week,"
  )
  expect prose_after(rates, browser_of([right], [right, "N,Acme,W1,Overtime,,4,22.50,900"]))
    .contains("Hours 0 → 4. This week's pay at 22.50 was 810.00 over. Last week,")
  expect prose_after(
    rates,
    browser_of([right], ["N,Acme,W1,Basic,,20,15,30", "N,Acme,W1,Basic,,20,17,350"]),
  ).contains("This week's pay at 15.00 was 270.00 under. This week's pay at 17.00 was 10.00 over.")
  expect prose_after(to_lines, browser_of([right], [over, "N,Acme,W1,Basic,,-40,15,-6000", right]))
    .contains("rate 15.00 → 15.00. This week's pay at 15.00 had slips that cancel out.")
}

test "both ends of a move tell of a miscalculated amount" {
  last: List<Text> = ["N,Acme,W1,Basic,,40,15,6000"]
  this: List<Text> = ["N,Bolt,W1,Basic,,40,16,640"]
  expect prose_after(to_lines, browser_of(last, this))
    .contains("Hours 40 → 0. 40 hours moved out. Last week's pay at 15.00 was 5,400.00 over.")
  expect prose_after("\r{down}\r\r\r", browser_of(last, this)).contains(
    "rate 15.00 → 16.00. 40 hours moved in at 15.00. "
      + "Elsewhere, last week's pay at 15.00 was 5,400.00 over."
  )
}

test "the sentence tells of pay for hours that cancel out" {
  repriced: List<Text> = ["N,Acme,W1,Basic,,-40,15,-600", "N,Acme,W1,Basic,,40,20,800"]
  expect prose_after("4{to_lines}", browser_of(repriced, ["N,Acme,W1,Basic,,5,20,100"]))
    .contains("Hours 0 → 5. Pay for hours that cancel out 200.00 → 0.00. Last week,")
  expect prose_after("4{to_lines}", browser_of(["N,Acme,W1,Basic,,,,0"], repriced))
    .contains("Pay for hours that cancel out 0.00 → 200.00. Last week,")
}

test "a reversed line that states a rate may move rounding, and if it's exact leaves the average" {
  (more, hours, rates, average) = each(
    ("", "613.83", "18.40", "15.54"),
    (",40,20,800 ,-40,20,-800", "613.04", "19.19", "15.54"),
    (",40,20,800 2026-12-26,-40,20,-800", "613.04", "19.19", "15.52"),
  )
  last =
    ",0.25,15.02,3.76 ,0.25,16.02,4.01 {more}".words().map(line => "North,Acme,W1,Basic,{line}")
  screen = prose_after(to_lines, browser_of(last, ["North,Acme,W1,Basic,,40,16,640"]))
  expect screen.contains("3 Hours +{hours}") and screen.contains("4 Rates +{rates}")
  expect screen.contains("rate about {average} → 16.00.")
}

test "each end of a move shows all of the other end's lines" {
  last: List<Text> = ["N,Acme,W1,Basic,,8,15,120", "N,Acme,W1,Basic,,7,15,105"]
  this: List<Text> = ["N,Bolt,W1,Basic,,6,15,90", "N,Bolt,W1,Basic,,5,15,75"]
  screen = prose_after("\r{each("", down)}\r\r\r", browser_of(last, this))
  for row in last + this { expect screen.contains(row) }
}

test "many lines scroll" {
  daily = List.filled(20, Text("N,Acme,Ann,Basic,,1,15,15"))
  browser = browser_of(daily, daily)
  expect not frame_after(to_lines, browser).text().contains("Line 21")
  expect frame_after("{to_lines}{down.repeat(99)}{up}", browser).text().contains("Line 21")
}

test "b above a worker's kinds of pay explains itself, until the next key" {
  expect screen_after("b", agency()).contains("A bookmark is for one kind")
  expect screen_after("b0", agency()) == screen_after("", agency())
}

// Bookmarks Bo's move to Bolt, and then Ed, and returns to the agency.
const mark_two = "4{to_kinds}b{left}{left}{left}1{to_lines}b{left}{left}{left}{left}"

test "c lists the calls to make, and Enter goes to one's lines" {
  expect screen_after("c", agency()).contains("0 calls to make")
  expect screen_after("{mark_two}c", agency()).contains("""
    2 calls to make
    ★ Bo +360.00
    North › Bolt › Basic Hours
    ★ Ed +356.00
    South › Cray › Basic Starters
    """)
  expect screen_after("{mark_two}c{down}\r", agency())
    .contains("★ Agency › South › Cray › Ed › Basic")
  expect screen_after("{mark_two}c{left}", agency()) == screen_after(mark_two, agency())
}

test "b removes a call from the list" {
  expect screen_after("{mark_two}c{down}b", agency()).contains("1 call to make\n★ Bo")
  expect screen_after("{mark_two}c{down}bbb", agency()).contains("0 calls to make")
}

test "a bookmark whose lines have gone is kept until it's removed" {
  var browser = agency()
  browser.set_bookmarks([
    pay.Address { branch: "North", client: "Acme", worker: "Zed", kind: "Basic" },
  ])
  screen = screen_after("c\r", browser)
  expect screen.contains("★ Zed no longer in these runs") and screen.contains("Neither file")
  expect frame_after("cb", browser).text().contains("0 calls")
}

test "a call has the worker's name and phone number, if the file does" {
  heading = "pay_week,branch,client,worker,name,phone,kind,work_week,hours,rate,amount\n"
  this = pay_file.parse("this.csv", heading + "2027-01-03,N,Acme,W1,Ann Lee,555-0101,Basic,,2,9,18")
  browser = Browser.new(samples.last_run(["N,Acme,W1,Basic,,1,9,9"]), this)
  expect screen_after("{to_kinds}bc", browser).contains("★ Ann Lee (W1) 555-0101 +9.00")
}

test "a line with no name or number doesn't hide those on the worker's other lines" {
  basic = "N,Acme,W1,Basic,,40,15,600,Ann Lee,555-0101"
  browser = Browser.new(
    named_run(last_week, [basic]),
    named_run(this_week, ["N,Acme,W1,Basic,{last_week},1,15,15,,", basic]),
  )
  expect rows_after("\r\r", browser) == ["Ann Lee (W1) +15.00 600.00 615.00 Corrections"]
  expect screen_after("{to_kinds}bc", browser).contains("★ Ann Lee (W1) 555-0101 +15.00")
}

test "a call about work that has ended has this week's number" {
  browser = Browser.new(
    named_run(last_week, ["N,Acme,W1,Basic,,40,15,600,Ann Lee,555-0101"]),
    named_run(this_week, ["N,Bolt,W1,Basic,,20,15,300,Ann Lee,555-0202"]),
  )
  expect screen_after("{to_kinds}bc", browser).contains("★ Ann Lee (W1) 555-0202 -600.00")
}

type Detail = Int where 0 <= it <= 2

// A detail of 0 is left blank.
type NamedLine { client: Detail, worker: Detail, name: Detail, phone: Detail }

fn NamedLine.row(self) -> Text {
  "N,C{@client},W{@worker},Basic,,,,0,{["", "Ann", "Bo"][@name]},{["", "555-1", "555-2"][@phone]}"
}

test "a call has this run's first name and number for its worker, or else the last run's" (
  called: NamedLine,
  others_last: List<NamedLine>,
  this: List<NamedLine>,
) {
  last = others_last + [called]
  var browser = Browser.new(
    named_run(last_week, last.map(line => line.row())),
    named_run(this_week, this.map(line => line.row()) + ["N,C9,W9,Basic,,,,0,Cy,555-9"]),
  )
  browser.set_bookmarks([
    pay.Address {
      branch: "N",
      client: "C{called.client}",
      worker: "W{called.worker}",
      kind: "Basic",
    },
  ])

  own = (this + last).filter(line => line.worker == called.worker)
  id = "W{called.worker}"
  name = [id, "Ann ({id})", "Bo ({id})"][own.first_where(line => line.name != 0)?.name else 0]
  phone = ["", " 555-1", " 555-2"][own.first_where(line => line.phone != 0)?.phone else 0]
  expect screen_after("c", browser).lines()[2] == "★ {name}{phone} 0.00"
}

// Returns the lines below the table's heading, whose last column has to be Mostly.
fn rows_after(keys: Str, browser: Browser) -> List<Text> {
  (_, below) = screen_after(keys, browser).cut_text("This week Mostly\n")
  lines = (below else panic("there's no Mostly column")).lines()
  lines[..lines.size - 1].filter(line => not line.is_empty()).map(line => Text(line))
}

test "a row that went up names the cause that added the most" {
  browser = browser_of(
    ["North,Acme,W1,Basic,,20,15,300", "North,Acme,W2,Basic,,40,15,600"],
    ["North,Acme,W1,Basic,,40,15,600", "North,Acme,W3,Basic,,30,15,450"],
  )
  expect rows_after("", browser) == ["North +150.00 900.00 1,050.00 Starters"]
  expect rows_after(enter, browser) == ["Acme +150.00 900.00 1,050.00 Starters"]
}

test "a row that went down names the cause that took away the most" {
  browser = browser_of(
    ["North,Acme,W1,Basic,,40,15,600", "North,Acme,W2,Basic,,30,15,450"],
    ["North,Acme,W1,Basic,,20,15,300", "North,Acme,W3,Basic,,40,15,600"],
  )
  expect rows_after("", browser) == ["North -150.00 1,050.00 900.00 Leavers"]
}

test "every level and the call name a cause that went the way of the change" {
  browser = browser_of(
    ["North,Acme,W1,Basic,,40,15,600"],
    ["North,Acme,W1,Basic,,30,18,540", "North,Acme,W1,Basic,{last_week},8,15,120"],
  )
  for depth, name in ["North", "Acme", "W1", "Basic"] {
    expect rows_after(enter.repeat(depth), browser) == ["{name} +60.00 600.00 660.00 Corrections"]
  }

  expect screen_after("{to_kinds}bc", browser)
    .contains("★ W1 +60.00\nNorth › Acme › Basic Corrections\n")
}

test "a row whose causes cancel out says so" {
  browser = browser_of(["North,Acme,W1,Basic,,40,15,600"], ["North,Acme,W2,Basic,,40,15,600"])
  expect rows_after("", browser) == ["North 0.00 600.00 600.00 Cancels out"]
  expect rows_after(enter, browser) == ["Acme 0.00 600.00 600.00 Cancels out"]
  expect rows_after("\r\r", browser)
    == ["W1 -600.00 600.00 0.00 Leavers", "W2 +600.00 0.00 600.00 Starters"]
}

test "the ids 007 and 7 are different workers" {
  browser = browser_of(["North,Acme,007,Basic,,40,15,600"], ["North,Acme,7,Basic,,40,15,600"])
  screen = screen_after("", browser)
  expect screen.contains("1 Starters +600.00") and screen.contains("2 Leavers -600.00")
  expect rows_after("\r\r", browser)
    == ["007 -600.00 600.00 0.00 Leavers", "7 +600.00 0.00 600.00 Starters"]
}

test "a call whose causes cancel out says so" {
  browser = browser_of(["North,Acme,W1,Basic,,40,15,600"], ["North,Acme,W1,Basic,,30,20,600"])
  expect screen_after("{to_kinds}bc", browser)
    .contains("★ W1 0.00\nNorth › Acme › Basic Cancels out\n")
}

test "a row whose five causes are all zero names none" {
  browser = browser_of(["North,Acme,W1,Basic,,40,15,600"], ["North,Bolt,W1,Basic,,40,15,600"])
  expect rows_after("", browser) == ["North 0.00 600.00 600.00"]
  expect rows_after(enter, browser)
    == ["Acme -600.00 600.00 0.00 Hours", "Bolt +600.00 0.00 600.00 Hours"]
}

test "on a tie, a row names the cause that's first in the chart" {
  low: List<Text> = ["North,Acme,W1,Basic,,20,15,300"]
  expect rows_after("", browser_of(low, ["North,Acme,W1,Basic,,30,20,600"]))
    == ["North +300.00 300.00 600.00 Hours"]
  expect rows_after("", browser_of(low, ["North,Acme,W1,Basic,,15,10,150"]))
    == ["North -150.00 300.00 150.00 Hours"]
}

test "a line that's a cent out is taken as paid, even where that cent is scaled" {
  browser = browser_of(["North,Acme,W1,Basic,,0.5,15,7.51"], ["North,Acme,W1,Basic,,40,16,640"])
  expect rows_after("", browser) == ["North +632.49 7.51 640.00 Hours"]

  screen = screen_after(to_lines, browser)
  expect screen.contains("3 Hours +593.29") and screen.contains("4 Rates +39.20")
  expect screen.contains("Line 2: 0.5 h × 15.00 = 7.51\n")
}

test "the example files put Coastal Packing's fall down to hours" {
  browser = Browser.new(
    pay_file.parse("last-week.csv", example_last_week),
    pay_file.parse("this-week.csv", example_this_week),
  )
  expect rows_after("{down}\r", browser).has("Coastal Packing -177.20 3,318.00 3,140.80 Hours")
}

test "a row keeps its own figures, in full, as a long list scrolls" {
  // The last row's totals are far wider than any that the list opens with.
  last = List.filled_by(
    40,
    at => Text("B{at},Acme,W{at},Bonus,,,,{if at == 0 { 999_999_999 } else { 0 }}"),
  )
  this = List.filled_by(
    40,
    at => Text("B{at},Acme,W{at},Bonus,,,,{if at == 0 { 999_999_999 } else { at }}"),
  )
  var browser = browser_of(last, this), session = ui.Session.new((70, 24))
  for at in reverse 0..40 {
    expect squeezed(ui.highlighted_text(render(edit session, edit browser)))
      == if at == 0 {
        "B0 0.00 999,999,999.00 999,999,999.00"
      } else {
        "B{at} +{at}.00 0.00 {at}.00 Rates"
      }

    session.send_keys(down)
  }
}

test "Page Down and Page Up go as far as the ends of the rows" {
  last: List<Text> = ["B1,Acme,W0,Basic,,1,1,1"]
  this = last + List.filled_by(40, at => Text("B{at + 1},Acme,W{at + 1},Basic,,,,{at + 1}"))
  (browser, to_end) = (browser_of(last, this), page_down.repeat(9))
  expect screen_after("{to_end}{keys.right}", browser).lines()[1] == "Agency › B1"
  expect screen_after("{to_end}{page_up.repeat(9)}{keys.right}", browser).lines()[1]
    == "Agency › B40"
}

test "long names give way to the id, the kind, the number and the change" {
  place = "Northside Industrial,Consolidated Harbor Logistics Inc.,W10482,Basic"
  contact = "Maria Guadalupe Hernandez-Villanueva de la Cruz,+1 (555) 010-0199"
  browser = Browser.new(
    named_run(last_week, ["{place},,40,15,600,{contact}"]),
    named_run(this_week, ["{place},,40,15,6000,{contact}"]),
  )
  expect screen_after(to_lines, browser).lines()[1].ends_with("… (W10482) › Basic")
  expect screen_after("{to_lines}bc", browser)
    .lines()[2]
    .ends_with("… (W10482) +1 (555) 010-0199 +5,400.00")
}

fn footer_after(keys: Str, can_report: Bool) -> Text {
  var browser = agency()
  browser.can_report = can_report
  frame_after(keys, browser).text().lines()[23].trim_end()
}

test "the footer has w wherever it writes a report, and fits in 80 columns" {
  opened = enter.repeat(each(0..=4))
  expect footer_after(opened, can_report: true).ends_with("f findings  w write  q quit")
  expect footer_after(opened, can_report: false).ends_with("f findings  q quit")
  listing = opened + each("c", "f")
  expect footer_after(listing, can_report: true) == footer_after(listing, can_report: false)
}
