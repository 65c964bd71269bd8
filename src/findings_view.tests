import ./keys { down, enter, escape, left, right, to_kinds, to_lines, up }
import ./samples { last_week }
import ./session { browser_of, frame_after, prose_after, render, screen_after }

const usual = "North,Acme,W1,Basic,,40,15,600"

fn two_findings() -> Browser {
  browser_of([usual], ["North,Acme,W1,Basic,,40,15,60", "South,Bolt,W2,Basic,,40,15,6000"])
}

test "every level says what's at stake within it, and the causes are as they were" {
  screen = screen_after("", two_findings())
  expect screen.contains("\nFindings: 2 open, 5,400.00 over and 540.00 under\n")
  expect screen.contains("Starters +6,000.00") and screen.contains("Rates -540.00")
  opened = enter.repeat(each(1..=4))
  expect screen_after(opened, two_findings())
    .contains("\nFindings: 1 open, 5,400.00 over and nothing under\n")
  expect screen_after("{down}{opened}1", two_findings())
    .contains("\nFindings: 1 open, nothing over and 540.00 under\n")
}

test "a level with no findings says so" {
  this: List<Text> = [usual, "North,Acme,W1,Basic,{last_week},40,15,600"]
  expect screen_after("", browser_of([usual], this)).contains("Corrections +600.00")
  expect screen_after("", browser_of([usual], this)).contains("Findings: 1 open, 600.00 over")
  expect screen_after(
    "",
    browser_of([usual], this + ["North,Acme,W1,Basic,{last_week},-40,15,-600"]),
  ).contains("\nFindings: none\n")
}

test "the findings are summed up on a screen that's too low for the chart" {
  expect frame_after("", two_findings(), (80, each(10, 19, 20))).text().contains("Findings: 2 open")
}

test "the sentence names the lines that repeat" {
  again = "North,Acme,W1,Basic,{last_week},40,15,600"
  expect screen_after(to_lines, browser_of([usual], [usual, again]))
    .contains("\nPaid twice +600.00: line 3 of this run and line 2 of the last are the same.")

  (day, bonus) = ("North,Acme,W1,Basic,,8,15,120", "North,Acme,W1,Basic,,,,50")
  reversal = "North,Acme,W1,Basic,,-8,15,-120"
  expect prose_after(to_lines, browser_of([usual], [day, bonus, day, reversal, day, bonus]))
    .contains(
      "Paid twice +170.00: lines 2, 4 and 6 of this run are the same, with only 1 reversed; "
        + "lines 3 and 7 of this run are the same."
    )
}

test "it names first the repeats that the last run paid, and then those with a reversal" {
  (bonus, day) = ("North,Acme,W1,Basic,,,,50", "North,Acme,W1,Basic,,8,15,120")
  again = "North,Acme,W1,Basic,{last_week},40,15,600"
  this: List<Text> = [bonus, bonus, day, day, day, "North,Acme,W1,Basic,,-8,15,-120", again]
  expect prose_after(to_lines, browser_of([usual], this)).contains(
    ": line 8 of this run and line 2 of the last are the same; "
      + "lines 4, 5 and 6 of this run are the same, with only 1 reversed; "
      + "lines 2 and 3 of this run are the same."
  )
}

test "the sentence gives the worker's hours at all clients, and the limit" {
  browser = browser_of([usual], [usual, "North,Bolt,W1,Basic,,32,20,640"])
  expect prose_after("\r{down}\r\r\r", browser).contains(
    "Long week +180.00: 72 hours at all clients, and the limit is 60. "
      + "The excess here is 12 hours at 15.00."
  )
  expect not prose_after(to_lines, browser).contains("Long week")
}

fn four_reasons() -> Browser {
  browser_of([usual], List.filled(2, Text("North,Acme,W1,Basic,,70,51,3750")))
}

test "the sentence gives every finding, from a call as well as from the rows" {
  screen = screen_after(each(to_lines, "{to_kinds}bc\r"), four_reasons())
  expect screen.contains("Findings: 4 open, 6,600.00 over and nothing under")
  for sentence in [
    "Paid twice +3,750.00: lines 2 and 3 of this run are the same.",
    "Mistyped +180.00: line 2 of this run didn't pay hours × rate.",
    "Rate jump +2,520.00: the rate went from 15.00 to 51.00.",
    "Long week +150.00: 70 hours at all clients, and the limit is 60.",
  ] {
    expect screen.contains(sentence)
  }
}

// Returns what's between the summary and the footer.
fn list_after(keys: Str, browser: Browser = two_findings()) -> List<Text> {
  lines = screen_after(keys, browser).lines().map(line => Text(line))
  lines[4..lines.size - 1].filter(line => not line.is_empty())
}

test "f lists the findings within the level, whatever cause is chosen" {
  w1: List<Text> = ["W1 -540.00", "North › Acme › Basic Mistyped"]
  expect list_after("f") == ["W2 +5,400.00", "South › Bolt › Basic Mistyped"] + w1
  expect list_after("{down}\r1f") == w1
  expect list_after("cf") == list_after("f")
  expect screen_after("{down}\r1f{each("f", escape)}", two_findings())
    == screen_after("{down}\r1", two_findings())
}

test "the keys do nothing in a list with no findings" {
  screen = screen_after("f\rb {down}", browser_of([usual], [usual]))
  expect screen == screen_after("f", browser_of([usual], [usual]))
    and screen.contains("Findings: none")
}

test "b bookmarks the finding's pair, which shows on each of its findings" {
  expect list_after("f{down}b")[2] == "★ W1 -540.00" and list_after("f{down}b")[0] == "W2 +5,400.00"
  expect screen_after("f{down}bc", two_findings()).contains("1 call to make\n★ W1")
  expect screen_after("f{down}bb", two_findings()) == screen_after("f", two_findings())
  expect list_after("fb", four_reasons()).count(line => line.starts_with("★")) == 4
}

fn forty_findings() -> Browser {
  browser_of([usual], List.filled_by(40, at => Text("B{at % 2},Acme,W{at},Basic,,1,15,{100 + at}")))
}

test "Enter opens a finding's lines, and Esc returns to the same place in the list" {
  browser = forty_findings()
  level = "1{down}"
  listing = "{level}f{down.repeat(each(0, 3, 20, 39))}{up.repeat(each(0, 4))}"
  list = frame_after(listing, browser)
  expect screen_after("{listing}\r", browser).contains("of this run didn't pay hours × rate")

  detour = each("", "4", "c{escape}", "f\r{escape}{escape}")
  back = frame_after("{listing}\r{detour}{escape}", browser)
  expect back.text() == list.text() and ui.highlighted_text(back) == ui.highlighted_text(list)
  expect frame_after("{listing}c{escape}", browser).text() == list.text()

  behind = frame_after("{listing}\r{escape}{escape}", browser)
  expect behind.text() == frame_after(level, browser).text()
  expect ui.highlighted_text(behind) == ui.highlighted_text(frame_after(level, browser))
}

fn heading_after(keys: Str) -> Text { screen_after(keys, two_findings()).lines()[1] }

test "the findings keep their selection behind the calls, but not once they've been left" {
  expect heading_after("f{down}c{each("f", "c", escape)}{right}")
    == "Agency › North › Acme › W1 › Basic"
  expect heading_after("f{down}fcf{right}") == "Agency › South › Bolt › W2 › Basic"
}

test "f leaves the calls behind for good, and opening a call leaves both lists" {
  expect screen_after("cf{escape}", two_findings()) == screen_after("", two_findings())
  expect heading_after("fbc{right}") == "★ Agency › South › Bolt › W2 › Basic"
  expect screen_after("fbc{right}", two_findings()).contains("\nLine 3: 40 h × 15.00 ≠ 6,000.00")
}

test "Esc from a call's lines goes up a level, however the calls were reached" {
  expect screen_after("fb{each("", enter)}c\r{escape}", two_findings())
    .contains("Change by kind of pay")
}

test "the finding that was opened is in view again, though the screen has shrunk" {
  var browser = forty_findings(), session = ui.Session.new((80, 60))
  session.send_keys("f{down.repeat(20)}\r")
  _ = render(edit session, edit browser)
  session.resize((80, 24))
  session.send_keys(left)
  expect ui.highlighted_text(render(edit session, edit browser)).contains("W19 ")
}

test "Space ticks a finding, which stays in its place and changes no other" {
  expect list_after("f ", four_reasons()).filter(line => line.contains("W1"))
    == ["✓ W1 +3,750.00", "W1 +2,520.00", "W1 +180.00", "W1 +150.00"]
  expect screen_after("f {escape}", four_reasons())
    .contains("\nFindings: 3 open, 2,850.00 over and nothing under\n")
  expect screen_after("f \r", four_reasons()).contains("\n✓ Paid twice +3,750.00: lines 2 and 3")
  expect screen_after("f  ", four_reasons()) == screen_after("f", four_reasons())
}

test "a level whose findings are all ticked says that none are open" {
  expect screen_after("f {escape}\r", two_findings()).contains("\nFindings: none open, 1 ticked\n")
  expect screen_after("f {escape}{down}\r", two_findings())
    .contains("\nFindings: 1 open, nothing over and 540.00")
}
