import extra/tui { Frame }
import ./samples { last_week }
import ./session { render, squeezed }

const down = "\x1b[B"

const usual = "North,Acme,W1,Basic,,40,15,600"

fn browser_of(this: [Text], last: [Text] = [usual]) -> Browser {
  Browser.new(samples.last_run(last), samples.this_run(this))
}

fn two_slips() -> Browser {
  browser_of(["North,Acme,W1,Basic,,40,15,60", "South,Bolt,W2,Basic,,40,15,6000"])
}

fn frame_after(keys: Str, take browser: Browser, size: (Int, Int) = (80, 24)) -> Frame {
  var session = ui.Session.new(size)
  session.send_keys(keys, uses_alt: false)
  render(edit session, edit browser)
}

fn screen_after(keys: Str, browser: Browser = two_slips()) -> Text {
  squeezed(frame_after(keys, browser).text())
}

test "every level says what's at stake within it, and the causes are as they were" {
  screen = screen_after("")
  expect screen.contains("\nFindings: 2 open, 5,400.00 over and 540.00 under\n")
  expect screen.contains("Starters +6,000.00") and screen.contains("Rates -540.00")
  opened = "\r".repeat(each(1..=4))
  expect screen_after(opened).contains("\nFindings: 1 open, 5,400.00 over and nothing under\n")
  expect screen_after("{down}{opened}1")
    .contains("\nFindings: 1 open, nothing over and 540.00 under\n")
}

test "a level with no findings says so" {
  this: List<Text> = [usual, "North,Acme,W1,Basic,{last_week},40,15,600"]
  expect screen_after("", browser_of(this)).contains("Corrections +600.00")
  expect screen_after("", browser_of(this)).contains("Findings: 1 open, 600.00 over")
  expect screen_after("", browser_of(this + ["North,Acme,W1,Basic,{last_week},-40,15,-600"]))
    .contains("\nFindings: none\n")
}

test "the findings are summed up on a screen that's too low for the chart" {
  expect frame_after("", two_slips(), (80, each(10, 19, 20))).text().contains("Findings: 2 open")
}
