// Walks through drawn runs, and after each key compares the screen with the plain model. It keeps
// its own account of what's open, and never looks inside the Browser.
import random
import extra/term_ui as ui
import extra/tui { Frame }
import ./browser { Browser }
import ./drawn { Gap }
import ./figures
import ./keys { down, enter, left, up }
import ./model { Runs, cause_titles }
import ./pay { Address, Hours, Money }
import ./report
import ./session { render, squeezed }

type Key = open | back | down | up | choose(Int?) | tab | bookmark | calls

fn Key.typed(self) -> Text {
  match self {
    :open => enter
    :back => left
    :down => down
    :up => up
    :choose(cause) => "{(cause else -1) + 1}"
    :tab => "\t"
    :bookmark => "b"
    :calls => "c"
  }
}

// It opens more than it goes back, so that it often reaches the lines.
fn next_key(edit rng: random.Rng) -> Key {
  match rng.below(21) {
    0..=4 => :open
    5..=7 => :back
    8..=10 => :down
    11 => :up
    12 | 13 => :choose(none)
    14 => :choose(rng.below(5))
    15 => :tab
    16..=18 => :bookmark
    else => :calls
  }
}

type Walk {
  runs: Runs,
  trail: List<Text> = [],
  cause: Int? = none,
  row: Int = 0,
  marked: List<List<Text>> = [],
  is_listing_calls: Bool = false,
  call: Int = 0,
}

fn Walk.rows(self) -> List<Text> { @runs.rows(@trail, @cause) }

fn Walk.press(edit self, key: Key) {
  if key is :calls {
    @is_listing_calls = not @is_listing_calls
  } else if @is_listing_calls {
    @press_in_calls(key)
  } else {
    @press_in_level(key)
  }

  @row = @row.clamp(0, max(@rows().size - 1, 0))
  if @is_listing_calls and not @marked.is_empty() { @call = @call.clamp(0, @marked.size - 1) }
}

fn Walk.press_in_level(edit self, key: Key) {
  selected = @rows().get(@row).map(name => @trail + [name])
  match key {
    :open => if selected is some(below) { @go_to(below, @cause) }
    :back => if @trail.pop() is some(name) { @row = @rows().find(name) else 0 }
    :down => @row += 1
    :up => @row -= 1
    :choose(cause) => @go_to(@trail, cause)
    :tab => @go_to(@trail, if @cause == 4 { none } else { (@cause else -1) + 1 })
    :bookmark => {
      address = selected else @trail
      if address.size < 4 { return }
      if @marked.find(address) is some(at) { @marked.remove(at) } else { @marked.push(address) }
    }
    :calls => {}
  }
}

fn Walk.press_in_calls(edit self, key: Key) {
  if key is :back { @is_listing_calls = false }
  if @marked.is_empty() { return }
  match key {
    :open => {
      @go_to(@marked[@call], none)
      @is_listing_calls = false
    }
    :down => @call += 1
    :up => @call -= 1
    :bookmark => @marked.remove(@call)
    else => {}
  }
}

fn Walk.go_to(edit self, take trail: List<Text>, cause: Int?) {
  @trail = trail
  @cause = cause
  @row = 0
}

fn money(cents: Int) -> Text { figures.money(Money.units(cents)) }

fn signed(cents: Int) -> Text { figures.signed(Money.units(cents)) }

fn hours(quarters: Int) -> Text { figures.hours(Hours.units(quarters * 2500)) }

fn Walk.stars(self, trail: [Text]) -> Text {
  count = @marked.count(address => address[..trail.size] == trail)
  if count == 0 { "" } else if count == 1 { "★ " } else { "★{count} " }
}

// The heading, and the chart's figures without its bars.
fn Walk.top_lines(self) -> List<Text> {
  totals = @runs.totals(@trail)
  movement = figures.movement(Money.units(totals.last), Money.units(totals.this))
  var lines: List<Text> = [
    "{@stars(@trail)}Agency{@trail.map(name => " › {name}").join("")}",
    "{movement} Hours {hours(totals.last_quarters)} → {hours(totals.this_quarters)}",
    "Last week {money(totals.last)}",
  ]
  for at, title in cause_titles {
    lines.push("{if @cause == at { "▸" } else { "" }}{at + 1} {title} {signed(totals.causes[at])}")
  }

  lines + ["This week {money(totals.this)}"]
}

fn Walk.table_lines(self, is_wide: Bool) -> List<Text> {
  level = ["Branch", "Client", "Worker", "Kind of pay"][@trail.size]
  title = if @cause is some(at) { cause_titles[at] } else { "Change" }
  if @rows().is_empty() {
    return ["Nothing here is under {title}. Press 0 to see every {level.lower_ascii()}."]
  }

  more_titles = " Last week This week {if @cause is none { "Mostly" } else { "Change" }}"
  var lines: List<Text> = ["{level} {title}{if is_wide { more_titles } else { "" }}"]
  for name in @rows() {
    totals = @runs.totals(@trail + [name])
    ending = if @cause is none { totals.mostly() } else { signed(totals.share(none)) }
    more = if is_wide { " {money(totals.last)} {money(totals.this)} {ending}" } else { "" }
    lines.push(squeezed("{@stars(@trail + [name])}{name} {signed(totals.share(@cause))}{more}"))
  }

  lines
}

fn Walk.call_text(self, address: [Text]) -> Text {
  totals = @runs.totals(address)
  place = "{address[0]} › {address[1]} › {address[3]}"
  squeezed("★ {address[2]} {signed(totals.share(none))}\n{place} {totals.mostly()}")
}

// A file's first line is its heading.
fn Walk.line_numbers(self, entries: [drawn.Entry]) -> List<Text> {
  var found = List<Text>()
  for at, entry in entries {
    if entry.trail() == @trail { found.push("Line {at + 2}") }
  }

  found
}

fn without_bar(line: Str) -> Text {
  line.words().filter(word => not word.chars.all(c => c is '█' | '▌' | '▐' | '≈' | '┊')).join(" ")
}

fn Walk.expect_shown(self, frame: Frame) {
  screen = squeezed(frame.text())
  lines = screen.lines().map(line => without_bar(line))
  highlighted = squeezed(ui.highlighted_text(frame))

  // The footer has the keys, or a notice that may wrap. The first line is the title bar.
  footer = lines.find_where(line => line.starts_with("↑↓") or line.starts_with("A bookmark is"))
  above_footer = lines[..footer else panic("there's no footer")]
  if @is_listing_calls and @marked.is_empty() {
    expect lines[1] == "0 calls to make"
  } else if @is_listing_calls {
    expect above_footer[2..].join("\n").trim() == @marked.map(each => @call_text(each)).join("\n")
    expect highlighted == @call_text(@marked[@call])
  } else if @trail.size < 4 {
    wanted = @table_lines(is_wide: frame.columns >= 70)
    expect lines[1..10] == @top_lines()
    expect above_footer[13..].filter(line => not line.is_empty()) == wanted
    expect highlighted == (wanted.get(@row + 1) else "")
  } else {
    expect lines[1..10] == @top_lines()

    // A mover's lines from elsewhere say where they're at.
    own = lines.filter(line => line.starts_with("Line ") and not line.contains(" at "))
    expect own.map(line => Text(line.cut(':').0))
      == @line_numbers(@runs.last) + @line_numbers(@runs.this)
  }
}

// A report has the same lines with no stars or keys, and all the columns of a wide screen.
fn Walk.expect_reported(self, text: Str) {
  lines = squeezed(text).lines().filter(line => not line.is_empty()).map(line => Text(line))
  bare = Walk { ..self, marked: [] }
  var top = bare.top_lines()
  for edit line in top[3..8] { line = line.words().list()[1..].join(" ") }
  expect lines[1..10] == top
  expect lines[11].starts_with(
    "Chosen: {if @cause is some(at) { cause_titles[at] } else { "all" }} "
  )
  if @trail.size < 4 {
    expect lines[12..]
      == bare.table_lines(is_wide: true).map(line => Text(line.cut_text(" Press 0").0))
  }
}

test "the screen and the report have the figures of the level that's open, each on its own row" (
  seed: u64,
  gap: Gap,
  is_wide: Bool,
) {
  var rng = random.new(seed)
  last = drawn.busy_run(edit rng)
  this = drawn.busy_run(edit rng)
  var browser = Browser.new(drawn.run_of(gap.days, last), drawn.run_of(0, this))

  // It starts with a few calls, since a walk alone makes few.
  marked = Set.of((this + last).first_items(rng.below(6)).map(entry => entry.trail())).keys()
  browser.set_bookmarks(marked.map(at => Address {
    branch: at[0],
    client: at[1],
    worker: at[2],
    kind: at[3],
  }))

  var walk = Walk { runs: Runs { last, this, gap }, marked }
  var session = ui.Session.new((if is_wide { 70 } else { 69 }, 90))
  walk.expect_shown(render(edit session, edit browser))
  for _ in 0..60 {
    key = next_key(edit rng)
    session.send_keys(key.typed())
    walk.press(key)
    walk.expect_shown(render(edit session, edit browser))
    walk.expect_reported(report.text(browser))
  }
}
