// Walks through drawn runs, ticking and bookmarking, and after each key compares the screen with
// the plain model. It keeps its own account of what's open, and never looks inside the Browser.
import random
import extra/term_ui as ui
import extra/tui { Frame }
import ./browser { Browser }
import ./figures
import ./findings_model { Found, reason_titles }
import ./keys { down, enter, left }
import ./pay { Hours, Money }
import ./report
import ./session { render, squeezed }

// `row` is none at a level, and otherwise the finding that's selected in its list.
type Spot { trail: List<Text>, row: Int? }

type Walk {
  found: List<Found>,
  spot: Spot = Spot { trail: [], row: none },
  ways_back: List<Spot> = [],
  ticked: Set<Found> = Set(),
  marked: Set<List<Text>> = Set(),
}

fn Walk.listed(self) -> List<Found> {
  @found.filter(each => each.address[..@spot.trail.size] == @spot.trail)
}

const drawn_keys: List<Text> = [enter, enter, left, left, down, down, " ", " ", "b", "f"]

// screen.tests checks which row is highlighted at a level, so this just reads it.
fn Walk.press(edit self, key: Str, highlighted: Str) {
  row = @spot.row else return @press_in_level(key, highlighted)
  if key == "f" or key == left { @spot.row = none }
  finding = @listed().get(row) else return
  match key {
    keys.enter => @ways_back.push(replace(edit @spot, Spot { trail: finding.address, row: none }))
    keys.down => @spot.row = min(row + 1, @listed().size - 1)
    " " => toggle(edit @ticked, finding)
    "b" => toggle(edit @marked, finding.address)
    else => {}
  }
}

fn Walk.press_in_level(edit self, key: Str, highlighted: Str) {
  name = highlighted.words().first_where(word => not word.starts_with("★"))
  below = if name is some(part) { @spot.trail + [part] } else { @spot.trail }
  match key {
    "f" => @spot.row = 0
    keys.enter => @spot.trail = below
    keys.left => if @ways_back.pop() is some(spot) { @spot = spot } else { _ = @spot.trail.pop() }
    "b" if below.size == 4 => toggle(edit @marked, below)
    else => {}
  }
}

fn toggle<T: Key + Copy + Owned>(edit items: Set<T>, item: T) {
  if items.has(item) { _ = items.swap_remove(item) } else { items.add(item) }
}

fn signed(cents: Int) -> Text { figures.signed(Money.units(cents)) }

fn total(cents: Int) -> Text {
  if cents == 0 { "nothing" } else { figures.money(Money.units(cents)) }
}

fn Walk.summary(self) -> Text {
  if @listed().is_empty() { return "Findings: none" }
  open = @listed().filter(each => not @ticked.has(each))
  if open.is_empty() { return "Findings: none open, {@listed().size} ticked" }
  (over, under) = (open.sum(each => max(each.cents, 0)), open.sum(each => max(-each.cents, 0)))
  "Findings: {open.size} open, {total(over)} over and {total(under)} under"
}

fn Walk.tick(self, finding: Found) -> Str {
  if @ticked.has(finding) { "✓ " } else { "" }
}

fn Walk.item(self, finding: Found) -> Text {
  at = finding.address
  "{@tick(finding)}{if @marked.has(at) { "★ " } else { "" }}{at[2]} {signed(finding.cents)}\n"
    + "{at[0]} › {at[1]} › {at[3]} {reason_titles[finding.reason]}"
}

fn Walk.expect_shown(self, frame: Frame) {
  lines = squeezed(frame.text()).lines().map(line => Text(line))
  expect lines[1].ends_with("Agency{@spot.trail.map(name => " › {name}").join("")}")
  expect lines.has(@summary())
  if @spot.row is some(row) {
    items = @listed().map(finding => @item(finding))
    expect lines[4..lines.size - 1].join("\n").trim() == items.join("\n")
    expect squeezed(ui.highlighted_text(frame)) == (items.get(row) else "")
  } else if @spot.trail.size == 4 {
    sentences = lines.filter(line => reason_titles.any(title => line.contains("{title} ")))
    expect sentences.map(line => Text(line.cut(':').0))
      == @listed()
        .sorted_by(each => each.reason)
        .map(each => "{@tick(each)}{reason_titles[each.reason]} {signed(each.cents)}")
  }
}

// A report has the screen's line about the findings, and all that's between that and a pair's
// lines.
fn Walk.expect_reported(self, text: Str, frame: Frame) {
  lines = text.lines()
  expect lines[12] == @summary()
  if @spot.trail.size < 4 or @spot.row is not none { return }

  // Spaces are left out, so that it doesn't matter where the screen wraps.
  wanted = "{lines[12]}{lines[15..].join("")}Last week,".words().list().join("")
  expect squeezed(frame.text()).words().list().join("").contains(wanted)
}

test "each level's count, totals, list and sentences are those of its findings" (seed: u64) {
  var rng = random.new(seed)
  runs = findings_model.drawn_runs(edit rng)
  var browser = Browser.new(runs.last_run(), runs.this_run(), Hours.units(runs.max_hours * 10_000))
  var walk = Walk { found: runs.findings() }, session = ui.Session.new((80, 100))
  var frame = render(edit session, edit browser)
  for _ in 0..60 {
    key = drawn_keys[rng.below(drawn_keys.size)]
    session.send_keys(key)
    walk.press(key, ui.highlighted_text(frame))
    frame = render(edit session, edit browser)
    walk.expect_shown(frame)
    walk.expect_reported(report.text(browser), frame)
  }
}
