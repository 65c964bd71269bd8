// The bottom of the drill: a pair's original lines, as the two files have them.
import extra/term_ui as ui
import extra/tui
import ./browser { Browser }
import ./findings_text
import ./other_ends
import ./pairing { Pair, Sides }
import ./pay { Line }
import ./side { Side }
import ./story
import ./styles
import ./wording

type Item =
  | finding(Size)
  | story
  | heading(Text)
  | line(Frozen<Line>)
  | line_elsewhere(Frozen<Line>)

pub fn show(browser: Browser) {
  pair = browser.pairs[browser.first_pair]
  elsewhere = other_ends.find(browser.pairs.value, pair)
  items = browser.listed_by_reason().map(at => Item.finding(at))
    + items_of(pair, elsewhere, browser.last.file_name, browser.this.file_name)
  name = "lines {browser.first_pair}"
  ui.scroll_list(name, items.size, takes_focus: false, at => ui.column(padding: (1, 0), () => {
    match items[at] {
      :finding(found) => show_finding(browser, found)
      :story => ui.text(story.tell(pair, elsewhere))
      :heading(title) => ui.label(title, style: styles.heading)
      :line(line) => show_line(line.value, "")
      :line_elsewhere(line) =>
        show_line(line.value, "  at {line.written.branch} › {line.written.client}")
    }
  }))

  if ui.is_pressed(:up) { ui.scroll_by(name, -1) }
  if ui.is_pressed(:down) { ui.scroll_by(name, 1) }
}

// A mover's other line is under another client, so it's brought here.
fn items_of(pair: Pair, elsewhere: Sides, last_file: Str, this_file: Str) -> List<Item> {
  first: List<Item> = [:story]
  first
    + section("Last week", last_file, pair.last, elsewhere.last)
    + section("This week", this_file, pair.this, elsewhere.this)
}

fn section(week: Str, file_name: Str, side: Side, elsewhere: Side) -> List<Item> {
  absence = if side.lines.is_empty() { "no line here " } else { "" }
  heading: List<Item> = [:heading("{week}, {absence}in {file_name}")]
  heading
    + side.lines.map(line => Item.line(line))
    + elsewhere.lines.map(line => Item.line_elsewhere(line))
}

fn show_finding(browser: Browser, at: Size) {
  is_ticked = browser.ticked.has(at)
  sentence = findings_text.sentence(browser.findings[at], is_ticked)
  if is_ticked { ui.text(sentence) } else { ui.text(sentence, style: styles.warning) }
}

fn show_line(line: Line, place: Str) {
  remarks = wording.remarks(line).map(remark => "  {remark}").join("")
  ui.styled_text([
    tui.Run { text: "Line {line.number}:  " },
    tui.Run { text: wording.sum(line), style: styles.bold },
    tui.Run { text: place + remarks, style: styles.warning },
  ])
  ui.text(line.original, style: styles.dim)
}
