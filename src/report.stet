// The level that's open, as plain text to hand on. It uses the screen's own words and figures.
import unicode
import ./bridge { Bridge, Cause }
import ./browser { Browser }
import ./drill { Level }
import ./figures
import ./findings_text
import ./fitting
import ./headings
import ./other_ends
import ./row_table
import ./story
import ./wording

// A longer name pushes its own figures along, and not those of every row.
const max_padded_columns = 40

pub fn text(browser: Browser) -> Text {
  details = if browser.level() is some(level) { rows(browser, level) } else { sentences(browser) }
  sections = [
    heading(browser),
    steps(browser.total),
    [findings_text.summary(browser.listed.size, browser.stakes)],
    [choice(browser.cause)] + details,
  ]

  sections.map(lines => lines.map(line => "{plain(line)}\n").join("")).join("\n")
}

fn heading(browser: Browser) -> List<Text> {
  (last, this) = (browser.last.week, browser.this.week)
  warning = if wording.gap_warning(last, this) is some(gap) { "  {gap}" } else { "" }
  pair = browser.pairs[browser.first_pair]
  total = browser.total
  [
    "{wording.weeks(last, this)}{warning}",
    fitting.joined(headings.of_level(pair, browser.trail.size, browser.contacts.value)),
    "{figures.movement(total.last, total.this)}  {wording.hours_worked(total)}",
  ]
}

fn steps(total: Bridge) -> List<Text> {
  var cells: List<List<Text>> = [["Last week", figures.money(total.last)]]
  for cause in Cause.all {
    cells.push([cause.title, figures.signed(total.amount(cause))])
  }

  cells.push(["This week", figures.money(total.this)])
  lined_up(cells)
}

fn choice(cause: Cause?) -> Text {
  chosen = cause else return "Chosen: {wording.meaning(none)}"
  "Chosen: {chosen.title} ({wording.meaning(chosen)})"
}

fn rows(browser: Browser, level: Level) -> List<Text> {
  if browser.rows.is_empty() {
    return ["Nothing here is under {row_table.cause_title(browser.cause)}."]
  }

  var cells: List<List<Text>> = [row_table.titles(level, browser.cause)]
  for row in browser.rows.value {
    title = headings.title(browser.pairs[row.first_pair], level, browser.contacts.value)
    name: List<Text> = [plain(fitting.joined(title))]
    cells.push(name + row_table.cells(row.bridge, browser.cause))
  }

  lined_up(cells)
}

fn sentences(browser: Browser) -> List<Text> {
  pair = browser.pairs[browser.first_pair]
  var found = browser.listed_by_reason()
    .map(at => findings_text.sentence(browser.findings[at], browser.ticked.has(at)))
  told = story.tell(pair, other_ends.find(browser.pairs.value, pair))
  if not told.is_empty() { found.push(told) }
  found
}

// Makes a line of each list of cells. The first column is aligned left, and the others right.
fn lined_up(cells: [List<Text>]) -> List<Text> {
  var widths = List.filled(cells[0].size, 0)
  for row in cells {
    for column, cell in row {
      width = unicode.display_width(cell)
      if width <= max_padded_columns { widths[column] = max(widths[column], width) }
    }
  }

  cells.map(row => {
    var line = ""
    for column, cell in row {
      padding = " ".repeat(max(widths[column] - unicode.display_width(cell), 0))
      line.add(if column == 0 { "{cell}{padding}" } else { "  {padding}{cell}" })
    }

    line.trim_end()
  })
}

// A name in a pay file may have a line break, or the escape that starts a color.
fn plain(line: Str) -> Text {
  var safe = ""
  for letter in line.chars {
    safe.push_char(if letter.is_unsafe_to_print() { ' ' } else { letter })
  }

  safe
}
