// What the screen says of the findings within the level that's open.
import extra/term_ui as ui
import ./browser { Browser }
import ./figures
import ./findings_text
import ./fitting { Piece, two_ends }
import ./headings
import ./styles

const rows_per_finding = 2

pub fn summary(browser: Browser) {
  line = " {findings_text.summary(browser.listed.size, browser.stakes)}"
  if browser.stakes.open == 0 {
    ui.label(line, style: styles.dim)
  } else {
    ui.text(line, style: styles.warning)
  }
}

pub fn show(edit browser: Browser) {
  summary(browser)
  if browser.listed.is_empty() { return ui.spacer() }

  // The list forgets how far it's scrolled while it isn't drawn, and any key may leave it.
  ui.intercept_keys(_ => {
    browser.top_finding = ui.visible_items("findings").0
    false
  })

  ui.with_size((columns, rows) => {
    room = max(rows / rows_per_finding, 1)
    browser.selected_finding = ui.list(
      "findings",
      browser.listed.size,
      browser.selected_finding,
      takes_focus: false,
      height: :fixed(room * rows_per_finding),
      at => { show_finding(browser, browser.listed[at], columns) },
    )

    if ui.after("appeared", 0s) {
      // The selection has to be in view, even if the screen has shrunk meanwhile.
      selected = browser.selected_finding
      ui.scroll_to("findings", browser.top_finding.clamp(max(selected + 1 - room, 0), selected))
    }
  })

  if ui.is_pressed(:enter) or ui.is_pressed(:right) { browser.open_finding() }
  if ui.is_pressed(:char('b')) { browser.toggle_bookmark() }
  if ui.is_pressed(:char(' ')) { browser.toggle_tick() }
}

fn show_finding(browser: Browser, at: Size, screen_columns: Size) {
  finding = browser.findings[at]
  pair = browser.pairs[finding.pair]
  tick = if browser.ticked.has(at) { "✓" } else { " " }
  star = if browser.has_call(pair) { "★" } else { " " }
  worker: List<Piece> =
    [:whole(" {tick} {star} ")] + headings.title(pair, :worker, browser.contacts.value)
  place: List<Piece> = [:whole("     ")] + headings.place(pair.latest_line().written)
  two_ends(worker, figures.signed(finding.amount), screen_columns)
  two_ends(place, finding.reason().title, screen_columns)
}
