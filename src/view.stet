// What the screen shows, and what each key does.
import extra/term_ui as ui
import extra/tui { Style }
import ./bridge { Cause }
import ./browser { Browser }
import ./calls_view
import ./chart
import ./drill { Level, Row }
import ./figures
import ./findings_view
import ./fitting { Piece }
import ./headings
import ./lines_view
import ./pay
import ./row_table
import ./styles
import ./wording

// With less room than this below the heading, the chart gives way to the rows.
const min_rows_for_chart = 16

// On a narrower screen the rows leave out the two weeks' totals.
const min_columns_for_totals = 70

// This runs again after every key, so the state changes only inside a handler.
pub fn show(edit browser: Browser) {
  ui.intercept_keys(_ => {
    browser.notice.clear()
    false
  })

  title_bar(browser)
  match browser.screen {
    :level => show_level(edit browser)
    :calls(_) => calls_view.show(edit browser)
    :findings => {
      heading(browser)
      findings_view.show(edit browser)
    }
  }

  footer(browser)

  if ui.is_pressed(:char('c')) { browser.toggle_calls() }
  if ui.is_pressed(:char('f')) { browser.toggle_findings() }
  if ui.is_pressed(:escape) or ui.is_pressed(:left) or ui.is_pressed(:backspace) { browser.back() }
  if ui.is_pressed(:char('q')) { ui.quit() }
}

fn show_level(edit browser: Browser) {
  heading(browser)
  ui.with_size((columns, rows) => {
    if rows >= min_rows_for_chart {
      ui.canvas(
        height: :fixed(chart.height),
        (edit frame) => chart.draw(edit frame, browser.total, browser.cause),
      )
    }

    findings_view.summary(browser)
    if browser.level() is some(level) {
      row_list(edit browser, level, columns)
    } else {
      lines_view.show(browser)
    }
  })

  if ui.is_pressed(:enter) or ui.is_pressed(:right) { browser.open() }
  if ui.is_pressed(:char('b')) { browser.toggle_bookmark() }
  if ui.is_pressed(:char('w')) { browser.wants_report = true }
  if ui.is_pressed(:char('0')) { browser.choose(none) }
  for at, digit in "12345".char_list() {
    if ui.is_pressed(:char(digit)) { browser.choose(Cause.all[at]) }
  }

  if ui.is_pressed(:tab) { browser.step_cause(1) }
  if ui.is_pressed(:tab, mods: :shift) { browser.step_cause(-1) }
}

fn footer(browser: Browser) {
  if not browser.notice.is_empty() { return ui.text(" {browser.notice}", style: styles.warning) }
  keys: Text = match browser.screen {
    :level => level_keys(browser.level(), browser.can_report)
    :calls(_) => "↑↓ Enter open  Esc back  b remove"
    :findings => "↑↓ Enter open  Esc back  Space tick  b bookmark  c calls"
  }

  ui.label(" {keys}  q quit", style: styles.dim)
}

fn level_keys(level: Level?, can_report: Bool) -> Text {
  keys = match level {
    none => "↑↓ scroll  Esc back  b bookmark"
    some(:kind) if can_report => "↑↓ Enter  Esc back  0-5 cause  b bookmark"
    some(:kind) => "↑↓ Enter open  Esc back  0-5 cause  b bookmark"
    else => "↑↓ Enter open  Esc back  1-5 cause  0 all"
  }

  "{keys}  c calls  f findings{if can_report { "  w write" } else { "" }}"
}

// Shows how many bookmarks there are at or below the end of the trail.
fn stars(browser: Browser, trail: pay.Trail) -> Text {
  match browser.calls_within(trail) {
    0 => ""
    1 => "★ "
    count => "★{count} "
  }
}

fn title_bar(browser: Browser) {
  (last, this) = (browser.last.week, browser.this.week)
  ui.row(gap: 2, style: Style { background: :blue, color: :white }, () => {
    ui.label(" Why payroll moved", style: styles.bold)
    ui.spacer()
    if wording.gap_warning(last, this) is some(warning) { ui.label(warning, style: styles.warning) }
    ui.label("{wording.weeks(last, this)} ")
  })
}

fn heading(browser: Browser) {
  pair = browser.pairs[browser.first_pair]
  var opened: List<Piece> = [:whole(" {stars(browser, browser.trail)}")]
  opened += headings.of_level(pair, browser.trail.size, browser.contacts.value)
  ui.with_size(height: :fixed(1), (columns, _) => fitting.label(opened, columns, styles.bold))

  total = browser.total
  ui.row(gap: 2, () => {
    ui.label(" {figures.movement(total.last, total.this)}")
    ui.spacer()
    ui.label("{wording.hours_worked(total)} ", style: styles.dim)
  })
}

fn row_list(edit browser: Browser, level: Level, screen_columns: Size) {
  cause_title = row_table.cause_title(browser.cause)
  ui.styled_text(
    [
      tui.Run { text: " {cause_title} by {level.title.lower_ascii()}", style: styles.heading },
      tui.Run { text: "  {wording.meaning(browser.cause)}", style: styles.dim },
    ],
    wraps: false,
  )

  if browser.rows.is_empty() {
    ui.label(
      " Nothing here is under {cause_title}. Press 0 to see every {level.title.lower_ascii()}."
    )
    return ui.spacer()
  }

  // The padding keeps the figures apart.
  titles = row_table.titles(level, browser.cause)
  all_columns = [
    ui.TableColumn { title: " {titles[0]}" },
    figure_column(titles[1]),
    figure_column(titles[2].pad_start(12)),
    figure_column(titles[3].pad_start(12)),
    figure_column(titles[4].pad_start(if browser.cause is none { 7 } else { 11 })),
  ]
  columns = all_columns.first_items(if screen_columns >= min_columns_for_totals { 5 } else { 2 })

  // The name changes with the rows, so that they get their own scroll position and widths.
  name = "{browser.trail} {cause_title}"
  browser.selected = ui.table_list(
    name,
    columns,
    browser.rows.size,
    browser.selected,
    takes_focus: false,
    (at, column) => {
      ui.label(cell(browser, browser.rows[at], level, column), align: columns[column].align)
    },
  )
}

fn figure_column(title: Str) -> ui.TableColumn {
  ui.TableColumn { title, width: :fit, align: :right }
}

fn cell(browser: Browser, row: Row, level: Level, column: Size) -> Text {
  if column > 0 {
    return row_table.cells(row.bridge, browser.cause)[column - 1]
  }

  title = headings.title(browser.pairs[row.first_pair], level, browser.contacts.value)
  " {stars(browser, browser.trail + [row.key])}{fitting.joined(title)}"
}
