// The list of bookmarks, with what's needed to make each phone call.
import extra/term_ui as ui
import ./browser { Browser, Call }
import ./figures
import ./fitting { Piece, two_ends }
import ./headings
import ./row_table
import ./styles

pub fn show(edit browser: Browser) {
  ui.label(" {browser.calls.size.with_noun("call", "calls")} to make", style: styles.heading)
  if browser.calls.is_empty() {
    ui.text(" Open a worker, and press b on a kind of pay to put it here.")
    ui.spacer()
  } else {
    ui.with_size((columns, _) => {
      browser.selected_call = ui.list(
        "calls",
        browser.calls.size,
        browser.selected_call,
        takes_focus: false,
        at => { show_call(browser, browser.calls[at], columns) },
      )
    })
  }

  if ui.is_pressed(:enter) or ui.is_pressed(:right) { browser.open_call() }
  if ui.is_pressed(:char('b')) { browser.remove_call() }
}

fn show_call(browser: Browser, call: Call, screen_columns: Size) {
  place: List<Piece> = [:whole("   ")] + headings.place(call.written)
  var worker: List<Piece> = [:whole(" ★ ")]
  at = call.pair else {
    two_ends(
      worker + [fitting.detail(call.written.worker)],
      "no longer in these runs",
      screen_columns,
    )
    return two_ends(place, "", screen_columns)
  }

  pair = browser.pairs[at]
  worker += headings.title(pair, :worker, browser.contacts.value)
  if browser.contacts.phone(pair.address.worker) is some(phone) {
    worker += [:whole("  "), fitting.detail(phone)]
  }

  two_ends(worker, figures.signed(pair.bridge.change()), screen_columns)
  two_ends(place, row_table.mostly(pair.bridge), screen_columns)
}
