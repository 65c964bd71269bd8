// The list of bookmarks, with what's needed to make each phone call.
import extra/term_ui as ui
import ./browser { Browser, Call }
import ./figures
import ./styles
import ./wording

pub fn show(edit browser: Browser) {
  ui.label(" {browser.calls.size.with_noun("call", "calls")} to make", style: styles.heading)
  if browser.calls.is_empty() {
    ui.text(" Open a worker, and press b on a kind of pay to put it here.")
    ui.spacer()
  } else {
    browser.selected_call = ui.list(
      "calls",
      browser.calls.size,
      browser.selected_call,
      takes_focus: false,
      at => { show_call(browser, browser.calls[at]) },
    )
  }

  if ui.is_pressed(:enter) or ui.is_pressed(:right) { browser.open_call() }
  if ui.is_pressed(:char('b')) { browser.remove_call() }
}

fn show_call(browser: Browser, call: Call) {
  place = "{call.written.branch} › {call.written.client} › {call.written.kind}"
  at = call.pair else {
    two_ends(" ★ {call.written.worker}", "no longer in these runs")
    return two_ends("   {place}", "")
  }

  pair = browser.pairs[at]
  worker = wording.title(pair, :worker, browser.contacts.value)
  phone = browser.contacts.phone(pair.address.worker) else ""
  two_ends(" ★ {worker}  {phone}", figures.signed(pair.bridge.change()))
  two_ends("   {place}", wording.mostly(pair.bridge))
}

fn two_ends(left: Str, right: Str) {
  ui.row(gap: 2, () => {
    ui.label(left, width: :fill)
    ui.label("{right} ")
  })
}
