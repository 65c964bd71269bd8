// A Session runs the view with no terminal.
import extra/term_ui as ui
import extra/tui { Frame }
import ./browser { Browser }
import ./marks
import ./samples
import ./view

pub fn browser_of(last: [Text], this: [Text]) -> Browser {
  Browser.new(samples.last_run(last), samples.this_run(this))
}

// Types the keys into a new window, and returns what it then shows. As in main, no key uses Alt.
pub fn type_into(edit browser: Browser, keys: Str, size: (Int, Int) = (80, 24)) -> Frame {
  var session = ui.Session.new(size)
  session.send_keys(keys, uses_alt: false)
  render(edit session, edit browser)
}

pub fn frame_after(keys: Str, take browser: Browser, size: (Int, Int) = (80, 24)) -> Frame {
  type_into(edit browser, keys, size)
}

pub fn screen_after(keys: Str, browser: Browser) -> Text {
  squeezed(frame_after(keys, browser).text())
}

// Returns the screen on one line, so that it doesn't matter where a sentence wraps. It's tall
// enough to need no scroll bar.
pub fn prose_after(keys: Str, browser: Browser) -> Text {
  squeezed(frame_after(keys, browser, (80, 50)).text()).replace("\n", " ")
}

pub fn render(edit session: ui.Session, edit browser: Browser) -> Frame {
  session.render((edit provider) => with ui.View = edit provider {
    view.show(edit browser)
    pretend_to_save(edit browser)
  })
}

fn pretend_to_save(edit browser: Browser) {
  change = browser.unsaved.take() else return
  var saved = marks.Saved {
    bookmarks: browser.calls.map(call => call.written),
    ticks: browser.ticks.value,
  }

  saved.apply(change)
  browser.set_bookmarks(saved.bookmarks)
  browser.set_ticks(saved.ticks)
}

// Each run of spaces becomes one space.
pub fn squeezed(text: Str) -> Text {
  text.lines().map(line => line.words().list().join(" ")).join("\n")
}
