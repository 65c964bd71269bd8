// A Session runs the view with no terminal.
import extra/term_ui as ui
import extra/tui { Frame }
import ./bookmarks
import ./browser { Browser }
import ./view

pub fn render(edit session: ui.Session, edit browser: Browser) -> Frame {
  session.render((edit provider) => with ui.View = edit provider {
    view.show(edit browser)
    pretend_to_save(edit browser)
  })
}

fn pretend_to_save(edit browser: Browser) {
  change = browser.unsaved.take() else return
  var saved = bookmarks.Saved {
    bookmarks: browser.calls.map(call => call.written),
    ticks: browser.ticks.value,
  }

  saved.apply(change)
  browser.set_bookmarks(saved.bookmarks)
  browser.set_ticks(saved.ticks)
}

// Each run of spaces becomes one space.
pub fn squeezed(text: Str) -> Text {
  text.lines().map(line => line.words().list().join(" ")).join("\n")
}
