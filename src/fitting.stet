// Fits a line to the screen by shortening its names, so that the rest of it stays whole.
import unicode
import extra/term_ui as ui
import extra/tui { Style }

pub type Piece = whole(Text) | name(Text)

// A narrower screen just cuts each line at its end.
const min_screen_columns = 80

const max_detail_characters = 20

// An id, a kind of pay or a phone number. A very long one is shortened as a name is, or it would
// push the others out.
pub fn detail(text: Str) -> Piece {
  if unicode.grapheme_count(text) <= max_detail_characters { :whole(text) } else { :name(text) }
}

// Shows the pieces in the room that's left in the row.
pub fn label(pieces: [Piece], screen_columns: Size, style: Style = Style {}) {
  ui.with_size(height: :fixed(1), (columns, _) => {
    is_wide = screen_columns >= min_screen_columns
    ui.label(if is_wide { fitted(pieces, columns) } else { joined(pieces) }, style: style)
  })
}

pub fn two_ends(left: [Piece], right: Str, screen_columns: Size) {
  ui.row(gap: 2, () => {
    label(left, screen_columns)
    ui.label("{right} ")
  })
}

// The longest names give way first.
fn fitted(pieces: [Piece], columns: Size) -> Text {
  for name_columns in reverse 1..=columns {
    line = joined(pieces, name_columns)
    if tui.display_width(line) <= columns { return line }
  }

  // Double-width details can leave no room even for the names' ellipses.
  unicode.truncate_start(joined(pieces, 1), columns)
}

pub fn joined(pieces: [Piece], name_columns: Size? = none) -> Text {
  pieces
    .map(piece => match piece {
      :name(text) if name_columns is some(columns) => tui.truncate(text, columns)
      :name(text) | :whole(text) => text
    })
    .join("")
}

expect fitted([:name("North"), :whole(" › "), :name("Consolidated")], 16) == "North › Consoli…"
expect fitted([detail("W1"), :whole(" › "), detail("k".repeat(21))], 10) == "W1 › kkkk…"
