// The names and sentences on the screen.
import ./bridge { Cause }
import ./drill { Level }
import ./pairing { Pair }

// Returns the pair's branch, client, worker or kind, as this week's file writes it if it's there.
pub fn title(pair: Pair, level: Level) -> Text {
  line = pair.this.lines.first() else pair.last.lines.first() else panic("a pair has a line")
  written = drill.part(line.written, level)
  if level is :worker and not line.name.is_empty() { "{line.name} ({written})" } else { written }
}

pub fn cause_title(cause: Cause?) -> Str { cause?.title else "Change" }

pub table meaning(cause: Cause?) -> Str {
  none               => "all five causes together"
  some(:starters)    => "paid for this week, and nowhere for last week"
  some(:leavers)     => "paid for last week, and nowhere for this week"
  some(:hours)       => "more or fewer hours, at last week's rates"
  some(:rates)       => "new rates on this week's hours, and flat pay"
  some(:corrections) => "back pay in this run, less that in the last"
}
