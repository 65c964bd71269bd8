// The titles and the cells of a level's rows, which the screen and the report share.
import ./bridge { Bridge, Cause }
import ./drill { Level }
import ./figures

pub fn cause_title(cause: Cause?) -> Str { cause?.title else "Change" }

// Returns the titles of the five columns. The first has the rows' names.
pub fn titles(level: Level, cause: Cause?) -> List<Text> {
  [
    level.title,
    cause_title(cause),
    "Last week",
    "This week",
    if cause is none { "Mostly" } else { "Change" },
  ]
}

// Returns the four columns that follow a row's name.
pub fn cells(causes: Bridge, cause: Cause?) -> List<Text> {
  [
    figures.signed(drill.share(causes, cause)),
    figures.money(causes.last),
    figures.money(causes.this),
    if cause is none { mostly(causes) } else { figures.signed(causes.change()) },
  ]
}

// Returns what the Mostly column says of a row, which is also the cause beside a call.
pub fn mostly(causes: Bridge) -> Str {
  // Whatever changed names a cause, and never one that's zero or that went the other way.
  claim causes.change() == 0 or any cause: Cause { result == cause.title }
  claim every cause: Cause {
    if result == cause.title {
      (causes.change() > 0 and causes.amount(cause) > 0)
        or (causes.change() < 0 and causes.amount(cause) < 0)
    }
  }

  // No other cause went further that way, or as far if it's earlier in the chart.
  claim every named: Cause {
    every other: Cause {
      if result == named.title {
        (ours, theirs) = (causes.amount(named), causes.amount(other))
        (if causes.change() > 0 { ours >= theirs } else { ours <= theirs })
          and (ours != theirs or Int(named) <= Int(other))
      }
    }
  }

  claim if causes.change() == 0 {
    result == if every cause: Cause { causes.amount(cause) == 0 } { "" } else { "Cancels out" }
  }

  if causes.change() == 0 {
    return if Cause.all.all(cause => causes.amount(cause) == 0) { "" } else { "Cancels out" }
  }

  // Each of these returns the first on a tie.
  furthest = if causes.change() > 0 {
    Cause.all.max_by(cause => causes.amount(cause))
  } else {
    Cause.all.min_by(cause => causes.amount(cause))
  }

  furthest?.title else panic("there are five")
}
