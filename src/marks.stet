// A mark is a bookmark, on a pair that needs a phone call, or a tick on a finding. One file keeps
// both, which the user knows as the bookmarks file.
import io
import json { Json }
import time { Date }
import ./pay { Address }
import ./ticks { Tick }

// Each bookmark is as a pay file wrote it, and they're in the order in which they were added. A
// tick is kept when the pay changes, since another window may still be showing the run that it's
// for.
pub data Saved { bookmarks: List<Address>, ticks: List<Tick> = [] }

// A file with no ticks is just as it was before there were any.
Saved is Json {
  is_saved = true
  omits_defaults = true
}

pub type Mark = bookmark(Address) | tick(Tick)

pub fn Mark.noun(self) -> Str {
  match self {
    :bookmark(_) => "bookmark"
    :tick(_) => "tick"
  }
}

// It says what the result should be, and isn't a toggle, in case another window got there first.
pub data Change { mark: Mark, is_marked: Bool }

pub data Unreadable {}

Unreadable is Shown {
  fn text(self) -> Text { "it isn't a bookmarks file" }
}

// Where the marks are kept. `folder_to_make` is the usual folder, which a save makes if it's
// missing. No folder is made for a file that the user chose.
pub type Location { pub readonly path: Path, pub readonly folder_to_make: Path? }

pub fn Location.usual(week: Date) -> Location {
  folder: Path = "bookmarks"
  Location { path: "{folder}/{week}.json", folder_to_make: folder }
}

pub fn Location.chosen(take path: Path) -> Location { Location { path, folder_to_make: none } }

pub fn load(location: Location) -> Saved {
  contents = io.read(location.path) catch io.Error { reason: :missing, .. } {
    return Saved { bookmarks: [] }
  }

  decode(contents)
}

// Makes the change to what the file holds now, and returns all of that once it's saved.
pub fn save(location: Location, change: Change) -> Saved {
  claim if succeeds { io.update returned _ }

  if location.folder_to_make is some(folder) { io.make_folders(folder) }
  var saved = Saved { bookmarks: [] }
  io.update(location.path, wait: 2s, contents => {
    saved = if contents is some(held) { decode(held) } else { Saved { bookmarks: [] } }
    saved.apply(change)
    json.encode(saved).into_bytes()
  })

  saved
}

// Returns false only if the file certainly doesn't have the mark.
pub fn may_have(location: Location, mark: Mark) -> Bool {
  saved = load(location) catch e {
    return match e {
      Unreadable(_) => false
      io.Error(failure) => failure.reason is not :is_folder | :not_folder
    }
  }

  saved.has(mark)
}

fn Saved.has(self, mark: Mark) -> Bool {
  match mark {
    :bookmark(written) => @bookmarks.any(address => address.key() == written.key())
    :tick(tick) => @ticks.has(tick)
  }
}

pub fn Saved.apply(edit self, change: Change) {
  claim @has(change.mark) == change.is_marked

  // No other bookmark or tick is lost, added or moved.
  claim if change.mark is :bookmark(written) {
    changed = written.key()
    @bookmarks.any(address => address.key() == changed) == change.is_marked
      and @bookmarks.filter(address => address.key() != changed)
        == (old @bookmarks).filter(address => address.key() != changed)
      and @ticks == old @ticks
  }

  claim if change.mark is :tick(tick) {
    @ticks.has(tick) == change.is_marked
      and @ticks.filter(other => other != tick) == (old @ticks).filter(other => other != tick)
      and @bookmarks == old @bookmarks
  }

  match change.mark {
    :bookmark(written) => {
      key = written.key()
      if not change.is_marked {
        @bookmarks.retain(address => address.key() != key)
      } else if not @bookmarks.any(address => address.key() == key) {
        @bookmarks.push(written)
      }
    }
    :tick(tick) if change.is_marked => @ticks.push_unique(tick)
    :tick(tick) => @ticks.retain(other => other != tick)
  }
}

fn decode(contents: [u8]) -> Saved {
  json.decode_saved<Saved>(contents) catch _ { fail Unreadable {} }
}
