// The pairs that need a phone call, and the file that keeps them.
import io
import json { Json }
import ./pay { Address }

// Each address is as a pay file wrote it, and they're in the order in which they were marked.
data Saved { bookmarks: List<Address> }

Saved is Json { is_saved = true }

// It says what the result should be, and isn't a toggle, in case another window got there first.
pub data Change { address: Address, is_marked: Bool }

pub data Unreadable {}

Unreadable is Shown {
  fn text(self) -> Text { "it isn't a bookmarks file" }
}

pub fn load(path: Path) -> List<Address> {
  contents = io.read(path) catch io.Error { reason: :missing, .. } { return [] }
  decode(contents)
}

// Makes the change to what the file holds now, and returns all of its bookmarks once it's saved.
pub fn save(path: Path, change: Change) -> List<Address> {
  claim if succeeds { io.update returned _ }

  var marked = List<Address>()
  io.update(path, wait: 2s, contents => {
    marked = if contents is some(saved) { decode(saved) } else { [] }
    apply(edit marked, change)
    json.encode(Saved { bookmarks: marked }).into_bytes()
  })

  marked
}

pub fn apply(edit marked: List<Address>, change: Change) {
  spec changed = change.address.key()
  claim marked.any(address => address.key() == changed) == change.is_marked

  // No other bookmark is lost, added or moved.
  claim marked.filter(address => address.key() != changed)
    == (old marked).filter(address => address.key() != changed)

  key = change.address.key()
  if not change.is_marked {
    marked.retain(address => address.key() != key)
  } else if not marked.any(address => address.key() == key) {
    marked.push(change.address)
  }
}

fn decode(contents: [u8]) -> List<Address> {
  saved = json.decode_saved<Saved>(contents) catch _ { fail Unreadable {} }
  saved.bookmarks
}
