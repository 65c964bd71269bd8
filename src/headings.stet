// Names a level, a row or a pair, in pieces that can be shortened to fit.
import ./contacts { Contacts }
import ./drill { Level }
import ./fitting { Piece }
import ./pairing { Pair }
import ./pay { Address }

// Names the level that has this pair, and is `depth` below the agency.
pub fn of_level(pair: Pair, depth: Size, contacts: Contacts) -> List<Piece> {
  var opened: List<Piece> = [:whole("Agency")]
  for level in Level.all[..depth] {
    opened.push(:whole(" › "))
    opened += title(pair, level, contacts)
  }

  opened
}

// Returns the pair's branch, client, worker or kind.
pub fn title(pair: Pair, level: Level, contacts: Contacts) -> List<Piece> {
  line = pair.latest_line()
  written = drill.part(line.written, level)
  match level {
    :branch | :client => [:name(written)]
    :worker if contacts.name(pair.address.worker) is some(name) => [
      :name(name),
      :whole(" ("),
      fitting.detail(written),
      :whole(")"),
    ]
    :worker | :kind => [fitting.detail(written)]
  }
}

pub fn place(written: Address) -> List<Piece> {
  [
    :name(written.branch),
    :whole(" › "),
    :name(written.client),
    :whole(" › "),
    fitting.detail(written.kind),
  ]
}
