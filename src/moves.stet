// Finds the other end of a move: where a worker's hours came from, or where they went.
//
// Work that's new this week has no old rate of its own. Comparing it with the work that it replaced
// keeps a move to a better paid client from looking like extra hours.
import ./pay { Address }
import ./side { Side }

// `client` is none for the worker's lines of this kind at any client.
type Key { worker: Text, kind: Text, client: Text? }

// Lines for the run's own week that have hours, to be looked up by worker and kind of pay.
pub type Places { sides: Map<Key, Frozen<Side>> = Map() }

pub fn Places.new() -> Places { Places {} }

pub fn Places.add(edit self, address: Address, side: Side) {
  for key in keys(address) {
    @sides.get_or_insert(key, Frozen.of(Side.new())).edit_value(found => {
      for line in side.lines {
        if not line.is_correction() and line.hours != 0 { found.add(line) }
      }
    })
  }
}

// Prefers the same client, so that its lines still pair up if it has gone to another branch.
pub fn Places.nearest(self, address: Address) -> Frozen<Side>? {
  for key in keys(address) {
    if @sides.get(key) is some(found) and found.hours != 0 { return found }
  }

  none
}

fn keys(address: Address) -> [Key; 2] {
  [
    Key { worker: address.worker, kind: address.kind, client: address.client },
    Key { worker: address.worker, kind: address.kind, client: none },
  ]
}
