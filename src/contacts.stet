// Each worker's name and phone number, which not all of their lines need give.
import ./pay { Line, Run }

// For each worker, the first line that gives a name, and the first that gives a number.
pub type Contacts {
  with_name: Map<Text, Frozen<Line>> = Map(),
  with_phone: Map<Text, Frozen<Line>> = Map(),
}

// This run comes first, since its details are the newer.
pub fn Contacts.new(last: Run, this: Run) -> Contacts {
  var contacts = Contacts {}
  for line in this.lines + last.lines {
    if not line.name.is_empty() {
      _ = contacts.with_name.get_or_insert(line.address.worker, line)
    }

    if not line.phone.is_empty() {
      _ = contacts.with_phone.get_or_insert(line.address.worker, line)
    }
  }

  contacts
}

pub fn Contacts.name(self, worker: Text) -> Text? { @with_name.get(worker)?.name }

pub fn Contacts.phone(self, worker: Text) -> Text? { @with_phone.get(worker)?.phone }
