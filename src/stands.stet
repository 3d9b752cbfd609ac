// How a manager lists the stands around the concourse.
import calls
import unicode
import server/backend { Staff, Tx }
import ../share/ring { Ring, Section }
import ./state { Name, Stand, State }

pub data StandDetails { name: Name, section: Section, is_open: Bool = true }

pub data ListedStand { key id: Text, details: StandDetails }

pub data Stadium { ring: Ring, stands: List<ListedStand> }

fn StandDetails.new(stand: Stand) -> StandDetails {
  StandDetails { name: stand.name, section: stand.section, is_open: stand.is_open }
}

// Every stand with its id, clockwise from the first section.
pub fn in_ring_order(db: State) -> List<(Text, Stand)> {
  db.stands.all().to_list().sorted_by(((_, stand)) => stand.section)
}

export query stadium(_: Staff, db: State) -> Stadium {
  stands = in_ring_order(db).map(((id, stand)) => ListedStand { id, details: StandDetails(stand) })
  Stadium { ring: db.ring, stands }
}

export mutation add(_: Staff, edit db: State, edit tx: Tx, details: StandDetails) -> Text {
  id = tx.new_id()
  db.stands.insert(id, checked_stand(db, id, details))
  id
}

// Returns what to save as the stand `id`, unless fans would have trouble finding it.
fn checked_stand(db: State, id: Str, details: StandDetails) -> Stand {
  StandDetails { name, section, is_open } = details
  check_on_ring(db.ring, section)
  for row in db.stands.all() {
    if row.key() != id and unicode.name_key(row.value().name) == unicode.name_key(name) {
      fail calls.invalid("Another stand has that name.", field: "name")
    }
  }

  Stand { name, section, is_open }
}

pub fn check_on_ring(ring: Ring, section: Int) {
  if not ring.has(section) {
    fail calls.invalid("The sections here run from {ring.first} to {ring.last}.", field: "section")
  }
}
