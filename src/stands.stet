// How a manager lists the stands around the concourse.
import calls { Edit, Seen }
import unicode
import server/backend { Staff, Tx }
import ../share/entry_id { EntryId }
import ../share/goods { Sku }
import ../share/ring { Ring, Section }
import ./holds
import ./pickup
import ./shelf { ShelfKey }
import ./state { Name, Stand, State }

pub data StandDetails { name: Name, section: Section, is_open: Bool = true }

pub data ListedStand { key id: Text, details: StandDetails }

fn StandDetails.new(stand: Stand) -> StandDetails {
  StandDetails { name: stand.name, section: stand.section, is_open: stand.is_open }
}

fn ListedStand.new(id: Str, stand: Stand) -> ListedStand {
  ListedStand { id, details: StandDetails(stand) }
}

pub fn find(db: State, id: Str) -> Stand {
  db.stands.get(id) else fail calls.not_found("That stand has been removed.")
}

// Every stand with its id, clockwise from the first section.
pub fn in_ring_order(db: State) -> List<(Text, Stand)> {
  claim every id: Text {
    if db.stands.row(id) is some(stand) {
      any i in 0..result.size { result[i] == (id, stand) }
    }
  }

  db.stands.all().to_list().sorted_by(((_, stand)) => stand.section)
}

pub fn listed(db: State) -> List<ListedStand> {
  in_ring_order(db).map(((id, stand)) => ListedStand(id, stand))
}

pub fn workers_at(db: State, id: Str) -> List<Text> {
  db.postings.all().keys().filter(worker_id => db.postings.get(worker_id) == id)
}

export query list(_: Staff, db: State) -> List<ListedStand> { listed(db) }

export query one(_: Staff, db: State, id: Text) -> ListedStand { ListedStand(id, find(db, id)) }

export mutation add(
  _: Staff,
  edit db: State,
  edit tx: Tx,
  details: StandDetails,
  _entry_id: EntryId = "",
) -> Text {
  id = tx.new_id()
  db.stands.insert(id, checked_stand(db, id, details))
  id
}

export mutation update(
  _: Staff,
  edit db: State,
  id: Text,
  change: Edit<StandDetails>,
  _entry_id: EntryId = "",
) -> StandDetails {
  saved = find(db, id)
  details = change.over(StandDetails(saved))
  if details.section != saved.section and db.has_open_pickups(id) {
    fail calls.invalid(
      "Fans are on their way to this stand. Move it once its pickups are finished.",
      field: "section",
    )
  }

  db.stands.put(id, checked_stand(db, id, details))
  details
}

export mutation remove(_: Staff, edit db: State, seen: Seen<ListedStand>) {
  id = seen.value.id
  seen.check_unchanged(ListedStand(id, find(db, id)))
  check_never_used(db, id)
  for key in db.shelves.all().under(id).keys() {
    invariant holds.stays_covered(old db, db)
    invariant every other: ShelfKey {
      db.shelves.row(other) == (old db).shelves.row(other)
        or (other.0 == id and db.shelves.row(other) is none)
    }

    db.shelves.remove(key)
  }

  for worker_id in workers_at(db, id) { db.postings.remove(worker_id) }
  db.stands.remove(id)
}

fn check_never_used(db: State, id: Str) {
  claim if succeeds {
    every sku: Sku { holds.promised(db, id, sku) == 0 }
  }

  if db.pickups.count_by(it => it.stand, id) > 0 {
    fail calls.invalid(
      "This stand has had orders, which need it for their records. Close it instead."
    )
  }

  if db.sales.count_by(it => it.stand, id) > 0 {
    fail calls.invalid(
      "This stand has had sales, which need it for their records. Close it instead."
    )
  }

  prove every sku: Sku { holds.promised(db, id, sku) == 0 } by {
    holds.others_add_nothing(db.pickups.contents(), [], id, sku)
  }
}

// allow(mass-assignment): a manager sets both of a ring's fields.
export mutation renumber(
  _: Staff,
  edit db: State,
  change: Edit<Ring>,
  _entry_id: EntryId = "",
) -> Ring {
  ring = change.over(db.ring)
  ordered = in_ring_order(db)
  for done, (id, stand) in ordered {
    invariant every i in 0..done {
      ring.has(ordered[i].1.section) and every key: Text {
        ring == db.ring or not pickup.is_open_at(db.pickups.row(key), ordered[i].0)
      }
    }

    if ring != db.ring and db.has_open_pickups(id) {
      fail calls.invalid("{stand.name} has open pickups. Renumber once they're finished.")
    }

    if not ring.has(stand.section) {
      fail calls.invalid("{stand.name} is behind section {stand.section}. Move it first.")
    }
  }

  db.ring = ring
  ring
}

// Returns what to save as the stand `id`, unless fans would have trouble finding it.
fn checked_stand(db: State, id: Str, details: StandDetails) -> Stand {
  StandDetails { name, section, is_open } = details
  check_on_ring(db.ring, section)
  for row in db.stands.all() {
    if row.key() != id and unicode.name_key(row.value().name) == unicode.name_key(name) {
      fail calls.invalid("Another stand has that name.", field: "name")
    }
  }

  Stand { name, section, is_open }
}

pub fn check_on_ring(ring: Ring, section: Int) {
  if not ring.has(section) {
    fail calls.invalid("The sections here run from {ring.first} to {ring.last}.", field: "section")
  }
}
