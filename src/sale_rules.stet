// What `State.rules` asks of a change to a sale. As with pickups, the mutations make their own
// checks, and don't call these.
import server/private_rows { Private }
import ./pickup { ShelfKey, shelf_key }
import ./pickup_rules { Actor, contents }
import ./sale { Sale }
import ./state { State }

// This is from NOTES.md, and is kept apart from the limit that the mutation uses.
const items_allowed = 12

pub fn is_own_if_new(actor: Actor, now: Moment, before: Private<Sale>?, after: Private<Sale>?)
    -> Bool {
  (none, some(added)) = (before, after) else return true
  Sale { worker_id, sold_at, .. } = contents(added)
  actor.stand_id == added.owner and worker_id == actor.id and sold_at == now
}

pub fn is_on_offer_if_new(db: State, before: Private<Sale>?, after: Private<Sale>?) -> Bool {
  (none, some(added)) = (before, after) else return true
  lines = contents(added).lines
  db.stands.get(added.owner)?.is_open == true
    and 1 <= lines.size <= items_allowed
    and lines.all(line => pickup_rules.is_on_offer(db, added.owner, line))
}

pub fn notes_recounts_if_new(db: State, before: Private<Sale>?, after: Private<Sale>?) -> Bool {
  (none, some(added)) = (before, after) else return true
  Sale { lines, recounts, .. } = contents(added)
  lines.all(line => recounts.get(line.sku) == db.shelf(added.owner, line.sku).recounts)
}

pub fn keeps_terms(before: Private<Sale>?, after: Private<Sale>?) -> Bool {
  before is none or after == before
}

// The shelves that a sale is about.
pub fn shelves_of(stored: Private<Sale>) -> List<ShelfKey> {
  contents(stored).lines.map(line => shelf_key(stored.owner, line.sku))
}

// How many this change sells from a shelf.
pub fn sold(before: State, after: State, key: ShelfKey) -> i128 {
  after.sales.total_change(before.sales, stored => {
    pickup_rules.quantity_from(key, stored.owner, contents(stored).lines)
  })
}
