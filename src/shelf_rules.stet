// What `State.rules` asks of a shelf's count, its reports and its recounts.
import server/private_rows { Private }
import server/saved_state { Tx }
import ../share/plan { Line }
import ./move { Move }
import ./pickup { Pickup }
import ./rule_parts { Actor, contents }
import ./sale { Sale }
import ./shelf { ShelfKey, shelf_key }
import ./shelf_spec
import ./state { State }

pub fn check_counts(before: State, after: State, actor: Actor, edit tx: Tx) {
  tx.guard_rule(
    "a count follows handovers, sales and moves, unless a manager recounts",
    counts_add_up(before, after, actor.is_manager),
  )
  if not tx.skips_proof {
    proved require shelf_spec.counts_follow_goods(before, after, actor.is_manager)
  }

  reports_wait = tx.keeps_rule(
    "only its stand reports an item missing, and only a recount clears that",
    after.shelves.all_changes(before.shelves, (key, was, now) => {
      match (was?.needs_recount == true, now?.needs_recount == true) {
        (false, true) => actor.stand_id == key.0
        (true, false) => actor.is_manager and is_counted_afresh(before, after, key)
        else => true
      }
    }),
  )
  proved require reports_wait

  // A void trusts `recounts` to say whether a shelf has been recounted since the sale.
  recounts_remembered = tx.keeps_rule(
    "only a manager recounts, and it's never forgotten",
    after.shelves.all_changes(before.shelves, (key, was, now) => {
      (was?.recounts else 0) == (now?.recounts else 0)
        or (actor.is_manager and is_counted_afresh(before, after, key))
    }),
  )
  proved require recounts_remembered
}

// Whether a change may set this shelf outright: it recounts that very shelf, removes it along with
// its stand, or fills an empty stadium, as the sample does. Dropping a size touches no shelf.
pub fn is_counted_afresh(before: State, after: State, key: ShelfKey) -> Bool {
  shelf = after.shelves.get(key) else return not after.stands.has(key.0)
  shelf.recounts > (before.shelves.get(key)?.recounts else 0)
    or (before.stands.size() == 0 and before.products.size() == 0)
}

// ## Adding up a change

// A count falls by just what this change hands over, sells or moves away. Only a recount, by a
// manager, differs.
fn counts_add_up(before: State, after: State, is_manager: Bool) -> Bool {
  after.shelves.all_changes(before.shelves, (key, _, _) => {
    gone = goods_gone(before, after, key)
    fall(before, after, key) == gone
      or (is_manager and gone == 0 and is_counted_afresh(before, after, key))
  })
    and after.pickups.all_changes(before.pickups, (_, _, now) => {
      saved = contents(now else return true)
      keys = saved.lines.map(line => shelf_key(saved.stand_id, line.sku))
      saved.status is not :collected(_) or fall_by_goods_gone(before, after, keys)
    })
    and after.sales.all_changes(before.sales, (_, _, now) => {
      fall_by_goods_gone(before, after, shelves_of_sale(now else return true))
    })
    and after.moves.all_changes(before.moves, (_, _, now) => {
      fall_by_goods_gone(before, after, shelves_of_move(now else return true))
    })
}

fn fall_by_goods_gone(before: State, after: State, keys: [ShelfKey]) -> Bool {
  keys.all(key => fall(before, after, key) == goods_gone(before, after, key))
}

fn fall(before: State, after: State, key: ShelfKey) -> i128 {
  i128(before.shelves.get(key)?.on_hand else 0) - i128(after.shelves.get(key)?.on_hand else 0)
}

fn goods_gone(before: State, after: State, key: ShelfKey) -> i128 {
  handed_over(before, after, key) + sold(before, after, key) + moved_away(before, after, key)
}

fn handed_over(before: State, after: State, key: ShelfKey) -> i128 {
  after.pickups.total_change(before.pickups, stored => {
    saved = contents(stored)
    if saved.status is not :collected(_) { return 0 }
    quantity_from(key, saved.stand_id, saved.lines)
  })
}

// How many this change sells from a shelf, less those that its voids give back.
fn sold(before: State, after: State, key: ShelfKey) -> i128 {
  after.sales.total_change(before.sales, stored => {
    Sale { lines, voided, .. } = contents(stored)
    returned = voided.map(it => quantity_from(key, stored.owner, it.returned))
    quantity_from(key, stored.owner, lines) - (returned else 0)
  })
}

// How many of a stand's lines' goods come from one shelf.
fn quantity_from(key: ShelfKey, stand_id: Str, lines: [Line]) -> Int {
  lines.filter(line => shelf_key(stand_id, line.sku) == key).sum(line => Int(line.quantity))
}

// How many this change moves off a shelf, less those that it moves there.
fn moved_away(before: State, after: State, key: ShelfKey) -> i128 {
  after.moves.total_change(before.moves, moved => {
    quantity_if_at(key, moved.from_id, moved) - quantity_if_at(key, moved.to_id, moved)
  })
}

fn quantity_if_at(key: ShelfKey, stand_id: Str, moved: Move) -> Int {
  if shelf_key(stand_id, moved.sku) == key { moved.quantity } else { 0 }
}

fn shelves_of_sale(stored: Private<Sale>) -> List<ShelfKey> {
  contents(stored).lines.map(line => shelf_key(stored.owner, line.sku))
}

fn shelves_of_move(moved: Move) -> List<ShelfKey> {
  [shelf_key(moved.from_id, moved.sku), shelf_key(moved.to_id, moved.sku)]
}

// ## Holds

// `State.invariants` guards this. It can be broken by lowering a count, or by adding a pickup.
pub fn cover_holds(before: State, after: State) -> Bool {
  after.shelves.all_changes(before.shelves, (key, _, _) => is_covered(after, key))
    and after.pickups.all_changes(before.pickups, (_, _, now) => {
      is_covered_by_stock(after, now else return true)
    })
}

fn is_covered_by_stock(db: State, stored: Private<Pickup>) -> Bool {
  saved = contents(stored)
  saved.lines.all(line => is_covered(db, shelf_key(saved.stand_id, line.sku)))
}

fn is_covered(db: State, key: ShelfKey) -> Bool {
  db.pickups.sum_by(it => it.held, key) <= (db.shelves.get(key)?.on_hand else 0)
}
