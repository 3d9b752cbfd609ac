// What `State.rules` asks of a change to a pickup. The mutations make their own checks, and don't
// call these, so that one slip can't undo both.
import server/private_rows { Private }
import ../share/plan { Line }
import ./move_rules
import ./pickup { Code, Pickup, ShelfKey, shelf_key }
import ./sale_rules
import ./state { State }

// These are from NOTES.md, and are kept apart from the limits that the mutations use.
const tries_allowed = 5
const pickups_in_a_day = 100

// The rules may look inside anyone's row. main.stet stops other code from calling this.
pub fn contents<T: Copy>(stored: Private<T>) -> T {
  stored.read(private_rows.read_as(stored.owner)) else panic("an owner can read their own row")
}

pub fn is_own_if_new(user_id: Str, before: Private<Pickup>?, after: Private<Pickup>?) -> Bool {
  (none, some(added)) = (before, after) else return true
  added.owner == user_id and contents(added).status is :waiting
}

// A new pickup is of goods that its stand was offering, as they were listed.
pub fn is_on_offer_if_new(db: State, before: Private<Pickup>?, after: Private<Pickup>?) -> Bool {
  (none, some(added)) = (before, after) else return true
  Pickup { stand_id, lines, .. } = contents(added)
  db.stands.get(stand_id)?.is_open == true
    and not lines.is_empty()
    and lines.all(line => is_on_offer(db, stand_id, line))
}

pub fn is_on_offer(db: State, stand_id: Str, line: Line) -> Bool {
  product = db.products.get(line.sku.product_id) else return false
  product.is_on_sale
    and product.sizes.has(line.sku.size)
    and line.name == product.name
    and line.price == product.price
    and db.shelves.get(shelf_key(stand_id, line.sku))?.needs_recount != true
}

pub fn has_own_tag_if_new(db: State, before: Private<Pickup>?, after: Private<Pickup>?) -> Bool {
  (none, some(added)) = (before, after) else return true
  Pickup { stand_id, tag, .. } = contents(added)
  db.pickups.count_by(it => it.tag_in_use, (stand_id, tag)) == 1
}

// Pickups are kept for good, so one account mustn't be able to add them without end.
pub fn is_within_daily_share(db: State, fan_id: Str, now: Moment) -> Bool {
  latest = db.pickups.all_with_key(it => it.fan, fan_id).reversed().limit(pickups_in_a_day + 1)
  latest.values().count(stored => contents(stored).placed_at > now - 24h) <= pickups_in_a_day
}

pub fn keeps_terms(before: Private<Pickup>?, after: Private<Pickup>?) -> Bool {
  earlier = before else return true
  later = after else return false
  (was, now) = (contents(earlier), contents(later))
  later.owner == earlier.owner
    and now == Pickup {
      ..was,
      status: now.status,
      status_at: now.status_at,
      wrong_codes: now.wrong_codes,
      needs_put_back: now.needs_put_back,
    }
}

pub fn is_in_order(before: Private<Pickup>?, after: Private<Pickup>?) -> Bool {
  (some(earlier), some(later)) = (before, after) else return true
  (was, now) = (contents(earlier), contents(later))
  match (was.status, now.status) {
    (:waiting, :waiting | :ready | :canceled(_)) => true
    (:ready, :ready | :collected(_) | :canceled(_)) => true
    (:canceled(_), _) => now == Pickup { ..was, needs_put_back: false }
    else => false
  }
}

// Each reason is listed, so that a new one has to say when it's true.
pub fn has_true_reason(before: Private<Pickup>?, after: Private<Pickup>?) -> Bool {
  (some(earlier), some(later)) = (before, after) else return true
  (was, now) = (contents(earlier).status, contents(later).status)
  :canceled(reason) = now else return true
  was == now or match reason {
    :no_show => was is :ready
    :unprepared => was is :waiting
    :by_fan | :by_manager | :missing(_) => true
  }
}

// Who is making a change. `stand_id` is where they work.
pub data Actor { id: Text, is_manager: Bool, stand_id: Text? }

pub fn is_by_right_person(actor: Actor, before: Private<Pickup>?, after: Private<Pickup>?) -> Bool {
  (some(earlier), some(later)) = (before, after) else return true
  (was, now) = (contents(earlier), contents(later))
  if actor.stand_id == was.stand_id { return true }
  match now.status {
    :canceled(_) => actor.id == earlier.owner or actor.is_manager
    else => actor.id == earlier.owner and now.status == was.status
  }
}

pub fn tracks_bag(actor: Actor, before: Private<Pickup>?, after: Private<Pickup>?) -> Bool {
  now = contents(after else return true)
  was = contents(before else return not now.needs_put_back)
  match (was.status, now.status) {
    (:ready, :canceled(_)) => now.needs_put_back
    (:canceled(_), _) if was.needs_put_back => now.needs_put_back or actor.stand_id == was.stand_id
    else => was.needs_put_back or not now.needs_put_back
  }
}

// A wrong try adds one, and only a new code from the fan takes the count back to 0.
pub fn counts_tries(
  actor: Actor,
  before: Private<Pickup>?,
  after: Private<Pickup>?,
  has_new_code: Bool,
) -> Bool {
  later = after else return true
  now = contents(later)
  was = contents(before else return now.wrong_codes == 0)
  if now.wrong_codes == was.wrong_codes { return true }
  is_wrong_try = actor.stand_id == was.stand_id
    and now.status is :ready
    and was.wrong_codes < tries_allowed
    and now.wrong_codes == was.wrong_codes + 1
  is_wrong_try or (actor.id == later.owner and has_new_code and now.wrong_codes == 0)
}

pub fn respects_lock(before: Private<Pickup>?, after: Private<Pickup>?) -> Bool {
  (some(earlier), some(later)) = (before, after) else return true
  contents(later).status is not :collected(_) or contents(earlier).wrong_codes < tries_allowed
}

pub fn has_code_if_collected(
  worker_id: Str,
  after: Private<Pickup>?,
  fans_code: Private<Code>?,
  entered: Private<Code>?,
) -> Bool {
  later = after else return true
  if contents(later).status is not :collected(_) { return true }
  (some(expected), some(given)) = (fans_code, entered) else return false
  expected.owner == later.owner
    and given.owner == worker_id
    and contents(given) == contents(expected)
}

// Whether a change may set this shelf outright: it recounts that very shelf, removes it along with
// its stand, or fills an empty stadium, as the sample does. Dropping a size touches no shelf.
pub fn is_counted_afresh(before: State, after: State, key: ShelfKey) -> Bool {
  shelf = after.shelves.get(key) else return not after.stands.has(key.0)
  shelf.recounts > (before.shelves.get(key)?.recounts else 0)
    or (before.stands.size() == 0 and before.products.size() == 0)
}

// A count falls by just what this change hands over, sells or moves away. Only a recount, by a
// manager, differs.
pub fn counts_add_up(before: State, after: State, is_manager: Bool) -> Bool {
  after.shelves.all_changes(before.shelves, (key, _, _) => {
    gone = goods_gone(before, after, key)
    fall(before, after, key) == gone
      or (is_manager and gone == 0 and is_counted_afresh(before, after, key))
  })
    and after.pickups.all_changes(before.pickups, (_, _, now) => {
      saved = contents(now else return true)
      keys = saved.lines.map(line => shelf_key(saved.stand_id, line.sku))
      saved.status is not :collected(_) or fall_by_goods_gone(before, after, keys)
    })
    and after.sales.all_changes(before.sales, (_, _, now) => {
      fall_by_goods_gone(before, after, sale_rules.shelves_of(now else return true))
    })
    and after.moves.all_changes(before.moves, (_, _, now) => {
      fall_by_goods_gone(before, after, move_rules.shelves_of(now else return true))
    })
}

fn fall_by_goods_gone(before: State, after: State, keys: [ShelfKey]) -> Bool {
  keys.all(key => fall(before, after, key) == goods_gone(before, after, key))
}

fn fall(before: State, after: State, key: ShelfKey) -> i128 {
  i128(before.shelves.get(key)?.on_hand else 0) - i128(after.shelves.get(key)?.on_hand else 0)
}

fn goods_gone(before: State, after: State, key: ShelfKey) -> i128 {
  handed_over(before, after, key)
    + sale_rules.sold(before, after, key)
    + move_rules.moved_away(before, after, key)
}

fn handed_over(before: State, after: State, key: ShelfKey) -> i128 {
  after.pickups.total_change(before.pickups, stored => {
    saved = contents(stored)
    if saved.status is not :collected(_) { return 0 }
    quantity_from(key, saved.stand_id, saved.lines)
  })
}

// How many of a stand's lines' goods come from one shelf.
pub fn quantity_from(key: ShelfKey, stand_id: Str, lines: [Line]) -> Int {
  lines.filter(line => shelf_key(stand_id, line.sku) == key).sum(line => Int(line.quantity))
}

pub fn is_covered_by_stock(db: State, stored: Private<Pickup>) -> Bool {
  saved = contents(stored)
  saved.lines.all(line => db.is_covered(shelf_key(saved.stand_id, line.sku)))
}
