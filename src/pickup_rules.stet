// What `State.rules` asks of a change to a pickup. The mutations make their own checks, and don't
// call these, so that one slip can't undo both.
import server/private_rows { Private }
import ./pickup { Pickup, shelf_key }
import ./state { State }

// The rules may look inside anyone's pickup. main.stet stops other code from calling this.
fn contents(stored: Private<Pickup>) -> Pickup {
  stored.read(private_rows.read_as(stored.owner)) else panic("an owner can read their own row")
}

pub fn is_own_if_new(user_id: Str, before: Private<Pickup>?, after: Private<Pickup>?) -> Bool {
  (none, some(added)) = (before, after) else return true
  added.owner == user_id and contents(added).status is :waiting
}

pub fn keeps_terms(before: Private<Pickup>?, after: Private<Pickup>?) -> Bool {
  earlier = before else return true
  later = after else return false
  (was, now) = (contents(earlier), contents(later))
  later.owner == earlier.owner
    and now == Pickup { ..was, status: now.status, status_at: now.status_at }
}

pub fn is_covered_by_stock(db: State, stored: Private<Pickup>) -> Bool {
  saved = contents(stored)
  saved.lines.all(line => db.is_covered(shelf_key(saved.stand_id, line.sku)))
}
