// How a fan places an order, cancels one, and gets a new code.
import calls { Seen }
import codec
import sha256
import server/backend { After, Tx, User }
import server/private_rows { Private }
import ../share/entry_id { EntryId }
import ../share/goods { Sku }
import ../share/plan { Plan, Stop }
import ./access
import ./fair_plan
import ./holds
import ./pickup { Code, Pickup }
import ./planning { Request }
import ./private_row { inside }
import ./shelf_spec
import ./state { State }
import ./tags

const max_open_orders = 3
const max_daily_orders = 50

// Holds the goods for a request, and returns the order's id. `seen` is the plan that the fan agreed
// to. It's worked out again here, so it can't be used to choose a stand or a price. A bag with a
// `bag_id` is ordered at most once.
// allow(mass-assignment): the plan is only compared.
export mutation place(
  user: User,
  request: Request,
  seen: Seen<Plan>,
  bag_id: Text? = none,
) -> After<NewOrder, Text> {
  id = bag_id.map(it => id_for_bag(user.id, it))
  After(NewOrder { id, request, seen, tag_start: tags.random_start(), codes: random_codes() })
}

// An order's id follows from its bag's, so a page that never got the reply can still find it. Two
// fans get different ids, whatever their pages send.
pub fn id_for_bag(fan_id: Str, bag_id: Str) -> Text {
  codec.hex(sha256.sha256("{fan_id} {bag_id}")[..16])
}

data NewOrder { id: Text?, request: Request, seen: Seen<Plan>, tag_start: Int, codes: TwoCodes }

NewOrder is backend.Change {
  fn save(self, user: User, edit db: State, edit tx: Tx) -> Text {
    spec agreed = @seen.value.stops

    // The fan can only agree to the best plan for their own seat and bag.
    claim if succeeds {
      fair_plan.is_best_plan(old db, @request.seat, @request.bag, agreed)
    }

    // Each stop that the fan agreed to becomes a pickup, and its goods are held once.
    claim if succeeds {
      every stop in agreed {
        fair_plan.can_be_served(old db, stop)
          and (any id: Text { is_added(old db, db, id, tx.user_id, stop) })
          and every sku: Sku {
            holds.promised(db, stop.stand_id, sku)
              == holds.promised(old db, stop.stand_id, sku)
                + shelf_spec.quantity_in(stop.lines, sku)
          }
      }
    }

    // It has the id that its bag gives it, which no earlier order has. So a bag is ordered once.
    claim if succeeds {
      (@id is none or @id == result) and every id: Text {
        if inside(db.pickups.row(id)) is some(saved) {
          (saved.order_id == result) == ((old db).pickups.row(id) is none)
        }
      }
    }

    // Nothing else changes.
    claim identical(db, State { ..old db, pickups: db.pickups, codes: db.codes })
    claim db.pickups.has_same_origin((old db).pickups) and db.codes.has_same_origin((old db).codes)
    claim if succeeds {
      every id: Text {
        (identical(db.pickups.row(id), (old db).pickups.row(id))
            and identical(db.codes.row(id), (old db).codes.row(id)))
          or any stop in agreed { is_added(old db, db, id, tx.user_id, stop) }
      }
    }

    claim if succeeds {
      holds.stays_covered(old db, db) and shelf_spec.counts_follow_goods(old db, db, false)
    }

    order_id = @id else tx.new_id()
    if db.has_order(order_id) {
      fail calls.invalid("Your earlier try was saved, so nothing more was ordered.")
    }

    if open_order_ids(db, user).size >= max_open_orders {
      fail calls.invalid("You have {max_open_orders} orders waiting. Collect or cancel one first.")
    }

    if recent_order_ids(db, user, tx.now - 24h).size >= max_daily_orders {
      fail calls.invalid(
        "You've placed {max_daily_orders} orders in the last 24 hours. Try again tomorrow."
      )
    }

    current = planning.plan_for(db, @request, :counted)
    @seen.check_unchanged(
      current,
      message: "The stands or prices have just changed. Check them, and reserve again.",
    )

    tag = tags.first_free(db, current.stops, @tag_start)
    first_id = @add_pickup(edit db, edit tx, order_id, tag, current.stops[0], @codes.first)
    if current.stops.size > 1 {
      second_id = @add_pickup(edit db, edit tx, order_id, tag, current.stops[1], @codes.second)
      prove is_added(old db, db, second_id, tx.user_id, agreed[1])
    }

    prove is_added(old db, db, first_id, tx.user_id, agreed[0])
    order_id
  }
}

inline fn NewOrder.add_pickup(
  self,
  edit db: State,
  edit tx: Tx,
  order_id: Str,
  tag: Str,
  stop: Stop,
  code: Code,
) -> Text {
  id = tx.new_id()
  added = Pickup {
    order_id,
    tag,
    seat: @request.seat,
    stand_id: stop.stand_id,
    lines: stop.lines,
    placed_at: tx.now,
    status_at: tx.now,
  }

  db.pickups.insert(id, Private(tx.user_id, added))
  db.codes.insert(id, Private(tx.user_id, code))
  id
}

// Whether `id` is a new pickup for that stop, which is waiting, and has a code.
spec fn is_added(before: State, after: State, id: Str, fan_id: Str, stop: Stop) -> Bool {
  before.pickups.row(id) is none
    and before.codes.row(id) is none
    and after.pickups.row(id)?.owner == fan_id
    and after.codes.row(id)?.owner == fan_id
    and inside(after.pickups.row(id)) is some(saved)
    and saved.stand_id == stop.stand_id
    and saved.lines == stop.lines
    and saved.status is :waiting
    and saved.wrong_codes == 0
    and not saved.needs_put_back
}

// Cancels whatever hasn't been collected.
export mutation cancel(user: User, edit db: State, edit tx: Tx, order_id: Text) {
  claim cancels_only_own(old db, db, user.id, tx.now)
  claim identical(db, State { ..old db, pickups: db.pickups })
  claim db.pickups.has_same_origin((old db).pickups)
  claim holds.stays_covered(old db, db) and shelf_spec.counts_follow_goods(old db, db, false)

  parts = access.own_order(db, user, order_id)
  if not parts.any(((_, saved)) => saved.status.is_open()) {
    fail calls.invalid("There's nothing left to cancel in this order.")
  }

  before = copy db  // Reading from this lets the proof follow each row through the loop.
  for (id, _) in parts {
    invariant cancels_only_own(before, db, user.id, tx.now)
    invariant holds.stays_covered(before, db) and shelf_spec.counts_follow_goods(before, db, false)

    saved = access.own_pickup(before, user, id)
    if not saved.status.is_open() { continue }
    db.pickups.put(id, Private(user.id, saved.with_status(:canceled(:by_fan), tx.now)))
    prove every stand_id: Text {
      every sku: Sku { holds.held_by(db.pickups.row(id), stand_id, sku) == 0 }
    }
  }
}

// Whether each pickup is as it was, or else is this fan's and has only been canceled.
spec fn cancels_only_own(before: State, after: State, fan_id: Str, now: Moment) -> Bool {
  every id: Text {
    pickup.at_most_canceled(before.pickups.row(id), after.pickups.row(id), :by_fan, now)
      and (before.pickups.row(id)?.owner == fan_id
        or identical(before.pickups.row(id), after.pickups.row(id)))
  }
}

// This also unlocks a pickup at which too many wrong codes were tried.
export mutation renew_code(
  _: User,
  pickup_id: Text,
  _entry_id: EntryId = "",
) -> After<NewCode, ()> {
  After(NewCode { pickup_id, codes: random_codes() })
}

data NewCode { pickup_id: Text, codes: TwoCodes }

NewCode is backend.Change {
  fn save(self, user: User, edit db: State, edit _tx: Tx) {
    saved = access.own_pickup(db, user, @pickup_id)
    saved.check_open()
    old_code = access.own_code(db, user, @pickup_id)
    code = if @codes.first == old_code { @codes.second } else { @codes.first }
    db.pickups.put(@pickup_id, Private(user.id, Pickup { ..saved, wrong_codes: 0 }))
    db.codes.put(@pickup_id, Private(user.id, code))
  }
}

fn open_order_ids(db: State, user: User) -> Set<Text> {
  open = db.pickups.all_with_key(it => it.open_for_fan, user.id).values()
  Set.of(open.filter_map(stored => access.own(user, stored)?.order_id))
}

// An order has at most two pickups, so this reads enough of them to reach the daily limit.
fn recent_order_ids(db: State, user: User, since: Moment) -> Set<Text> {
  latest = db.pickups.all_with_key(it => it.fan, user.id).reversed().limit(2 * max_daily_orders)
  own = latest.values().filter_map(stored => copy access.own(user, stored))
  Set.of(own.filter(it => it.placed_at > since).map(it => it.order_id))
}

// These differ, so that a split order's stands never share a code, and a new code is never the old.
data TwoCodes { first: Code, second: Code } where first != second

fn random_codes() -> TwoCodes { two_codes(Random.below(10_000), Random.below(9_999)) }

// `other` picks one of the 9,999 numbers that aren't `first`.
fn two_codes(first: Int, other: Int) -> TwoCodes {
  second = if other < first { other } else { other + 1 }
  TwoCodes {
    first: Code { digits: first.zero_pad(4) },
    second: Code { digits: second.zero_pad(4) },
  }
}
