// What a fan sees of their own orders.
import server/backend { User }
import ../share/plan { Stop }
import ../share/ring { Ring, Section }
import ../share/status { Status }
import ./access
import ./orders
import ./pickup { Pickup }
import ./private_row { inside }
import ./stands
import ./state { State }

// `code` is none once the pickup is finished.
pub data MyPickup { key id: Text, stop: Stop, status: Status, code: Text?, is_locked: Bool }

pub data MyOrder {
  key id: Text,
  tag: Text,
  seat: Section,
  placed_at: Moment,
  pickups: List<MyPickup>,
}

pub data OrderPage { ring: Ring, order: MyOrder }

// How many of a fan's latest pickups their list of orders goes back over.
const history_size = 40

export query one(user: User, db: State, id: Text) -> OrderPage {
  OrderPage { ring: db.ring, order: with_codes(db, user, my_order(db, user, id)) }
}

// The order that this bag became, if it has. It comes without its codes.
export query from_bag(user: User, db: State, bag_id: Text) -> MyOrder? {
  id = orders.id_for_bag(user.id, bag_id)
  if not db.has_order(id) { return none }
  my_order(db, user, id)
}

// Lists the open orders, however old they are, and then the latest of the rest.
export query list(user: User, db: State) -> List<MyOrder> {
  open = db.pickups.all_with_key(it => it.open_for_fan, user.id).reversed().values()
  latest = db.pickups.all_with_key(it => it.fan, user.id).reversed().limit(history_size).values()
  ids = Set.of((open + latest).filter_map(stored => access.own(user, stored)?.order_id))
  ids.into_list().map(id => my_order(db, user, id)).map(order => with_codes(db, user, order))
}

fn my_order(db: State, user: User, id: Str) -> MyOrder {
  claim if succeeds { is_own(db, user.id, result) }

  parts = access.own_order(db, user, id)
  Pickup { tag, seat, placed_at, .. } = parts[0].1
  pickups = parts.map(((pickup_id, saved)) => my_pickup(db, pickup_id, saved))
  MyOrder { id, tag, seat, placed_at, pickups }
}

fn my_pickup(db: State, id: Str, saved: Pickup) -> MyPickup {
  stand = stands.find(db, saved.stand_id)
  MyPickup {
    id,
    stop: Stop {
      stand_id: saved.stand_id,
      stand_name: stand.name,
      section: stand.section,
      lines: saved.lines,
    },
    status: saved.status,
    code: none,
    is_locked: saved.is_locked(),
  }
}

// This is a step of its own, so that privacy.stet can tell that nothing else depends on a code.
fn with_codes(db: State, user: User, order: MyOrder) -> MyOrder {
  claim identical(result, with_own_codes(db, user.id, order))

  pickups = order.pickups.map(part => MyPickup {
    ..part,
    code: if part.status.is_open() { access.own_code(db, user, part.id).digits } else { none },
  })

  MyOrder { ..order, pickups }
}

// ## For the claims

// Whether each of an order's pickups is this user's, and is shown as it was saved.
pub spec fn is_own(db: State, user_id: Str, order: MyOrder) -> Bool {
  every part in order.pickups {
    db.pickups.row(part.id)?.owner == user_id
      and inside(db.pickups.row(part.id)) is some(saved)
      and part.stop.stand_id == saved.stand_id
      and part.stop.lines == saved.lines
      and part.status == saved.status
  }
}

pub spec fn with_own_codes(db: State, user_id: Str, order: MyOrder) -> MyOrder {
  MyOrder { ..order, pickups: order.pickups.map(part => with_own_code(db, user_id, part)) }
}

spec fn with_own_code(db: State, user_id: Str, part: MyPickup) -> MyPickup {
  spec row = db.codes.row(part.id)
  MyPickup {
    ..part,
    code: if part.status.is_open() and row?.owner == user_id { inside(row)?.digits } else { none },
  }
}
