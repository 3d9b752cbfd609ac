// Who may see and do what. Queries and mutations ask these functions, and don't test the user
// themselves. Those that are only for managers take `Staff`.
import calls
import server/backend { Staff, User }
import server/private_rows { Private }
import ./pickup { Code, Pickup }
import ./roles { Role }
import ./sale { Sale }
import ./state { State }

pub fn is_manager(user: User) -> Bool { user.role >= Role.manager.rank() }

// ## Fans

// Returns none if the row is someone else's. This is the only way to read a code.
pub fn own<T>(user: User, stored: Private<T>) -> read T? {
  from stored

  claim if result is not none { stored.owner == user.id }

  stored.read(private_rows.read_as(user.id))
}

// The pickups of one of the user's own orders, with their ids, in the order that they're visited.
pub fn own_order(db: State, user: User, order_id: Str) -> List<(Text, Pickup)> {
  claim if succeeds {
    every (id, saved) in result { identical(db.pickups.row(id), some(Private(user.id, saved))) }
  }

  var parts = List<(Text, Pickup)>()
  for (id, stored) in db.pickups.all_with_key(it => it.order, order_id).to_list() {
    if own(user, stored) is some(saved) { parts.push((id, saved)) }
  }

  if parts.is_empty() { fail calls.not_found("You have no such order.") }
  parts
}

// Returns the pickup if it's the user's own.
pub fn own_pickup(db: State, user: User, id: Str) -> Pickup {
  if db.pickups.get(id) is some(stored) and own(user, stored) is some(saved) { return saved }
  fail calls.not_found("You have no such order.")
}

// Returns the code of a pickup that's known to be the user's own.
pub fn own_code(db: State, user: User, id: Str) -> Code {
  claim identical(db.codes.row(id), some(Private(user.id, result)))

  if db.codes.get(id) is some(stored) and own(user, stored) is some(code) { return code }
  panic("a code is saved with each pickup, for its fan")
}

// ## Workers

pub data FansPickup { fan_id: Text, saved: Pickup }

pub fn is_worker(db: State, user: User) -> Bool { db.postings.has(user.id) }

pub fn stand_of(db: State, user: User) -> Text {
  db.postings.get(user.id) else fail calls.forbidden("A manager hasn't posted you to a stand.")
}

// Returns the pickup if it's at the stand where the user works.
pub fn stand_pickup(db: State, user: User, id: Str) -> FansPickup {
  claim if succeeds { db.postings.row(user.id) == result.saved.stand_id }
  claim if succeeds {
    identical(db.pickups.row(id), some(Private(result.fan_id, result.saved)))
  }

  stand_id = stand_of(db, user)
  if db.pickups.get(id) is some(stored)
      and stored.read(private_rows.read_as(stored.owner)) is some(saved)
      and saved.stand_id == stand_id {
    return FansPickup { fan_id: stored.owner, saved }
  }

  fail calls.not_found("Your stand has no such pickup.")
}

pub data StandsSale { stand_id: Text, saved: Sale }

// Returns the sale if it was at the stand where the user works.
pub fn stand_sale(db: State, user: User, id: Str) -> StandsSale {
  claim if succeeds { db.postings.row(user.id) == result.stand_id }
  claim if succeeds {
    identical(db.sales.row(id), some(Private(result.stand_id, result.saved)))
  }

  stand_id = stand_of(db, user)
  if db.sales.get(id) is some(stored)
      and stored.read(private_rows.read_as(stand_id)) is some(saved) {
    return StandsSale { stand_id, saved }
  }

  fail calls.not_found("Your stand has no such sale.")
}

pub const time_to_void = 15m

// A manager may void any sale, and a worker one of their stand's that's still new.
pub fn sale_to_void(db: State, user: User, id: Str, now: Moment) -> StandsSale {
  claim if succeeds {
    identical(db.sales.row(id), some(Private(result.stand_id, result.saved)))
  }

  claim if succeeds {
    is_manager(user)
      or (db.postings.row(user.id) == result.stand_id and now < result.saved.sold_at + 15m)
  }

  if is_manager(user) { return sale_anywhere(db, id) }
  found = stand_sale(db, user, id)
  if now >= found.saved.sold_at + time_to_void {
    fail calls.invalid("This sale is 15 minutes old or more, so only a manager can void it.")
  }

  found
}

// ## Managers

// Only the server's own check of a manager's role makes a Staff.
pub fn any_pickup(db: State, _: Staff, id: Str) -> FansPickup {
  if db.pickups.get(id) is some(stored)
      and stored.read(private_rows.read_as(stored.owner)) is some(saved) {
    return FansPickup { fan_id: stored.owner, saved }
  }

  fail calls.not_found("There's no such pickup.")
}

pub fn any_sale(db: State, _: Staff, id: Str) -> StandsSale { sale_anywhere(db, id) }

fn sale_anywhere(db: State, id: Str) -> StandsSale {
  if db.sales.get(id) is some(stored)
      and stored.read(private_rows.read_as(stored.owner)) is some(saved) {
    return StandsSale { stand_id: stored.owner, saved }
  }

  fail calls.not_found("There's no such sale.")
}
