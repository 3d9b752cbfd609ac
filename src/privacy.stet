// Proves that no reply gives away someone else's code, and that fans and workers are shown only
// their own pickups and sales. Nothing calls this code: `stet prove` proves it.
import server/backend { Now, Staff, Tx, User }
import server/members { Members }
import server/private_rows { Private }
import ../share/goods { Sku }
import ../share/status { Payment }
import ./account
import ./all_pickups
import ./counter { Board, Digits, Handover, Ticket }
import ./my_orders { MyOrder }
import ./overview
import ./pickup { Code, Pickup }
import ./planning { Request }
import ./private_row { inside }
import ./products
import ./sales
import ./shop
import ./stands
import ./state { State }
import ./stock
import ./till

// ## Codes

// Another code for one pickup.
pub data Swap { pickup_id: Text, code: Code }

// Returns the State with that code in place of the real one, unless the real one is the viewer's.
fn swapped(db: State, viewer_id: Str, swap: Swap) -> State {
  var other = copy db
  if db.codes.get(swap.pickup_id) is some(real) and real.owner != viewer_id {
    other.codes.put(swap.pickup_id, Private(real.owner, swap.code))
  }

  other
}

// A refusal is compared too, since it could name the code.
type Outcome<T, E> = replied(T) | refused(E)

fn outcome<T, E>(call: fn() -> T fails E) -> Outcome<T, E> {
  :replied(call() catch refusal { return :refused(refusal) })
}

// Whether a call ends in the same way with either State.
fn agree<T, E>(db: State, other: State, call: fn(State) -> T fails E) -> ProofOnly<Bool> {
  real = outcome(() => call(db))
  changed = outcome(() => call(other))
  proof_only(identical(real, changed))
}

// Every query that takes the State. Add a case for each new one.
pub type Query =
  | me
  | catalog
  | quote(Request)
  | order(Text)
  | order_from_bag(Text)
  | orders
  | board
  | till
  | recent_sales(Now)

pub type ManagerQuery =
  | pickups
  | overview(Members, Now)
  | stock
  | stock_at(Text)
  | stands
  | stand(Text)
  | products
  | sales(Text)

pub fn no_query_tells(db: State, user: User, query: Query, swap: Swap) -> ProofOnly<Bool>
    fails nothing {
  claim result

  other = swapped(db, user.id, swap)
  prove every order: MyOrder {
    identical(
      my_orders.with_own_codes(db, user.id, order),
      my_orders.with_own_codes(other, user.id, order),
    )
  }

  match query {
    :me => agree(db, other, it => account.me(user, it))
    :catalog => agree(db, other, it => shop.catalog(user, it))
    :quote(request) => agree(db, other, it => planning.quote(user, it, request))
    :order(id) => agree(db, other, it => my_orders.one(user, it, id))
    :order_from_bag(id) => agree(db, other, it => my_orders.from_bag(user, it, id))
    :orders => orders_agree(db, user, swap)
    :board => agree(db, other, it => counter.board(user, it))
    :till => agree(db, other, it => till.goods_on_sale(user, it))
    :recent_sales(now) => agree(db, other, it => sales.recent(user, it, now))
  }
}

// This case is the slowest to prove, so it has a claim of its own.
fn orders_agree(db: State, user: User, swap: Swap) -> ProofOnly<Bool> fails nothing {
  claim result

  other = swapped(db, user.id, swap)
  prove every order: MyOrder {
    identical(
      my_orders.with_own_codes(db, user.id, order),
      my_orders.with_own_codes(other, user.id, order),
    )
  }

  agree(db, other, it => my_orders.list(user, it))
}

pub fn no_manager_query_tells(
  db: State,
  staff: Staff,
  query: ManagerQuery,
  swap: Swap,
) -> ProofOnly<Bool> fails nothing {
  claim result

  other = swapped(db, staff.id, swap)
  match query {
    :pickups => agree(db, other, it => all_pickups.list(staff, it))
    :overview(accounts, now) => agree(db, other, it => overview.summarize(staff, it, accounts, now))
    :stock => agree(db, other, it => stock.everywhere(staff, it))
    :stock_at(id) => agree(db, other, it => stock.at_stand(staff, it, id))
    :stands => agree(db, other, it => stands.list(staff, it))
    :stand(id) => agree(db, other, it => stands.one(staff, it, id))
    :products => agree(db, other, it => products.list(staff, it))
    :sales(before) => agree(db, other, it => sales.latest(staff, it, before: before))
  }
}

// Everything that a worker can do to a pickup.
pub type Deed =
  | set_aside
  | hand_over(Digits, Payment)
  | no_show
  | unprepared
  | missing(Sku)
  | put_back

// Short of guessing it, a worker gets the same reply and leaves the same pickup, whatever its code.
pub fn no_deed_tells(
  db: State,
  user: User,
  edit tx: Tx,
  id: Text,
  deed: Deed,
  swap: Swap,
) -> ProofOnly<Bool> fails nothing {
  claim result

  other = swapped(db, user.id, swap)
  if deed is :hand_over(guess, _) and (is_code(db, id, guess) or is_code(other, id, guess)) {
    return proof_only(true)
  }

  real = outcome(() => try_deed(copy db, user, edit tx, id, deed))
  changed = outcome(() => try_deed(copy other, user, edit tx, id, deed))
  proof_only(identical(real, changed))
}

fn try_deed(
  take db: State,
  user: User,
  edit tx: Tx,
  id: Text,
  deed: Deed,
) -> (Handover?, Private<Pickup>?) {
  var reply: Handover? = none
  match deed {
    // allow(lost-edit): the copy is only compared.
    :set_aside => counter.set_aside(user, edit db, edit tx, id)
    :hand_over(guess, payment) =>
      reply = counter.hand_over(user, edit db, edit tx, id, guess, payment)
    :no_show => counter.cancel_no_show(user, edit db, edit tx, id)
    :unprepared => counter.cancel_unprepared(user, edit db, edit tx, id)
    :missing(sku) => counter.cancel_missing(user, edit db, edit tx, id, sku)
    :put_back => counter.put_back(user, edit db, id)
  }

  (reply, db.pickups.get(id))
}

fn is_code(db: State, id: Str, guess: Str) -> Bool {
  db.codes.get(id) is some(real) and real == Private(real.owner, Code { digits: guess })
}

// ## Pickups
// On the queries themselves, these claims would hide their bodies from the proofs above.

pub fn fan_sees_own_order(db: State, user: User, id: Text) -> MyOrder {
  claim if succeeds { my_orders.is_own(db, user.id, result) }

  my_orders.one(user, db, id).order
}

pub fn fan_finds_own_order(db: State, user: User, bag_id: Text) -> MyOrder? {
  claim if succeeds and result is some(order) { my_orders.is_own(db, user.id, order) }

  my_orders.from_bag(user, db, bag_id)
}

pub fn fan_lists_own_orders(db: State, user: User) -> List<MyOrder> {
  claim if succeeds {
    every order in result { my_orders.is_own(db, user.id, order) }
  }

  my_orders.list(user, db)
}

pub fn worker_sees_own_stand(db: State, user: User) -> Board {
  claim if succeeds {
    every shown in result.open { is_at_own_stand(db, user.id, shown) }
  }

  claim if succeeds {
    every shown in result.to_put_back { is_at_own_stand(db, user.id, shown) }
  }

  claim if succeeds {
    every shown in result.finished { is_at_own_stand(db, user.id, shown) }
  }

  counter.board(user, db)
}

// Whether a ticket shows a pickup at the stand where this user works, as it was saved.
spec fn is_at_own_stand(db: State, user_id: Str, shown: Ticket) -> Bool {
  inside(db.pickups.row(shown.id)) is some(saved)
    and db.postings.row(user_id) == saved.stand_id
    and shown.lines == saved.lines
    and shown.status == saved.status
}

// ## Sales

// Someone who works nowhere gets no list at all.
pub fn worker_sees_own_sales(db: State, user: User, now: Now) -> List<sales.SaleRow> {
  claim if succeeds {
    db.postings.row(user.id) is some(stand_id)
      and every shown in result { db.sales.row(shown.id)?.owner == stand_id }
  }

  sales.recent(user, db, now)
}
