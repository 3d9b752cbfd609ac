// What the server saves, and the rules that every change has to follow. Rows are held in memory,
// and each change is synced to a log on disk before the reply is sent.
import server/members
import server/private_rows { Private }
import server/saved_state
import server/store
import ../share/goods { Color, Count, ItemSize, Kind, Price, Sku }
import ../share/ring { Ring, Section }
import ./code_rules
import ./holds
import ./move { Move, MoveIndexes }
import ./move_rules
import ./pickup { Code, Pickup, PickupIndexes }
import ./pickup_rules
import ./private_row { inside }
import ./roles { Role }
import ./rule_parts { Actor }
import ./sale { Sale, SaleIndexes }
import ./sale_rules
import ./shelf { Shelf, Shelves, shelf_key }
import ./shelf_rules
import ./stadium_rules

// A form shows the message that follows each `where`.
pub type UserName = Text
  where not it.is_blank() and it.char_count() <= 100, "Enter a name of up to 100 characters."

pub type Name = Text
  where not it.is_blank() and it.char_count() <= 40, "Enter a name of up to 40 characters."

// A stand is on the concourse behind its section. One that's closed takes no new orders.
pub data Stand { name: Name, section: Section, is_open: Bool = true }

pub data Product {
  name: Name,
  price: Price,
  kind: Kind,
  color: Color,
  sizes: List<ItemSize>,
  is_on_sale: Bool = true,
}

pub type State {
  pub ring: Ring = Ring {},
  pub names: store.Table<Text, UserName> = store.Table(),  // by user id
  pub stands: store.Table<Text, Stand> = store.Table(),
  pub postings: store.Table<Text, Text> = store.Table(),  // each worker's stand, by user id
  pub products: store.Table<Text, Product> = store.Table(),
  pub shelves: Shelves = store.Table(),

  // The fan owns both of these, and access.stet says who else may look inside a pickup.
  pub pickups: store.Table<Text, Private<Pickup>, store.InMemory, PickupIndexes> = store.Table(),
  pub codes: store.Table<Text, Private<Code>> = store.Table(),  // by pickup id

  // What was entered at each handover, by pickup id, so that the rules can compare it with the
  // fan's code. The worker owns it, so a mutation can't pass by copying the fan's row.
  pub codes_given: store.Table<Text, Private<Code>> = store.Table(),

  // Each is owned by its stand, and access.stet says who may look inside.
  pub sales: store.Table<Text, Private<Sale>, store.InMemory, SaleIndexes> = store.Table(),

  pub moves: store.Table<Text, Move, store.InMemory, MoveIndexes> = store.Table(),
}

pub State is store.Tables

// A shelf that has never been counted is empty.
pub fn State.shelf(self, stand_id: Str, sku: Sku) -> Shelf {
  @shelves.get(shelf_key(stand_id, sku)) else Shelf {}
}

pub fn State.held(self, stand_id: Str, sku: Sku) -> Size {
  @pickups.sum_by(it => it.held, shelf_key(stand_id, sku))
}

// How many a stand can promise to a fan.
pub fn State.free(self, stand_id: Str, sku: Sku) -> Size {
  shelf = @shelf(stand_id, sku)
  if shelf.needs_recount { 0 } else { Int(shelf.on_hand) - @held(stand_id, sku) }
}

// How many voids could still add to a count, which is all that's been sold since its last recount.
pub fn State.voidable(self, stand_id: Str, sku: Sku) -> Size {
  @sales.sum_by(it => it.voidable, (shelf_key(stand_id, sku), @shelf(stand_id, sku).recounts))
}

// How many handovers, reports, sales, voids, moves and recounts a shelf has had. Each makes this
// rise, even if it leaves the shelf looking as it did. A recount has no row of its own, so the
// shelf counts those. Every other event's row is kept for good, and adds to its table's
// `shelf_events`.
pub fn State.events(self, stand_id: Str, sku: Sku) -> Int {
  key = shelf_key(stand_id, sku)
  (@shelves.get(key)?.recounts else 0)
    + @pickups.count_by(it => it.shelf_events, key)
    + @sales.sum_by(it => it.shelf_events, key)  // A voided sale is two events.
    + @moves.count_by(it => it.shelf_events, key)
}

pub fn State.has_open_pickups(self, stand_id: Str) -> Bool {
  claim result or every id: Text { not pickup.is_open_at(@pickups.row(id), stand_id) }

  not @pickups.all_with_key(it => it.open_at_stand, stand_id).keys().is_empty()
}

pub fn State.has_order(self, order_id: Str) -> Bool {
  claim result or every id: Text { inside(@pickups.row(id))?.order_id != order_id }

  not @pickups.all_with_key(it => it.order, order_id).keys().is_empty()
}

pub const database = saved_state.Database<State>.new()

// Everyone on a stadium's Wi-Fi may have one internet address, so the library's limits are too low.
pub const hourly_joins_per_network = 5_000
pub const hourly_resets_per_network = 500

// Users sign in with an email address that they've shown is theirs. Their session is in a cookie.
pub const store_options: saved_state.Options = saved_state.Options {
  members: members.Options {
    token_transport: :cookie,
    names: :confirmed_emails,
    top_role: Role.manager.rank(),  // so that a manager who leaves can be removed by another
    max_hourly_sign_ups_per_ip: hourly_joins_per_network,
  },
}

pub State is saved_state.Stored {
  keeps_members = true
  keeps_jobs = true
  staff_role = Role.manager.rank()

  // These run after every change. If one is broken, nothing is saved. The mutations make their own
  // checks, and don't call the rules', so that one slip can't undo both.
  //
  // Each `proved require` also proves that no mutation can break its rule. Those under
  // `skips_proof` go through all the rows, so their guards, which may only look at what changed,
  // are written another way.
  fn rules(before: State, after: State, edit tx: saved_state.Tx) {
    // A new table won't compile until it's listed here, so that its rules aren't forgotten.
    State {
      ring: _,
      names: _,
      stands: _,
      postings: _,
      products: _,
      shelves: _,
      pickups: _,
      codes: _,
      codes_given: _,
      sales: _,
      moves: _,
    } = after

    actor = Actor {
      id: tx.user_id,
      is_manager: tx.role >= Role.manager.rank(),
      stand_id: before.postings.get(tx.user_id),
    }

    stadium_rules.check_who_changes(before, after, actor, edit tx)
    stadium_rules.check_stands_stay(before, after, edit tx)
    shelf_rules.check_counts(before, after, actor, edit tx)
    pickup_rules.check_ordering(before, after, actor, edit tx)
    pickup_rules.check_serving(before, after, actor, edit tx)
    code_rules.check_codes(before, after, actor, edit tx)
    sale_rules.check_selling(before, after, actor, edit tx)
    sale_rules.check_voiding(before, after, actor, edit tx)
    move_rules.check_moves(before, after, actor, edit tx)

    // Goods are never promised twice, which `invariants` guards. This has to stay here, since a
    // function leaves its helpers' `proved require`s to its callers only if it has one of its own.
    if not tx.skips_proof {
      proved require holds.stays_covered(before, after)
    }
  }

  // These are true of all the rows, and a release tests them on those that it starts with.
  fn invariants(before: State, after: State, edit checks: saved_state.Checks) {
    on_ring =
      checks.keeps_rule("every stand is on the ring", stadium_rules.are_on_ring(before, after))
    proved require on_ring

    checks.guard_rule(
      "a stand never holds more than it has",
      shelf_rules.cover_holds(before, after),
    )
  }
}
