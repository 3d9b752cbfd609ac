// What the server saves, and the rules that every change has to follow. Rows are held in memory,
// and each change is synced to a log on disk before the reply is sent.
import server/members
import server/private_rows { Private }
import server/saved_state
import server/store
import ../share/goods { Color, Count, ItemSize, Kind, Price, Sku }
import ../share/ring { Ring, Section }
import ./holds
import ./move { Move, MoveIndexes }
import ./move_rules
import ./pickup { Code, Pickup, PickupIndexes, ShelfKey, shelf_key }
import ./pickup_rules
import ./roles { Role }
import ./sale { Sale, SaleIndexes }
import ./sale_rules

// A form shows the message that follows each `where`.
pub type UserName = Text
  where not it.is_blank() and it.char_count() <= 100, "Enter a name of up to 100 characters."

pub type Name = Text
  where not it.is_blank() and it.char_count() <= 40, "Enter a name of up to 40 characters."

// A stand is on the concourse behind its section. One that's closed takes no new orders.
pub data Stand { name: Name, section: Section, is_open: Bool = true }

pub data Product {
  name: Name,
  price: Price,
  kind: Kind,
  color: Color,
  sizes: List<ItemSize>,
  is_on_sale: Bool = true,
}

// What one stand has of one size of a product, including what it holds for fans. It needs a recount
// once a worker has failed to find one. Only `stock.recount` adds to `recounts`, which is how the
// rules tell a recount from any other change that a manager makes. `voids` is how many voids have
// added to it.
pub data Shelf {
  on_hand: Count = 0,
  needs_recount: Bool = false,
  recounts: Int = 0,
  voids: Int = 0,
}

pub type State {
  pub ring: Ring = Ring {},
  pub names: store.Table<Text, UserName> = store.Table(),  // by user id
  pub stands: store.Table<Text, Stand> = store.Table(),
  pub postings: store.Table<Text, Text> = store.Table(),  // each worker's stand, by user id
  pub products: store.Table<Text, Product> = store.Table(),
  pub shelves: store.Table<ShelfKey, Shelf> = store.Table(),

  // The fan owns both of these, and access.stet says who else may look inside a pickup.
  pub pickups: store.Table<Text, Private<Pickup>, store.InMemory, PickupIndexes> = store.Table(),
  pub codes: store.Table<Text, Private<Code>> = store.Table(),  // by pickup id

  // What was entered at each handover, by pickup id, so that the rules can compare it with the
  // fan's code. The worker owns it, so a mutation can't pass by copying the fan's row.
  pub codes_given: store.Table<Text, Private<Code>> = store.Table(),

  // Each is owned by its stand, and access.stet says who may look inside.
  pub sales: store.Table<Text, Private<Sale>, store.InMemory, SaleIndexes> = store.Table(),

  pub moves: store.Table<Text, Move, store.InMemory, MoveIndexes> = store.Table(),
}

pub State is store.Tables

// A shelf that has never been counted is empty.
pub fn State.shelf(self, stand_id: Str, sku: Sku) -> Shelf {
  @shelves.get(shelf_key(stand_id, sku)) else Shelf {}
}

pub fn State.held(self, stand_id: Str, sku: Sku) -> Size {
  @pickups.sum_by(it => it.held, shelf_key(stand_id, sku))
}

// How many a stand can promise to a fan.
pub fn State.free(self, stand_id: Str, sku: Sku) -> Size {
  shelf = @shelf(stand_id, sku)
  if shelf.needs_recount { 0 } else { Int(shelf.on_hand) - @held(stand_id, sku) }
}

// How many voids could still add to a count, which is all that's been sold since its last recount.
pub fn State.voidable(self, stand_id: Str, sku: Sku) -> Size {
  @sales.sum_by(it => it.voidable, (shelf_key(stand_id, sku), @shelf(stand_id, sku).recounts))
}

// How many handovers, reports, sales, voids, moves and recounts a shelf has had. Their records are
// kept for good, so each makes this rise, even if it leaves the shelf looking as it did.
pub fn State.events(self, stand_id: Str, sku: Sku) -> Int {
  (key, shelf) = (shelf_key(stand_id, sku), @shelf(stand_id, sku))
  voids = shelf.voids + @sales.count_by(it => it.not_returned, key)
  shelf.recounts
    + voids
    + @sales.count_by(it => it.shelf, key)
    + @pickups.count_by(it => it.handed_over_or_missing, key)
    + @moves.count_by(it => it.shelf, key)
}

pub fn State.is_covered(self, key: ShelfKey) -> Bool {
  @pickups.sum_by(it => it.held, key) <= (@shelves.get(key)?.on_hand else 0)
}

pub fn State.has_open_pickups(self, stand_id: Str) -> Bool {
  claim result or every id: Text { not pickup.is_open_at(@pickups.row(id), stand_id) }

  not @pickups.all_with_key(it => it.open_at_stand, stand_id).keys().is_empty()
}

pub fn State.has_order(self, order_id: Str) -> Bool {
  claim result or every id: Text { pickup.inside(@pickups.row(id))?.order_id != order_id }

  not @pickups.all_with_key(it => it.order, order_id).keys().is_empty()
}

pub const database = saved_state.Database<State>.new()

// Everyone on a stadium's Wi-Fi may have one internet address, so the library's limits are too low.
pub const hourly_joins_per_network = 5_000
pub const hourly_resets_per_network = 500

// Users sign in with an email address that they've shown is theirs. Their session is in a cookie.
pub const store_options: saved_state.Options = saved_state.Options {
  members: members.Options {
    token_transport: :cookie,
    names: :confirmed_emails,
    top_role: Role.manager.rank(),  // so that a manager who leaves can be removed by another
    max_hourly_sign_ups_per_ip: hourly_joins_per_network,
  },
}

pub State is saved_state.Stored {
  keeps_members = true
  keeps_jobs = true
  staff_role = Role.manager.rank()

  // These run after every change. If one is broken, nothing is saved. Each `proved require` also
  // proves that no mutation can break its rule.
  fn rules(before: State, after: State, edit tx: saved_state.Tx) {
    State {
      ring,
      names,
      stands,
      postings,
      products,
      shelves,
      pickups,
      codes,
      codes_given,
      sales,
      moves,
    } = after

    is_manager = tx.role >= Role.manager.rank()

    only_own_name = names.all_changes(before.names, (member_id, _, _) => member_id == tx.user_id)
    tx.guard_rule("only a manager can set someone else's name", only_own_name or is_manager)

    is_same_stadium = ring == before.ring
      and stands.all_changes(before.stands, (_, _, _) => false)
      and products.all_changes(before.products, (_, _, _) => false)
    kept_stadium = tx.keeps_rule(
      "only a manager changes the stadium and its products",
      is_manager or is_same_stadium,
    )
    proved require kept_stadium

    is_same_crew = postings.all_changes(before.postings, (_, _, _) => false)
    kept_crew = tx.keeps_rule("only a manager says who works where", is_manager or is_same_crew)
    proved require kept_crew

    counts_add_up = pickup_rules.counts_add_up(before, after, is_manager)
    tx.guard_rule(
      "a count follows handovers, sales and moves, unless a manager recounts",
      counts_add_up,
    )

    recounts_wait = shelves.all_changes(before.shelves, (key, was, now) => {
      match (was?.needs_recount == true, now?.needs_recount == true) {
        (false, true) => before.postings.get(tx.user_id) == key.0
        (true, false) => is_manager and pickup_rules.is_counted_afresh(before, after, key)
        else => true
      }
    })

    kept_recounts = tx.keeps_rule(
      "only its stand reports an item missing, and only a recount clears that",
      recounts_wait,
    )
    proved require kept_recounts

    // A void trusts `recounts` to say whether a shelf has been recounted since the sale.
    recounts_remembered = shelves.all_changes(before.shelves, (key, was, now) => {
      (was?.recounts else 0) == (now?.recounts else 0)
        or (is_manager and pickup_rules.is_counted_afresh(before, after, key))
    })

    kept_memory =
      tx.keeps_rule("only a manager recounts, and it's never forgotten", recounts_remembered)
    proved require kept_memory

    orders_for_self = pickups.all_changes(before.pickups, (_, was, now) => {
      pickup_rules.is_own_if_new(tx.user_id, was, now)
    })

    kept_orders_for_self = tx.keeps_rule("a fan orders only for themselves", orders_for_self)
    proved require kept_orders_for_self

    on_offer = pickups.all_changes(before.pickups, (_, was, now) => {
      pickup_rules.is_on_offer_if_new(before, was, now)
    })

    kept_offer =
      tx.keeps_rule("an order is of goods that an open stand offers, at today's prices", on_offer)
    proved require kept_offer

    have_codes = pickups.all_changes(before.pickups, (id, was, now) => {
      was is not none or codes.get(id)?.owner == now?.owner
    })

    kept_have_codes = tx.keeps_rule("a new pickup has a code", have_codes)
    proved require kept_have_codes

    // This isn't an invariant, since an earlier release may have saved two that share a tag.
    tags_differ = pickups.all_changes(before.pickups, (_, was, now) => {
      pickup_rules.has_own_tag_if_new(after, was, now)
    })

    tx.guard_rule("a new pickup's tag is on no other bag at its stand", tags_differ)

    within_share = pickups.all_changes(before.pickups, (_, was, _) => {
      was is not none or pickup_rules.is_within_daily_share(after, tx.user_id, tx.now)
    })

    tx.guard_rule("a fan adds at most 100 pickups in a day", within_share)

    same_terms =
      pickups.all_changes(before.pickups, (_, was, now) => pickup_rules.keeps_terms(was, now))
    kept_terms = tx.keeps_rule("what was ordered never changes", same_terms)
    proved require kept_terms

    in_order =
      pickups.all_changes(before.pickups, (_, was, now) => pickup_rules.is_in_order(was, now))
    kept_order =
      tx.keeps_rule("a pickup is set aside before it's collected, and is finished once", in_order)
    proved require kept_order

    true_reasons =
      pickups.all_changes(before.pickups, (_, was, now) => pickup_rules.has_true_reason(was, now))
    kept_reasons = tx.keeps_rule("a reason for canceling fits how far the pickup got", true_reasons)
    proved require kept_reasons

    actor = pickup_rules.Actor {
      id: tx.user_id,
      is_manager,
      stand_id: before.postings.get(tx.user_id),
    }

    by_right_person = pickups.all_changes(before.pickups, (_, was, now) => {
      pickup_rules.is_by_right_person(actor, was, now)
    })

    kept_people = tx.keeps_rule(
      "only its stand serves a pickup, and only it, its fan or a manager cancels one",
      by_right_person,
    )
    proved require kept_people

    bags_tracked =
      pickups.all_changes(before.pickups, (_, was, now) => pickup_rules.tracks_bag(actor, was, now))
    kept_bags = tx.keeps_rule("a canceled bag is listed until its stand puts it back", bags_tracked)
    proved require kept_bags

    only_own_codes = codes.all_changes(before.codes, (id, was, now) => {
      pickups.get(id)?.owner == tx.user_id
        and (was is none or was?.owner == tx.user_id)
        and now?.owner == tx.user_id
    })

    kept_codes = tx.keeps_rule("only the fan sets their code", only_own_codes)
    proved require kept_codes

    tries_counted = pickups.all_changes(before.pickups, (id, was, now) => {
      has_new_code = codes.get(id) != before.codes.get(id)
      pickup_rules.counts_tries(actor, was, now, has_new_code)
    })

    kept_tries = tx.keeps_rule("wrong tries add up until the fan gets a new code", tries_counted)
    proved require kept_tries

    lock_holds =
      pickups.all_changes(before.pickups, (_, was, now) => pickup_rules.respects_lock(was, now))
    kept_lock = tx.keeps_rule("nothing is handed over after five wrong tries", lock_holds)
    proved require kept_lock

    codes_match = pickups.all_changes(before.pickups, (id, _, now) => {
      pickup_rules.has_code_if_collected(tx.user_id, now, before.codes.get(id), codes_given.get(id))
    })

    kept_match = tx.keeps_rule("nothing is handed over without the fan's code", codes_match)
    proved require kept_match

    stands_stay_put = stands.all_changes(before.stands, (id, was, now) => {
      was?.section == now?.section or not after.has_open_pickups(id)
    }) and (ring == before.ring or not stands.all().keys().any(id => after.has_open_pickups(id)))

    tx.guard_rule("a stand stays where fans were sent", stands_stay_put)

    // A fan's orders and the manager's pickups can't be listed if one's stand has gone.
    used_stands_stay = stands.all_changes(before.stands, (id, _, now) => {
      now is not none or pickups.count_by(it => it.stand, id) == 0
    })

    kept_used_stands =
      tx.keeps_rule("a stand that has had a pickup isn't removed", used_stands_stay)
    proved require kept_used_stands

    stands_with_sales_stay = stands.all_changes(before.stands, (id, _, now) => {
      now is not none or sales.count_by(it => it.stand, id) == 0
    })

    kept_selling_stands =
      tx.keeps_rule("a stand that has had a sale isn't removed", stands_with_sales_stay)
    proved require kept_selling_stands

    sold_by_worker = sales.all_changes(before.sales, (_, was, now) => {
      sale_rules.is_own_if_new(actor, tx.now, was, now)
    })

    kept_sellers =
      tx.keeps_rule("only a stand's workers sell there, in their own name", sold_by_worker)
    proved require kept_sellers

    sold_on_offer = sales.all_changes(before.sales, (_, was, now) => {
      sale_rules.is_on_offer_if_new(before, was, now)
    })

    kept_sale_offer = tx.keeps_rule(
      "a sale is of goods that an open stand offers, at today's prices",
      sold_on_offer,
    )
    proved require kept_sale_offer

    recounts_noted = sales.all_changes(before.sales, (_, was, now) => {
      sale_rules.notes_recounts_if_new(before, was, now)
    })

    kept_notes = tx.keeps_rule("a sale notes the recounts that came before it", recounts_noted)
    proved require kept_notes

    same_sales = sales.all_changes(before.sales, (_, was, now) => sale_rules.keeps_terms(was, now))
    kept_sales = tx.keeps_rule("what was sold never changes", same_sales)
    proved require kept_sales

    voided_once =
      sales.all_changes(before.sales, (_, was, now) => sale_rules.is_voided_once(was, now))
    kept_voids = tx.keeps_rule("a sale is voided once, and stays so", voided_once)
    proved require kept_voids

    voided_by_right_person = sales.all_changes(before.sales, (_, was, now) => {
      sale_rules.is_voided_by_right_person(actor, tx.now, was, now)
    })

    kept_voiders = tx.keeps_rule(
      "only a manager voids a sale, or its stand within 15 minutes",
      voided_by_right_person,
    )
    proved require kept_voiders

    right_goods_back = sales.all_changes(before.sales, (_, was, now) => {
      sale_rules.returns_right_goods(before, was, now)
    })

    tx.guard_rule(
      "a void gives back what's still listed and hasn't been recounted",
      right_goods_back,
    )

    same_moves = moves.all_old_rows(before.moves, _ => false)
    kept_moves = tx.keeps_rule("a move is never changed or forgotten", same_moves)
    proved require kept_moves

    moved_by_manager = is_manager or moves.all_changes(before.moves, (_, _, _) => false)
    kept_movers = tx.keeps_rule("only a manager moves stock", moved_by_manager)
    proved require kept_movers

    moved_between_stands = moves.all_changes(before.moves, (_, _, now) => {
      move_rules.is_between_listed_shelves(after, now else return true)
    })

    kept_destinations =
      tx.keeps_rule("a move is of a listed item, between two stands", moved_between_stands)
    proved require kept_destinations

    // These four are proved from the rows alone. Their guards, above and in `invariants`, are
    // written another way, since they may only look at what changed.
    if not tx.skips_proof {
      proved require holds.stays_covered(before, after)
      proved require holds.counts_follow_goods(before, after, is_manager)
      proved require holds.voids_return_dues(before, after)
      proved require holds.stands_stay_put(before, after)
    }
  }

  // These are true of all the rows, and a release tests them on those that it starts with.
  fn invariants(before: State, after: State, edit checks: saved_state.Checks) {
    State { ring, stands, shelves, pickups, .. } = after

    on_ring = stands.all_new_values(before.stands, stand => stand.section, it => ring.has(it))
      and (ring == before.ring or stands.all().values().all(stand => ring.has(stand.section)))
    kept_ring = checks.keeps_rule("every stand is on the ring", on_ring)
    proved require kept_ring

    // This can be broken by lowering a count, or by adding a pickup.
    is_covered = shelves.all_changes(before.shelves, (key, _, _) => after.is_covered(key))
      and pickups.all_changes(before.pickups, (_, _, now) => {
        pickup_rules.is_covered_by_stock(after, now else return true)
      })

    checks.guard_rule("a stand never holds more than it has", is_covered)
  }
}
