// What `State.rules` asks of a change to a sale.
import server/private_rows { Private }
import server/saved_state { Tx }
import ../share/plan { Line }
import ./rule_parts { Actor, contents, is_on_offer }
import ./sale { Sale }
import ./shelf_spec
import ./state { State }

// These are kept apart from the limits that the mutations use.
const items_allowed = 12
const time_to_void = 15m

// ## Selling

pub fn check_selling(before: State, after: State, actor: Actor, edit tx: Tx) {
  by_worker = tx.keeps_rule(
    "only a stand's workers sell there, in their own name",
    after.sales.all_changes(before.sales, (_, was, now) => is_own_if_new(actor, tx.now, was, now)),
  )
  proved require by_worker

  on_offer = tx.keeps_rule(
    "a sale is of goods that an open stand offers, at today's prices",
    after.sales.all_changes(before.sales, (_, was, now) => is_on_offer_if_new(before, was, now)),
  )
  proved require on_offer

  recounts_noted = tx.keeps_rule(
    "a sale notes the recounts that came before it",
    after.sales.all_changes(before.sales, (_, was, now) => notes_recounts_if_new(before, was, now)),
  )
  proved require recounts_noted
}

fn is_own_if_new(actor: Actor, now: Moment, before: Private<Sale>?, after: Private<Sale>?) -> Bool {
  (none, some(added)) = (before, after) else return true
  Sale { worker_id, sold_at, voided, .. } = contents(added)
  actor.stand_id == added.owner and worker_id == actor.id and sold_at == now and voided is none
}

fn is_on_offer_if_new(db: State, before: Private<Sale>?, after: Private<Sale>?) -> Bool {
  (none, some(added)) = (before, after) else return true
  lines = contents(added).lines
  db.stands.get(added.owner)?.is_open == true
    and 1 <= lines.size <= items_allowed
    and lines.all(line => is_on_offer(db, added.owner, line))
}

fn notes_recounts_if_new(db: State, before: Private<Sale>?, after: Private<Sale>?) -> Bool {
  (none, some(added)) = (before, after) else return true
  Sale { lines, recounts, .. } = contents(added)
  lines.all(line => recounts.any(((sku, _)) => sku == line.sku))
    and recounts.all(((sku, count)) => count == db.shelf(added.owner, sku).recounts)
}

// ## Voiding, which is the only change that a sale can have

pub fn check_voiding(before: State, after: State, actor: Actor, edit tx: Tx) {
  same_terms = tx.keeps_rule(
    "what was sold never changes",
    after.sales.all_changes(before.sales, (_, was, now) => keeps_terms(was, now)),
  )
  proved require same_terms

  voided_once = tx.keeps_rule(
    "a sale is voided once, and stays so",
    after.sales.all_changes(before.sales, (_, was, now) => is_voided_once(was, now)),
  )
  proved require voided_once

  by_right_person = tx.keeps_rule(
    "only a manager voids a sale, or its stand within 15 minutes",
    after.sales.all_changes(before.sales, (_, was, now) => {
      is_voided_by_right_person(actor, tx.now, was, now)
    }),
  )
  proved require by_right_person

  tx.guard_rule(
    "a void gives back what's still listed and hasn't been recounted",
    after.sales.all_changes(before.sales, (_, was, now) => returns_right_goods(before, was, now)),
  )
  if not tx.skips_proof {
    proved require shelf_spec.voids_return_dues(before, after)
  }
}

fn keeps_terms(before: Private<Sale>?, after: Private<Sale>?) -> Bool {
  earlier = before else return true
  later = after else return false
  (was, now) = (contents(earlier), contents(later))
  later.owner == earlier.owner and now == Sale { ..was, voided: now.voided }
}

fn is_voided_once(before: Private<Sale>?, after: Private<Sale>?) -> Bool {
  (some(earlier), some(later)) = (before, after) else return true
  contents(earlier).voided is none or contents(later).voided == contents(earlier).voided
}

fn is_voided_by_right_person(
  actor: Actor,
  now: Moment,
  before: Private<Sale>?,
  after: Private<Sale>?,
) -> Bool {
  (some(earlier), some(later)) = (before, after) else return true
  (none, some(void)) = (contents(earlier).voided, contents(later).voided) else return true
  is_in_time = now < contents(earlier).sold_at + time_to_void
  void.user_id == actor.id
    and void.at == now
    and (actor.is_manager or (actor.stand_id == earlier.owner and is_in_time))
}

fn returns_right_goods(db: State, before: Private<Sale>?, after: Private<Sale>?) -> Bool {
  (some(earlier), some(later)) = (before, after) else return true
  (none, some(void)) = (contents(earlier).voided, contents(later).voided) else return true
  was = contents(earlier)
  void.returned == was.lines.filter(line => goes_back(db, earlier.owner, was, line))
}

fn goes_back(db: State, stand_id: Str, sold: Sale, line: Line) -> Bool {
  product = db.products.get(line.sku.product_id) else return false
  product.sizes.has(line.sku.size)
    and sold.recounts.has((line.sku, db.shelf(stand_id, line.sku).recounts))
}
