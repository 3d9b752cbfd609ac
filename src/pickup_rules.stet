// What `State.rules` asks of a change to a pickup. The rules on its code are in code_rules.stet.
import server/private_rows { Private }
import server/saved_state { Tx }
import ./pickup { Pickup }
import ./rule_parts { Actor, contents, is_on_offer }
import ./state { State }

// This is kept apart from the limit that the mutation uses.
const pickups_in_a_day = 100

// ## Ordering

pub fn check_ordering(before: State, after: State, actor: Actor, edit tx: Tx) {
  own_order = tx.keeps_rule(
    "a fan orders only for themselves",
    after.pickups.all_changes(before.pickups, (_, was, now) => is_own_if_new(actor.id, was, now)),
  )
  proved require own_order

  on_offer = tx.keeps_rule(
    "an order is of goods that an open stand offers, at today's prices",
    after.pickups.all_changes(
      before.pickups,
      (_, was, now) => is_on_offer_if_new(before, was, now),
    ),
  )
  proved require on_offer

  // This isn't an invariant, since an earlier release may have saved two that share a tag.
  tx.guard_rule(
    "a new pickup's tag is on no other bag at its stand",
    after.pickups.all_changes(before.pickups, (_, was, now) => has_own_tag_if_new(after, was, now)),
  )

  tx.guard_rule(
    "a fan adds at most 100 pickups in a day",
    after.pickups.all_changes(before.pickups, (_, was, _) => {
      was is not none or is_within_daily_share(after, actor.id, tx.now)
    }),
  )
}

fn is_own_if_new(user_id: Str, before: Private<Pickup>?, after: Private<Pickup>?) -> Bool {
  (none, some(added)) = (before, after) else return true
  added.owner == user_id and contents(added).status is :waiting
}

// A new pickup is of goods that its stand was offering, as they were listed.
fn is_on_offer_if_new(db: State, before: Private<Pickup>?, after: Private<Pickup>?) -> Bool {
  (none, some(added)) = (before, after) else return true
  Pickup { stand_id, lines, .. } = contents(added)
  db.stands.get(stand_id)?.is_open == true
    and not lines.is_empty()
    and lines.all(line => is_on_offer(db, stand_id, line))
}

fn has_own_tag_if_new(db: State, before: Private<Pickup>?, after: Private<Pickup>?) -> Bool {
  (none, some(added)) = (before, after) else return true
  Pickup { stand_id, tag, .. } = contents(added)
  db.pickups.count_by(it => it.tag_in_use, (stand_id, tag)) == 1
}

// Pickups are kept for good, so one account mustn't be able to add them without end.
fn is_within_daily_share(db: State, fan_id: Str, now: Moment) -> Bool {
  latest = db.pickups.all_with_key(it => it.fan, fan_id).reversed().limit(pickups_in_a_day + 1)
  latest.values().count(stored => contents(stored).placed_at > now - 24h) <= pickups_in_a_day
}

// ## Serving and canceling

pub fn check_serving(before: State, after: State, actor: Actor, edit tx: Tx) {
  same_terms = tx.keeps_rule(
    "what was ordered never changes",
    after.pickups.all_changes(before.pickups, (_, was, now) => keeps_terms(was, now)),
  )
  proved require same_terms

  in_order = tx.keeps_rule(
    "a pickup is set aside before it's collected, and is finished once",
    after.pickups.all_changes(before.pickups, (_, was, now) => is_in_order(was, now)),
  )
  proved require in_order

  true_reason = tx.keeps_rule(
    "a reason for canceling fits how far the pickup got",
    after.pickups.all_changes(before.pickups, (_, was, now) => has_true_reason(was, now)),
  )
  proved require true_reason

  by_right_person = tx.keeps_rule(
    "only its stand serves a pickup, and only it, its fan or a manager cancels one",
    after.pickups.all_changes(before.pickups, (_, was, now) => is_by_right_person(actor, was, now)),
  )
  proved require by_right_person

  bag_tracked = tx.keeps_rule(
    "a canceled bag is listed until its stand puts it back",
    after.pickups.all_changes(before.pickups, (_, was, now) => tracks_bag(actor, was, now)),
  )
  proved require bag_tracked
}

fn keeps_terms(before: Private<Pickup>?, after: Private<Pickup>?) -> Bool {
  earlier = before else return true
  later = after else return false
  (was, now) = (contents(earlier), contents(later))
  later.owner == earlier.owner
    and now == Pickup {
      ..was,
      status: now.status,
      status_at: now.status_at,
      wrong_codes: now.wrong_codes,
      needs_put_back: now.needs_put_back,
    }
}

fn is_in_order(before: Private<Pickup>?, after: Private<Pickup>?) -> Bool {
  (some(earlier), some(later)) = (before, after) else return true
  (was, now) = (contents(earlier), contents(later))
  match (was.status, now.status) {
    (:waiting, :waiting | :ready | :canceled(_)) => true
    (:ready, :ready | :collected(_) | :canceled(_)) => true
    (:canceled(_), _) => now == Pickup { ..was, needs_put_back: false }
    else => false
  }
}

// Each reason is listed, so that a new one has to say when it's true.
fn has_true_reason(before: Private<Pickup>?, after: Private<Pickup>?) -> Bool {
  (some(earlier), some(later)) = (before, after) else return true
  (was, now) = (contents(earlier).status, contents(later).status)
  :canceled(reason) = now else return true
  was == now or match reason {
    :no_show => was is :ready
    :unprepared => was is :waiting
    :by_fan | :by_manager | :missing(_) => true
  }
}

fn is_by_right_person(actor: Actor, before: Private<Pickup>?, after: Private<Pickup>?) -> Bool {
  (some(earlier), some(later)) = (before, after) else return true
  (was, now) = (contents(earlier), contents(later))
  if actor.stand_id == was.stand_id { return true }
  match now.status {
    :canceled(_) => actor.id == earlier.owner or actor.is_manager
    else => actor.id == earlier.owner and now.status == was.status
  }
}

fn tracks_bag(actor: Actor, before: Private<Pickup>?, after: Private<Pickup>?) -> Bool {
  now = contents(after else return true)
  was = contents(before else return not now.needs_put_back)
  match (was.status, now.status) {
    (:ready, :canceled(_)) => now.needs_put_back
    (:canceled(_), _) if was.needs_put_back => now.needs_put_back or actor.stand_id == was.stand_id
    else => was.needs_put_back or not now.needs_put_back
  }
}
