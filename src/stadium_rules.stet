// What `State.rules` asks of a change to the sections, the stands, the products or the people.
import server/saved_state { Tx }
import ./pickup
import ./rule_parts { Actor }
import ./state { State }

// ## Who may change them

pub fn check_who_changes(before: State, after: State, actor: Actor, edit tx: Tx) {
  tx.guard_rule(
    "only a manager can set someone else's name",
    actor.is_manager or after.names.all_changes(before.names, (id, _, _) => id == actor.id),
  )

  stadium_by_manager = tx.keeps_rule(
    "only a manager changes the stadium and its products",
    actor.is_manager or is_same_stadium(before, after),
  )
  proved require stadium_by_manager

  crew_by_manager = tx.keeps_rule(
    "only a manager says who works where",
    actor.is_manager or after.postings.all_changes(before.postings, (_, _, _) => false),
  )
  proved require crew_by_manager
}

fn is_same_stadium(before: State, after: State) -> Bool {
  after.ring == before.ring
    and after.stands.all_changes(before.stands, (_, _, _) => false)
    and after.products.all_changes(before.products, (_, _, _) => false)
}

// ## Where stands are

pub fn check_stands_stay(before: State, after: State, edit tx: Tx) {
  tx.guard_rule("a stand stays where fans were sent", moves_no_busy_stand(before, after))
  if not tx.skips_proof {
    proved require stands_stay_put(before, after)
  }

  // Pickups and sales can't be listed if one's stand has gone.
  pickups_keep_stand = tx.keeps_rule(
    "a stand that has had a pickup isn't removed",
    after.stands.all_changes(before.stands, (id, _, now) => {
      now is not none or after.pickups.count_by(it => it.stand, id) == 0
    }),
  )
  proved require pickups_keep_stand

  sales_keep_stand = tx.keeps_rule(
    "a stand that has had a sale isn't removed",
    after.stands.all_changes(before.stands, (id, _, now) => {
      now is not none or after.sales.count_by(it => it.stand, id) == 0
    }),
  )
  proved require sales_keep_stand
}

// Renumbering the sections counts as moving every stand.
fn moves_no_busy_stand(before: State, after: State) -> Bool {
  State { ring, stands, .. } = after
  stands.all_changes(before.stands, (id, was, now) => {
    was?.section == now?.section or not after.has_open_pickups(id)
  }) and (ring == before.ring or not stands.all().keys().any(id => after.has_open_pickups(id)))
}

// Whether each stand that holds something for a fan is still where they were sent. This is for the
// proof, and doesn't use the guard above or its index.
spec fn stands_stay_put(before: State, after: State) -> Bool {
  every stand_id: Text {
    every id: Text {
      if pickup.is_open_at(after.pickups.row(id), stand_id)
          and before.stands.row(stand_id) is some(stand) {
        after.ring == before.ring and after.stands.row(stand_id)?.section == stand.section
      }
    }
  }
}

// `State.invariants` guards and proves this.
pub fn are_on_ring(before: State, after: State) -> Bool {
  State { ring, stands, .. } = after
  stands.all_new_values(before.stands, stand => stand.section, it => ring.has(it))
    and (ring == before.ring or stands.all().values().all(stand => ring.has(stand.section)))
}
