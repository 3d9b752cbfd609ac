// What `State.rules` asks of a pickup's code, and of the tries at it.
import server/private_rows { Private }
import server/saved_state { Tx }
import ./pickup { Code, Pickup }
import ./rule_parts { Actor, contents }
import ./state { State }

// This is kept apart from the limit that the mutations use.
const tries_allowed = 5

pub fn check_codes(before: State, after: State, actor: Actor, edit tx: Tx) {
  State { pickups, codes, codes_given, .. } = after

  has_code = tx.keeps_rule(
    "a new pickup has a code",
    pickups.all_changes(before.pickups, (id, was, now) => {
      was is not none or codes.get(id)?.owner == now?.owner
    }),
  )
  proved require has_code

  set_by_fan = tx.keeps_rule(
    "only the fan sets their code",
    codes.all_changes(before.codes, (id, was, now) => {
      pickups.get(id)?.owner == actor.id
        and (was is none or was?.owner == actor.id)
        and now?.owner == actor.id
    }),
  )
  proved require set_by_fan

  tries_counted = tx.keeps_rule(
    "wrong tries add up until the fan gets a new code",
    pickups.all_changes(before.pickups, (id, was, now) => {
      has_new_code = codes.get(id) != before.codes.get(id)
      counts_tries(actor, was, now, has_new_code)
    }),
  )
  proved require tries_counted

  lock_holds = tx.keeps_rule(
    "nothing is handed over after five wrong tries",
    pickups.all_changes(before.pickups, (_, was, now) => respects_lock(was, now)),
  )
  proved require lock_holds

  codes_match = tx.keeps_rule(
    "nothing is handed over without the fan's code",
    pickups.all_changes(before.pickups, (id, _, now) => {
      has_code_if_collected(actor.id, now, before.codes.get(id), codes_given.get(id))
    }),
  )
  proved require codes_match
}

// A wrong try adds one, and only a new code from the fan takes the count back to 0.
fn counts_tries(
  actor: Actor,
  before: Private<Pickup>?,
  after: Private<Pickup>?,
  has_new_code: Bool,
) -> Bool {
  later = after else return true
  now = contents(later)
  was = contents(before else return now.wrong_codes == 0)
  if now.wrong_codes == was.wrong_codes { return true }
  is_wrong_try = actor.stand_id == was.stand_id
    and now.status is :ready
    and was.wrong_codes < tries_allowed
    and now.wrong_codes == was.wrong_codes + 1
  is_wrong_try or (actor.id == later.owner and has_new_code and now.wrong_codes == 0)
}

fn respects_lock(before: Private<Pickup>?, after: Private<Pickup>?) -> Bool {
  (some(earlier), some(later)) = (before, after) else return true
  contents(later).status is not :collected(_) or contents(earlier).wrong_codes < tries_allowed
}

fn has_code_if_collected(
  worker_id: Str,
  after: Private<Pickup>?,
  fans_code: Private<Code>?,
  entered: Private<Code>?,
) -> Bool {
  later = after else return true
  if contents(later).status is not :collected(_) { return true }
  (some(expected), some(given)) = (fans_code, entered) else return false
  expected.owner == later.owner
    and given.owner == worker_id
    and contents(given) == contents(expected)
}
