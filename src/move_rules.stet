// What `State.rules` asks of a move.
import server/saved_state { Tx }
import ./move { Move }
import ./rule_parts { Actor }
import ./state { State }

pub fn check_moves(before: State, after: State, actor: Actor, edit tx: Tx) {
  kept_for_good = tx.keeps_rule(
    "a move is never changed or forgotten",
    after.moves.all_old_rows(before.moves, _ => false),
  )
  proved require kept_for_good

  by_manager = tx.keeps_rule(
    "only a manager moves stock",
    actor.is_manager or after.moves.all_changes(before.moves, (_, _, _) => false),
  )
  proved require by_manager

  between_stands = tx.keeps_rule(
    "a move is of a listed item, between two stands",
    after.moves.all_changes(before.moves, (_, _, now) => {
      is_between_listed_shelves(after, now else return true)
    }),
  )
  proved require between_stands
}

// Otherwise goods could leave for a shelf that no screen shows.
fn is_between_listed_shelves(db: State, moved: Move) -> Bool {
  moved.from_id != moved.to_id
    and db.stands.has(moved.from_id)
    and db.stands.has(moved.to_id)
    and db.products.get(moved.sku.product_id) is some(product)
    and product.sizes.has(moved.sku.size)
}
