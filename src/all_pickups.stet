// A manager's view of the pickups at every stand.
import fields
import server/backend { Staff, Tx }
import server/private_rows { Private }
import ../share/goods { Usd }
import ../share/plan
import ../share/status { Status }
import ./access { FansPickup }
import ./account
import ./holds
import ./pickup
import ./shelf_spec
import ./stands
import ./state { State }

pub data PickupRow {
  key id: Text,
  tag: Text,
  fan_name: Text,
  stand_name: Text,
  items: Text,
  total: Usd,
  placed_at: Moment,
  stage: Text,
  status: Status,
}

pub PickupRow is fields.Fields

const finished_shown = 500

// Lists every open pickup, and the latest of the rest.
export query list(staff: Staff, db: State) -> List<PickupRow> {
  open = db.pickups.all_by(it => it.open_at_stand).keys()
  finished = db.pickups.all_by(it => it.finished).reversed().limit(finished_shown).keys()
  (open + finished).map(id => row(db, id, access.any_pickup(db, staff, id)))
}

fn row(db: State, id: Str, found: FansPickup) -> PickupRow {
  saved = found.saved
  PickupRow {
    id,
    tag: saved.tag,
    fan_name: account.name_of(db, found.fan_id),
    stand_name: stands.find(db, saved.stand_id).name,
    items: plan.summary(saved.lines),
    total: plan.total(saved.lines),
    placed_at: saved.placed_at,
    stage: saved.status.label(),
    status: saved.status,
  }
}

// Cancels those that are still open, as after the game, and returns how many they were.
export mutation cancel(staff: Staff, edit db: State, edit tx: Tx, ids: List<Text>) -> Int {
  before = copy db  // Reading from this lets the proof follow each row through the loop.
  var canceled = Set<Text>()
  for id in ids {
    invariant every key: Text {
      pickup.at_most_canceled(before.pickups.row(key), db.pickups.row(key), :by_manager, tx.now)
    }

    invariant holds.stays_covered(before, db) and shelf_spec.counts_follow_goods(before, db, false)

    FansPickup { fan_id, saved } = access.any_pickup(before, staff, id)
    if not saved.status.is_open() { continue }
    db.pickups.put(id, Private(fan_id, saved.with_status(:canceled(:by_manager), tx.now)))
    canceled.add(id)
  }

  canceled.size
}
