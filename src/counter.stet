// What a stand's workers see and do. They never see a code, and only learn whether one was right.
import calls
import server/backend { Tx, User }
import server/private_rows { Private }
import ../share/goods { Count, Sku }
import ../share/plan { Line }
import ../share/ring { Section }
import ../share/status { Payment, Reason, Status }
import ./access { FansPickup }
import ./account
import ./pickup { Code, Pickup, max_wrong_codes }
import ./private_row { inside }
import ./shelf { Shelf, shelf_key }
import ./shelf_spec
import ./shelves
import ./stands
import ./state { State }

pub data Ticket {
  key id: Text,
  tag: Text,
  fan_name: Text,
  seat: Section,
  lines: List<Line>,
  placed_at: Moment,
  status: Status,
  status_at: Moment,
  is_locked: Bool,
}

// The open tickets are oldest first, those to put back earliest canceled first, and the finished
// ones newest first.
pub data Board {
  stand_name: Text,
  section: Section,
  is_open: Bool,
  open: List<Ticket>,
  to_put_back: List<Ticket>,
  finished: List<Ticket>,
}

// A slip in a code's length doesn't use up a try.
pub type Digits = Text
  where it.size == 4 and it.bytes.all(c => c.is_digit()), "A code has four digits."

// A wrong code isn't a failure, since the try has to be saved.
pub type Handover = collected | wrong_code(tries_left: Int)

const finished_shown = 12

export query board(user: User, db: State) -> Board {
  stand_id = access.stand_of(db, user)
  stand = stands.find(db, stand_id)
  open = db.pickups.all_with_key(it => it.open_at_stand, stand_id).keys()
  to_put_back = db.pickups.all_by(it => it.to_put_back).under(stand_id).keys()
  finished = db.pickups
    .all_by(it => it.finished_at_stand)
    .under(stand_id)
    .reversed()
    .limit(finished_shown)
    .keys()
  Board {
    stand_name: stand.name,
    section: stand.section,
    is_open: stand.is_open,
    open: open.map(id => ticket(db, user, id)),
    to_put_back: to_put_back.map(id => ticket(db, user, id)),
    finished: finished.map(id => ticket(db, user, id)),
  }
}

fn ticket(db: State, user: User, id: Str) -> Ticket {
  FansPickup { fan_id, saved } = access.stand_pickup(db, user, id)
  Pickup { tag, seat, lines, placed_at, status, status_at, .. } = saved
  fan_name = account.name_of(db, fan_id)
  Ticket {
    id,
    tag,
    fan_name,
    seat,
    lines,
    placed_at,
    status,
    status_at,
    is_locked: saved.is_locked(),
  }
}

export mutation set_aside(user: User, edit db: State, edit tx: Tx, id: Text) {
  FansPickup { fan_id, saved } = access.stand_pickup(db, user, id)
  saved.check_open()
  if saved.status is :ready { fail calls.invalid("Someone has already set this aside.") }
  db.pickups.put(id, Private(fan_id, saved.with_status(:ready, tx.now)))
}

export mutation hand_over(
  user: User,
  edit db: State,
  edit tx: Tx,
  id: Text,
  code: Digits,
  payment: Payment,
) -> Handover {
  spec was = inside((old db).pickups.row(id))
  spec is_right = (old db).pickups.row(id) is some(stored)
    and (old db).codes.row(id) == Private(stored.owner, Code { digits: code })

  // A code can be tried just when the pickup is set aside at the worker's stand, and isn't locked.
  claim succeeds
    == (was is some(it)
      and (old db).postings.row(user.id) == it.stand_id
      and it.status is :ready
      and it.wrong_codes < 5)

  // The right code always collects it, and no other does. No guess goes uncounted.
  claim if succeeds and is_right {
    result is :collected and inside(db.pickups.row(id))?.status == :collected(payment)
  }

  claim if succeeds and not is_right and was is some(it) {
    result is :wrong_code(_)
      and inside(db.pickups.row(id)) == Pickup { ..it, wrong_codes: it.wrong_codes + 1 }
  }

  FansPickup { fan_id, saved } = access.stand_pickup(db, user, id)
  saved.check_open()
  if saved.status is not :ready { fail calls.invalid("Set the goods aside first.") }
  if saved.is_locked() {
    fail calls.invalid("This code is locked. The fan can get a new one from their order.")
  }

  // Comparing private rows confirms a code without reading it.
  if db.codes.get(id) != Private(fan_id, Code { digits: code }) {
    wrong_codes = saved.wrong_codes + 1
    db.pickups.put(id, Private(fan_id, Pickup { ..saved, wrong_codes }))
    return :wrong_code(max_wrong_codes - wrong_codes)
  }

  shelves.take_goods(edit db.shelves, saved.stand_id, saved.lines)
  db.pickups.put(id, Private(fan_id, saved.with_status(:collected(payment), tx.now)))
  db.codes_given.put(id, Private(user.id, Code { digits: code }))
  prove shelf_spec.counts_follow_goods(old db, db, false)
  :collected
}

export mutation cancel_no_show(user: User, edit db: State, edit tx: Tx, id: Text) {
  FansPickup { fan_id, saved } = access.stand_pickup(db, user, id)
  saved.check_open()
  if saved.status is not :ready {
    fail calls.invalid("This isn't set aside yet, so the fan was told to stay in their seat.")
  }

  db.pickups.put(id, Private(fan_id, saved.with_status(:canceled(:no_show), tx.now)))
}

export mutation cancel_unprepared(user: User, edit db: State, edit tx: Tx, id: Text) {
  FansPickup { fan_id, saved } = access.stand_pickup(db, user, id)
  saved.check_open()
  if saved.status is :ready { fail calls.invalid("Someone has already set this aside.") }
  db.pickups.put(id, Private(fan_id, saved.with_status(:canceled(:unprepared), tx.now)))
}

// The count must be wrong, so this also stops the stand from promising that item to the next fan.
// allow(mass-assignment): the sku only picks one of the pickup's lines.
export mutation cancel_missing(user: User, edit db: State, edit tx: Tx, id: Text, sku: Sku) {
  FansPickup { fan_id, saved } = access.stand_pickup(db, user, id)
  saved.check_open()
  line = saved.lines.first_where(it => it.sku == sku)
    else fail calls.invalid("That isn't in this pickup.")
  reason = Reason.missing(line.label())
  db.pickups.put(id, Private(fan_id, saved.with_status(:canceled(reason), tx.now)))
  db.shelves.put(shelf_key(saved.stand_id, sku), Shelf {
    ..db.shelf(saved.stand_id, sku),
    needs_recount: true,
  })
}

// The goods went back on sale when the pickup was canceled, so this only takes it off the list.
export mutation put_back(user: User, edit db: State, id: Text) {
  FansPickup { fan_id, saved } = access.stand_pickup(db, user, id)
  if saved.status is not :canceled(_) or not saved.needs_put_back {
    fail calls.invalid("Order {saved.tag} has nothing to put back.")
  }

  db.pickups.put(id, Private(fan_id, Pickup { ..saved, needs_put_back: false }))
}
