// A pickup is what one stand holds for one order. An order is just the one or two pickups that
// share its id.
import calls
import server/private_rows { Private }
import server/store
import ../share/plan { Line }
import ../share/ring { Section }
import ../share/status { Reason, Status }
import ./private_row { inside }
import ./shelf { ShelfKey, shelf_key }

// `tag` is a few letters to write on the bag. It isn't a secret.
pub data Pickup {
  order_id: Text,
  tag: Text,
  seat: Section,
  stand_id: Text,
  lines: List<Line>,
  placed_at: Moment,
  status: Status = :waiting,
  status_at: Moment,
  wrong_codes: Int = 0,
  needs_put_back: Bool = false,  // It's canceled, and its goods are still in their bag.
}

// A code is short enough to say aloud, so it can only be tried a few times.
pub const max_wrong_codes = 5

pub fn Pickup.is_locked(self) -> Bool { @wrong_codes >= max_wrong_codes }

pub fn Pickup.check_open(self) {
  match @status {
    :waiting | :ready => {}
    :collected(_) => fail calls.invalid("Order {@tag} has already been collected and paid for.")
    :canceled(_) => fail calls.invalid("Order {@tag} has been canceled, so there's nothing to pay.")
  }
}

pub fn Pickup.with_status(self, next: Status, now: Moment) -> Pickup {
  needs_put_back = @status is :ready and next is :canceled(_)
  Pickup { ..self, status: next, status_at: now, needs_put_back }
}

// Whether it was canceled because this line's item couldn't be found. The saved reason has only the
// item's label, for people to read. If two lines share a label then both match, which at worst
// stops a count that wasn't late.
fn Pickup.reports_missing(self, line: Line) -> Bool { @status == :canceled(:missing(line.label())) }

// What a fan says at the counter, to show that a pickup is theirs.
pub data Code { digits: Text }

// The store works these out from the pickups. So `held` is no separate count that could drift, and
// goods are released by the very edit that finishes their pickup.
pub data PickupIndexes {
  fan: store.Index<Text>,
  order: store.Index<Text>,
  stand: store.Index<Text>,
  open_for_fan: store.Index<Text>,
  open_at_stand: store.Index<Text>,
  tag_in_use: store.Index<(Text, Text)>,     // the stand and the tag
  to_put_back: store.Index<(Text, Moment)>,  // the stand, and when it was canceled
  finished: store.Index<Moment>,
  finished_at_stand: store.Index<(Text, Moment)>,
  collected_at_stand: store.Index<(Text, Moment)>,
  held: store.Index<ShelfKey>,
  shelf_events: store.Index<ShelfKey>,  // each line that was handed over or reported missing
}

pub PickupIndexes is store.Indexes<Text, Private<Pickup>> {
  fn add_keys(edit self, _id: Text, stored: Private<Pickup>) {
    claim every key: ShelfKey {
      @held.has(key)
        == ((old @held).has(key)
          or (inside(some(stored)) is some(saved)
            and saved.status.is_open()
            and any line in saved.lines { shelf_key(saved.stand_id, line.sku) == key }))
    }

    claim inside(some(stored)) is some(saved)
      and @order.has(saved.order_id)
      and @stand.has(saved.stand_id)
      and (@open_at_stand.has(saved.stand_id) or not saved.status.is_open())

    pickup = stored.read_for_index(@order)
    @fan.add(stored.owner)
    @order.add(pickup.order_id)
    @stand.add(pickup.stand_id)
    if not pickup.status.is_open() {
      @finished.add(pickup.status_at)
      @finished_at_stand.add((pickup.stand_id, pickup.status_at))
      if pickup.status is :collected(_) {
        @collected_at_stand.add((pickup.stand_id, pickup.status_at))
      }

      for line in pickup.lines {
        if pickup.status is :collected(_) or pickup.reports_missing(line) {
          @shelf_events.add(shelf_key(pickup.stand_id, line.sku))
        }
      }

      if pickup.needs_put_back {
        @to_put_back.add((pickup.stand_id, pickup.status_at))
        @tag_in_use.add((pickup.stand_id, pickup.tag))
      }

      return
    }

    @open_for_fan.add(stored.owner)
    @open_at_stand.add(pickup.stand_id)
    @tag_in_use.add((pickup.stand_id, pickup.tag))
    for done, line in pickup.lines {
      invariant every key: ShelfKey {
        @held.has(key)
          == ((old @held).has(key)
            or any i in 0..done { shelf_key(pickup.stand_id, pickup.lines[i].sku) == key })
      }

      @held.add_amount(shelf_key(pickup.stand_id, line.sku), line.quantity)
    }
  }
}

pub spec fn is_open_at(row: Private<Pickup>?, stand_id: Str) -> Bool {
  inside(row) is some(saved) and saved.stand_id == stand_id and saved.status is :waiting | :ready
}

// Whether a row is as it was, or else was open and has only been canceled. The loops that cancel
// pickups state this, so that the rules can be proved for them.
pub spec fn at_most_canceled(
  before: Private<Pickup>?,
  after: Private<Pickup>?,
  reason: Reason,
  now: Moment,
) -> Bool {
  identical(before, after)
    or (before is some(stored)
      and stored.read(private_rows.read_as(stored.owner)) is some(was)
      and was.status.is_open()
      and identical(after, some(Private(stored.owner, was.with_status(:canceled(reason), now)))))
}
