// A slow search for where a fan should be sent, written from the brief and NOTES.md alone. This
// compares whole plans with it, on generated rings and stadiums.
import server/backend
import server/private_rows { Private }
import ../share/bag { BagLine }
import ../share/goods { Sku }
import ../share/plan { Plan }
import ../share/ring { Ring }
import ../share/status { Status }
import ./pickup { Pickup }
import ./planning { Request }
import ./shelf { Shelf, shelf_key }
import ./state { Product, Stand, State }

// ## The search

// Each list of counts has one for every item.
pub data Kiosk { section: Int, is_open: Bool, free: List<Int> }

// `kiosk` is a position in the list of kiosks.
pub data Visit { kiosk: Int, counts: List<Int> }

// Returns every trip that the rules allow. There's more than one only if stands share a section.
pub fn best_trips(ring: Ring, kiosks: [Kiosk], seat: Int, wanted: [Int]) -> List<List<Visit>> {
  var trips = List<List<Visit>>()
  for i, a in kiosks {
    if not a.is_open { continue }
    taken = List.filled_by(wanted.size, item => min(wanted[item], a.free[item]))
    rest = List.filled_by(wanted.size, item => wanted[item] - taken[item])
    first = Visit { kiosk: i, counts: taken }
    if rest.sum() == 0 { trips.push([first]) }
    for j, b in kiosks {
      has_rest = List.filled_by(rest.size, item => rest[item] <= b.free[item]).all(it => it)
      if i != j and b.is_open and has_rest { trips.push([first, Visit { kiosk: j, counts: rest }]) }
    }
  }

  least = trips.map(trip => effort(ring, kiosks, seat, trip)).min()
  trips.filter(trip => effort(ring, kiosks, seat, trip) == least)
}

// What makes one trip better than another, with what matters most first.
fn effort(ring: Ring, kiosks: [Kiosk], seat: Int, trip: [Visit]) -> List<Int> {
  (first, last) = (kiosks[trip[0].kiosk].section, kiosks[trip[trip.size - 1].kiosk].section)
  walk = paces(ring, seat, first) + paces(ring, first, last) + paces(ring, last, seat)
  [trip.size, walk, min(first, last), max(first, last), paces(ring, seat, first), first]
}

// Sends someone each way, a section at a time, until one of them arrives.
fn paces(ring: Ring, from: Int, to: Int) -> Int {
  var left = from, right = from, count = 0
  while left != to and right != to {
    left = if left == ring.first { ring.last } else { left - 1 }
    right = if right == ring.last { ring.first } else { right + 1 }
    count += 1
  }

  count
}

pub fn trip_of(found: Plan, stand_ids: [Text], skus: [Sku]) -> List<Visit> {
  found.stops.map(stop => Visit {
    kiosk: stand_ids.find(stop.stand_id) else panic("there's no such stand"),
    counts: skus.map(sku => stop.lines.filter(it => it.sku == sku).sum(it => Int(it.quantity))),
  })
}

pub fn bag_of(skus: [Sku], wanted: [Int]) -> List<BagLine> {
  var lines = List<BagLine>()
  for item, quantity in wanted {
    if quantity > 0 { lines.push(BagLine { sku: skus[item], quantity }) }
  }

  lines
}

// ## Generated stadiums

// Most rings are small, so that ties are common.
type Shape = small(first: Start, extra: Dozen) | largest(first: Start)
type Start = Int where 1 <= it <= 9_880
type Dozen = Int where 0 <= it <= 12
type Place = Int where 0 <= it < 120
type Few = Int where 0 <= it <= 3
type Several = Int where 0 <= it <= 4  // Four never come from one stand.

data Stocked { place: Place, is_open: Bool, counts: [Few; 3], to_recount: Dozen }

// `status` is what becomes of the order's pickups.
data Wish { place: Place, counts: [Several; 3], status: Status }

const items = [
  Sku { product_id: "tee", size: :s },
  Sku { product_id: "tee", size: :l },
  Sku { product_id: "cap", size: :s },
]

const cents = [700, 700, 1250]

fn ring_of(shape: Shape) -> Ring {
  match shape {
    :small(first, extra) => Ring { first, last: first + 1 + extra }
    :largest(first) => Ring { first, last: first + 119 }
  }
}

fn section_at(ring: Ring, place: Int) -> Int { ring.first + place % (ring.last - ring.first + 1) }

fn stadium_of(ring: Ring, stocked: [Stocked]) -> (State, List<Kiosk>) {
  var db = State { ring }, kiosks = List<Kiosk>()
  tee = Product { name: "Tee", price: 7, kind: :tee, color: :red, sizes: [:s, :l] }
  db.products.insert("tee", tee)
  db.products.insert("cap", Product { ..tee, name: "Cap", price: 12.5, sizes: [:s] })
  for i, stand in stocked {
    (section, is_open) = (section_at(ring, stand.place), stand.is_open)
    db.stands.insert("{i}", Stand { name: "{i}", section, is_open })
    var free = List<Int>()
    for item, on_hand in stand.counts {
      needs_recount = stand.to_recount == item + 1
      db.shelves.put(shelf_key("{i}", items[item]), Shelf { on_hand, needs_recount })
      free.push(if needs_recount { 0 } else { on_hand })
    }

    kiosks.push(Kiosk { section, is_open, free })
  }

  (db, kiosks)
}

// Saves a plan's pickups as they'd be in that status, and takes their goods from the model.
fn save(edit db: State, edit kiosks: List<Kiosk>, found: Plan, trip: [Visit], status: Status) {
  at = Moment.epoch()
  for i, stop in found.stops {
    db.pickups.insert("{db.pickups.size()}", Private("fan", Pickup {
      order_id: "",
      tag: "",
      seat: found.seat,
      stand_id: stop.stand_id,
      lines: stop.lines,
      placed_at: at,
      status,
      status_at: at,
    }))

    if status is :canceled(_) { continue }
    for item, count in trip[i].counts {
      kiosks[trip[i].kiosk].free[item] -= count
      if status is :collected(_) {
        _ = db.shelves.update(shelf_key(stop.stand_id, items[item]), it => { it.on_hand -= count })
      }
    }
  }
}

test "each fan gets just what they asked for, by the least walk, from what's left" (
  shape: Shape,
  stocked: [Stocked; 8],
  wishes: [Wish; 6],
) {
  ring = ring_of(shape)
  var (db, kiosks) = stadium_of(ring, stocked)
  for wish in wishes {
    (seat, wanted) = (section_at(ring, wish.place), wish.counts.map(count => Int(count)))
    if wanted.sum() == 0 { continue }
    allowed = best_trips(ring, kiosks, seat, wanted)
    request = Request { seat, bag: bag_of(items, wanted) }
    quoted = planning.quote(backend.fake_user("fan"), db, request).outcome
    found = planning.plan_for(db, request, :counted) catch _ {
      expect allowed.is_empty() and quoted is :refused(_)
      continue
    }

    expect quoted == :planned(found)

    trip = trip_of(found, List.filled_by(kiosks.size, i => "{i}"), items)
    expect allowed.has(trip) and trip.all(visit => visit.counts.sum() > 0)
    expect found.stops.map(it => Int(it.section)) == trip.map(it => kiosks[it.kiosk].section)
    expect found.total().units == List.filled_by(3, item => cents[item] * wanted[item]).sum()
    save(edit db, edit kiosks, found, trip, wish.status)
  }
}
