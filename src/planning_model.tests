// routing.stet is proved, but not the code that feeds it and uses its answer. So this places
// generated orders on generated stadiums, and compares each plan with what a slow search finds.
import server/private_rows { Private }
import ../share/bag { BagLine }
import ../share/goods { ItemSize, Sku }
import ../share/plan { Plan }
import ../share/ring { Ring }
import ./pickup { Pickup, shelf_key }
import ./planning { Request }
import ./state { Product, Shelf, Stand, State }

type Seat = Int where 1 <= it <= 9
type Few = Int where 0 <= it <= 3
type Several = Int where 0 <= it <= 4  // Four never come from one stand.

// The counts are of one product in two sizes.
data Kiosk { section: Seat, is_open: Bool, small: Few, large: Few }
data Wish { seat: Seat, small: Several, large: Several }

fn sku(size: ItemSize) -> Sku { Sku { product_id: "tee", size } }

fn stadium_of(kiosks: [Kiosk]) -> State {
  var db = State { ring: Ring { first: 1, last: 9 } }
  db.products.insert("tee", Product {
    name: "Tee",
    price: 7,
    kind: :tee,
    color: :red,
    sizes: [:s, :l],
  })

  for i, kiosk in kiosks {
    db.stands.insert("{i}", Stand { name: "{i}", section: kiosk.section, is_open: kiosk.is_open })
    db.shelves.put(shelf_key("{i}", sku(:s)), Shelf { on_hand: kiosk.small })
    db.shelves.put(shelf_key("{i}", sku(:l)), Shelf { on_hand: kiosk.large })
  }

  db
}

fn request_of(wish: Wish) -> Request {
  var wanted = List<BagLine>()
  if wish.small > 0 { wanted.push(BagLine { sku: sku(:s), quantity: wish.small }) }
  if wish.large > 0 { wanted.push(BagLine { sku: sku(:l), quantity: wish.large }) }
  Request { seat: wish.seat, bag: wanted }
}

// Sends someone each way, a section at a time, until one of them arrives.
fn paces(from: Int, to: Int) -> Int {
  var left = from, right = from, count = 0
  while left != to and right != to {
    left = if left == 1 { 9 } else { left - 1 }
    right = if right == 9 { 1 } else { right + 1 }
    count += 1
  }

  count
}

// The number of stops, and the length of the walk there and back.
fn effort(seat: Int, sections: [Int]) -> (Int, Int) {
  (first, last) = (sections[0], sections[sections.size - 1])
  (sections.size, paces(seat, first) + paces(first, last) + paces(last, seat))
}

fn least_effort(kiosks: [Kiosk], wish: Wish) -> (Int, Int)? {
  open = kiosks.filter(kiosk => kiosk.is_open)
  var efforts = List<(Int, Int)>()
  for i, a in open {
    if a.small >= wish.small and a.large >= wish.large {
      efforts.push(effort(wish.seat, [a.section]))
    }

    for b in open[..i] {
      if Int(a.small) + b.small >= wish.small and Int(a.large) + b.large >= wish.large {
        efforts.push(effort(wish.seat, [a.section, b.section]))
      }
    }
  }

  efforts.min()
}

// Holds a plan's goods in the State, takes them from the model, and returns how many of each size
// they were.
fn hold(edit db: State, edit kiosks: List<Kiosk>, found: Plan) -> (Int, Int) {
  var small = 0, large = 0
  for stop in found.stops {
    edit kiosk = kiosks[stop.stand_id.to_int() else panic("ids are positions")]
    small_here = stop.lines.filter(it => it.sku.size is :s).sum(it => Int(it.quantity))
    large_here = stop.lines.filter(it => it.sku.size is :l).sum(it => Int(it.quantity))
    expect kiosk.is_open and kiosk.section == stop.section and small_here + large_here > 0
    expect small_here <= kiosk.small and large_here <= kiosk.large
    (kiosk.small, kiosk.large) = (kiosk.small - small_here, kiosk.large - large_here)
    (small, large) = (small + small_here, large + large_here)

    at = Moment.epoch()
    held = Pickup {
      order_id: "",
      tag: "",
      seat: found.seat,
      stand_id: stop.stand_id,
      lines: stop.lines,
      placed_at: at,
      status_at: at,
    }

    db.pickups.insert("{db.pickups.size()}", Private("fan", held))
  }

  (small, large)
}

test "each fan gets just what they asked for, by the least walk, from what's left" (
  stocked: [Kiosk; 8],
  wishes: [Wish; 6],
) {
  var kiosks = stocked.map(kiosk => copy kiosk), db = stadium_of(stocked)
  for wish in wishes {
    if wish.small == 0 and wish.large == 0 { continue }
    least = least_effort(kiosks, wish)
    found = planning.plan_for(db, request_of(wish)) catch _ {
      expect least is none
      continue
    }

    expect least == effort(wish.seat, found.stops.map(stop => Int(stop.section)))
    expect hold(edit db, edit kiosks, found) == (Int(wish.small), Int(wish.large))
    expect found.total().units == 700 * (Int(wish.small) + wish.large)
  }
}
