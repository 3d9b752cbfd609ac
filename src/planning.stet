// Turns a fan's bag into a plan, from the stock as it is now. routing.stet chooses the stands.
import calls { CallError }
import server/backend { User }
import ../share/bag { BagLine, Quantity, max_lines }
import ../share/goods { Sku }
import ../share/plan { Line, Plan, Stop }
import ../share/ring { Section }
import ./holds
import ./routing { Supplier }
import ./stands
import ./state { Product, Stand, State }

pub data Request { seat: Section, bag: List<BagLine> }

pub type Outcome = planned(Plan) | refused(Text)

// The answer repeats the request, so that a page can tell its own edits from changes of stock.
pub data Quote { request: Request, outcome: Outcome }

// Nothing is held until the fan places the order.
export query quote(_: User, db: State, request: Request) -> Quote {
  found = plan_for(db, request, :indexed) catch CallError(refusal) {
    return Quote { request, outcome: :refused(refusal.message) }
  }

  Quote { request, outcome: :planned(found) }
}

// How a plan learns what's held. A quote is run again after every save, so it takes the index's
// total. An order counts the pickups, which is proved, and is refused unless it matches its quote.
pub type Tally = indexed | counted

pub fn plan_for(db: State, request: Request, tally: Tally) -> Plan {
  Request { seat, bag: wanted } = request
  stands.check_on_ring(db.ring, seat)
  lines = priced_lines(db, wanted)
  open_stands = stands.in_ring_order(db).filter(((_, stand)) => stand.is_open)
  suppliers = open_stands.map(((id, stand)) => Supplier {
    section: stand.section,
    free: Map.of(wanted, line => (line.sku, free_at(db, id, line.sku, tally))),
  })

  stops: List<Stop> = match routing.best_route(db.ring, seat, wanted, suppliers) {
    some(:single(only)) => [stop_at(open_stands[only], lines)]
    some(:pair(first, second)) => {
      shares = routing.share_out(wanted, suppliers[first])
      [
        stop_at(open_stands[first], part_of(lines, shares.map(share => share.0))),
        stop_at(open_stands[second], part_of(lines, shares.map(share => share.1))),
      ]
    }
    none => fail calls.invalid(why_no_route(lines, suppliers))
  }

  Plan { seat, stops }
}

fn free_at(db: State, stand_id: Str, sku: Sku, tally: Tally) -> Size {
  if tally is :indexed { return db.free(stand_id, sku) }
  shelf = db.shelf(stand_id, sku)
  if shelf.needs_recount { 0 } else { Int(shelf.on_hand) - holds.count(db, stand_id, sku) }
}

fn priced_lines(db: State, wanted: [BagLine]) -> List<Line> {
  if wanted.is_empty() { fail calls.invalid("Your bag is empty.") }
  if wanted.size > max_lines {
    fail calls.invalid("An order can have up to {max_lines} different items.")
  }

  // Routing looks at each line by itself, so two for one item could both count on the same goods.
  if Set.of(wanted.map(line => line.sku)).size < wanted.size {
    fail calls.invalid("The same item is in your bag twice.")
  }

  wanted.map(line => priced_line(db, line))
}

fn priced_line(db: State, wanted: BagLine) -> Line {
  BagLine { sku, quantity } = wanted
  if db.products.get(sku.product_id) is some(product)
      and product.is_on_sale
      and product.sizes.has(sku.size) {
    Product { name, kind, color, price, .. } = product
    return Line { sku, name, kind, color, price, quantity }
  }

  fail calls.invalid("Something in your bag is no longer on sale. Take it out to go on.")
}

fn stop_at(listed: (Text, Stand), lines: [Line]) -> Stop {
  (stand_id, stand) = listed
  Stop { stand_id, stand_name: stand.name, section: stand.section, lines }
}

// The lines with other quantities, leaving out those that are 0.
fn part_of(lines: [Line], quantities: [Int]) -> List<Line> {
  var part = List<Line>()
  for i, line in lines {
    if Quantity.of(quantities[i]) is some(quantity) { part.push(Line { ..line, quantity }) }
  }

  part
}

fn why_no_route(lines: [Line], suppliers: [Supplier]) -> Text {
  if suppliers.is_empty() { return "All the stands are closed right now." }
  for line in lines {
    left = suppliers.sum(stand => Int(stand.free_of(line.sku)))
    if left == 0 { return "{line.label()} has sold out. Take it out to go on." }
    if left < line.quantity { return "We only have {left} left of {line.label()}." }
  }

  "No two stands have all of this between them. Take something out, and order it separately."
}
