// Turns a fan's bag into a plan, from the stock as it is now. routing.stet chooses the stands.
import calls { CallError }
import server/backend { User }
import ../share/bag { BagLine, max_lines }
import ../share/goods { Sku }
import ../share/plan { Line, Plan, Stop }
import ../share/ring { Section }
import ./fair_plan { asked_for, can_fill, can_fill_together, can_spare, is_as_listed }
import ./holds
import ./products
import ./routing { Supplier }
import ./shelf_spec { quantity_in }
import ./splitting { are_different_items, are_for, is_share, split_lines }
import ./stands
import ./state { Stand, State }

pub data Request { seat: Section, bag: List<BagLine> }

pub type Outcome = planned(Plan) | refused(Text)

// The answer repeats the request, so that a page can tell its own edits from changes of stock.
pub data Quote { request: Request, outcome: Outcome }

// Nothing is held until the fan places the order.
export query quote(_: User, db: State, request: Request) -> Quote {
  found = plan_for(db, request, :indexed) catch CallError(refusal) {
    return Quote { request, outcome: :refused(refusal.message) }
  }

  Quote { request, outcome: :planned(found) }
}

// How a plan learns what's held. A quote is run again after every save, so it takes the index's
// total. An order counts the pickups, which is proved, and is refused unless it matches its quote.
pub type Tally = indexed | counted

pub fn plan_for(db: State, request: Request, tally: Tally) -> Plan {
  // There's one stand, or two different ones.
  claim if succeeds {
    result.seat == request.seat
      and (result.stops.size == 1
        or (result.stops.size == 2 and result.stops[0].stand_id != result.stops[1].stand_id))
  }

  // The fan gets just what they asked for.
  claim if succeeds {
    every sku: Sku {
      result.stops.sum(stop => quantity_in(stop.lines, sku)) == asked_for(request.bag, sku)
    }
  }

  claim if succeeds and tally is :counted {
    every stop in result.stops { fair_plan.can_be_served(db, stop) }
  }

  // Whatever the plan is, it takes nothing that's promised to someone else.
  claim if succeeds and tally is :counted {
    every stop in result.stops {
      every sku: Sku {
        quantity_in(stop.lines, sku) == 0
          or quantity_in(stop.lines, sku) + holds.promised(db, stop.stand_id, sku)
            <= shelf_spec.on_hand(db, stop.stand_id, sku)
      }
    }
  }

  // No other stand that could fill the order is nearer.
  claim if succeeds and tally is :counted and result.stops.size == 1 {
    fair_plan.is_nearest(db, request.seat, request.bag, result.stops[0].section)
  }

  // It's split only if no stand could, and then between the pair with the shortest walk.
  claim if succeeds and tally is :counted and result.stops.size == 2 {
    (every id: Text { not can_fill(db, request.bag, id) })
      and fair_plan.is_best_pair(
        db,
        request.seat,
        request.bag,
        result.stops[0].section,
        result.stops[1].section,
      )
  }

  // Nobody is turned away while one stand or two could serve them.
  claim if fails
      and tally is :counted
      and db.ring.first <= request.seat <= db.ring.last
      and fair_plan.is_proper_bag(db, request.bag) {
    every a: Text {
      not can_fill(db, request.bag, a)
        and every b: Text { not can_fill_together(db, request.bag, a, b) }
    }
  }

  Request { seat, bag: wanted } = request
  stands.check_on_ring(db.ring, seat)
  lines = priced_lines(db, wanted)
  open_stands = open_stands_of(db)
  suppliers = suppliers_of(db, open_stands, wanted, tally)

  // So what's true of every able pair of suppliers is true of every able pair of stands.
  prove every a: Text {
    every b: Text {
      if tally is :counted and can_fill_together(db, wanted, a, b) {
        open_stands.find_where(it => it.0 == a) is some(i)
          and open_stands.find_where(it => it.0 == b) is some(j)
          and i != j
          and routing.fill_together(wanted, suppliers[i], suppliers[j])
      }
    }
  }

  stops: List<Stop> = match routing.best_route(db.ring, seat, wanted, suppliers) {
    some(:single(only)) => [stop_at(open_stands[only], lines)]
    some(:pair(first, second)) => {
      (here, there) = split_lines(wanted, lines, suppliers[first])
      prove is_share(here, lines, suppliers[first]) and is_share(there, lines, suppliers[second])
      [stop_at(open_stands[first], here), stop_at(open_stands[second], there)]
    }
    none => fail calls.invalid(why_no_route(lines, suppliers))
  }

  Plan { seat, stops }
}

fn open_stands_of(db: State) -> List<(Text, Stand)> {
  claim every (id, stand) in result { db.stands.row(id) == stand and stand.is_open }
  claim every id: Text {
    if db.stands.row(id)?.is_open == true {
      any listed in result { listed.0 == id }
    }
  }

  claim every i in 0..result.size {
    every j in 0..i { result[i].0 != result[j].0 }
  }

  db.stands.all().to_list().filter(((_, stand)) => stand.is_open)
}

fn suppliers_of(
  db: State,
  listed: [(Text, Stand)],
  wanted: [BagLine],
  tally: Tally,
) -> List<Supplier> {
  claim result.size == listed.size
  claim every i in 0..listed.size {
    result[i].section == listed[i].1.section and every line in wanted {
      tally is :indexed or result[i].free.get(line.sku) == can_spare(db, listed[i].0, line.sku)
    }
  }

  listed.map(((id, stand)) => Supplier {
    section: stand.section,
    free: free_items(db, id, wanted, tally),
  })
}

fn free_items(db: State, stand_id: Str, wanted: [BagLine], tally: Tally) -> Map<Sku, Size> {
  claim every line in wanted {
    tally is :indexed or result.get(line.sku) == can_spare(db, stand_id, line.sku)
  }

  Map.of(wanted, line => (line.sku, free_at(db, stand_id, line.sku, tally)))
}

fn free_at(db: State, stand_id: Str, sku: Sku, tally: Tally) -> Size {
  claim tally is :indexed or result == can_spare(db, stand_id, sku)

  if tally is :indexed { return db.free(stand_id, sku) }
  shelf = db.shelf(stand_id, sku)
  if shelf.needs_recount { 0 } else { holds.unheld(db, stand_id, sku, shelf) }
}

fn priced_lines(db: State, wanted: [BagLine]) -> List<Line> {
  claim if fair_plan.is_proper_bag(db, wanted) { succeeds }
  claim if succeeds {
    every sku: Sku { quantity_in(result, sku) == asked_for(wanted, sku) }
  }

  claim if succeeds {
    every line in result { quantity_in(result, line.sku) == line.quantity }
  }

  claim if succeeds {
    0 < result.size == wanted.size and are_different_items(result)
  }

  claim if succeeds {
    are_for(result, wanted) and every line in result { is_as_listed(db, line) }
  }

  if wanted.is_empty() { fail calls.invalid("Your bag is empty.") }
  if wanted.size > max_lines {
    fail calls.invalid("An order can have up to {max_lines} different items.")
  }

  // Routing looks at each line by itself, so two for one item could both count on the same goods.
  if Set.of(wanted.map(line => line.sku)).size < wanted.size {
    fail calls.invalid("The same item is in your bag twice.")
  }

  wanted.map(line => priced_line(db, line))
}

fn priced_line(db: State, wanted: BagLine) -> Line {
  product = products.find_on_sale(db, wanted.sku)
    else fail calls.invalid("Something in your bag is no longer on sale. Take it out to go on.")
  products.line_of(product, wanted.sku, wanted.quantity)
}

fn stop_at(listed: (Text, Stand), lines: [Line]) -> Stop {
  (stand_id, stand) = listed
  Stop { stand_id, stand_name: stand.name, section: stand.section, lines }
}

fn why_no_route(lines: [Line], suppliers: [Supplier]) -> Text {
  if suppliers.is_empty() { return "All the stands are closed right now." }
  for line in lines {
    left = suppliers.sum(stand => Int(stand.free_of(line.sku)))
    if left == 0 { return "{line.label()} has sold out. Take it out to go on." }
    if left < line.quantity { return "We only have {left} left of {line.label()}." }
  }

  "No two stands have all of this between them. Take something out, and order it separately."
}
