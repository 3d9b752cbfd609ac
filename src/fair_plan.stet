// What the brief asks of a plan, in terms of the saved rows. The claims use these, and the code
// doesn't, so that one slip can't change both.
import ../share/bag { BagLine }
import ../share/goods { Sku }
import ../share/plan { Line, Stop }
import ../share/ring { Section }
import ./holds
import ./routing
import ./shelf { shelf_key }
import ./shelf_spec { quantity_in }
import ./state { State }

// ## What a stand may promise

pub spec fn can_spare(db: State, stand_id: Str, sku: Sku) -> Int {
  if db.shelves.row(shelf_key(stand_id, sku))?.needs_recount == true { return 0 }
  shelf_spec.on_hand(db, stand_id, sku) - holds.promised(db, stand_id, sku)
}

pub spec fn is_on_sale(db: State, sku: Sku) -> Bool {
  db.products.row(sku.product_id) is some(product)
    and product.is_on_sale
    and product.sizes.has(sku.size)
}

pub spec fn is_as_listed(db: State, line: Line) -> Bool {
  is_on_sale(db, line.sku)
    and db.products.row(line.sku.product_id) is some(product)
    and line.name == product.name
    and line.price == product.price
}

// The stand is open, and is where the fan is told. It can spare the goods, at today's prices.
pub spec fn can_be_served(db: State, stop: Stop) -> Bool {
  db.stands.row(stop.stand_id) is some(stand)
    and stand.is_open
    and stand.name == stop.stand_name
    and stand.section == stop.section
    and stop.lines.size > 0
    and every line in stop.lines {
      is_as_listed(db, line)
        and quantity_in(stop.lines, line.sku) <= can_spare(db, stop.stand_id, line.sku)
    }
}

pub spec fn asked_for(wanted: [BagLine], sku: Sku) -> Int {
  wanted.sum(line => if line.sku == sku { line.quantity } else { 0 })
}

// ## Where a fan is sent

// Whether nothing but a lack of stock could be a reason to refuse it.
pub spec fn is_proper_bag(db: State, wanted: [BagLine]) -> Bool {
  1 <= wanted.size <= 12
    and (every i in 0..wanted.size {
      every j in 0..i { wanted[i].sku != wanted[j].sku }
    })
    and every line in wanted { is_on_sale(db, line.sku) }
}

pub spec fn can_fill(db: State, wanted: [BagLine], id: Str) -> Bool {
  db.stands.row(id)?.is_open == true
    and every line in wanted { line.quantity <= can_spare(db, id, line.sku) }
}

pub spec fn can_fill_together(db: State, wanted: [BagLine], a: Str, b: Str) -> Bool {
  a != b
    and db.stands.row(a)?.is_open == true
    and db.stands.row(b)?.is_open == true
    and every line in wanted {
      line.quantity <= can_spare(db, a, line.sku) + can_spare(db, b, line.sku)
    }
}

pub spec fn is_nearest(db: State, seat: Section, wanted: [BagLine], chosen: Section) -> Bool {
  every id: Text {
    if can_fill(db, wanted, id) and db.stands.row(id) is some(other) {
      routing.comes_first(db.ring, seat, chosen, other.section)
    }
  }
}

pub spec fn is_best_pair(
  db: State,
  seat: Section,
  wanted: [BagLine],
  first: Section,
  second: Section,
) -> Bool {
  routing.comes_first(db.ring, seat, first, second) and every a: Text {
    every b: Text {
      if can_fill_together(db, wanted, a, b)
          and db.stands.row(a) is some(one)
          and db.stands.row(b) is some(other) {
        routing.is_as_good(db.ring, seat, first, second, one.section, other.section)
      }
    }
  }
}

// The stops have just what's wanted. They're the nearest stand that can fill it, or if there's
// none, the best pair.
pub spec fn is_best_plan(db: State, seat: Section, wanted: [BagLine], stops: [Stop]) -> Bool {
  (every sku: Sku {
    stops.sum(stop => quantity_in(stop.lines, sku)) == asked_for(wanted, sku)
  })
    and if stops.size == 1 {
      is_nearest(db, seat, wanted, stops[0].section)
    } else {
      stops.size == 2
        and (every id: Text { not can_fill(db, wanted, id) })
        and is_best_pair(db, seat, wanted, stops[0].section, stops[1].section)
    }
}
