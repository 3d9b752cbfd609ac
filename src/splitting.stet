// Divides an order's lines between a pair of stands.
import ../share/bag { BagLine, Quantity }
import ../share/goods { Sku }
import ../share/plan { Line }
import ./routing { Supplier }
import ./shelf_spec { quantity_in }

// Returns what the first stand of a pair supplies, and what the second does.
pub fn split_lines(wanted: [BagLine], lines: [Line], first: Supplier) -> (List<Line>, List<Line>) {
  proved require are_different_items(lines) and are_for(lines, wanted)
  claim every sku: Sku {
    quantity_in(result.0, sku) + quantity_in(result.1, sku) == quantity_in(lines, sku)
  }

  claim every second: Supplier {
    if routing.fill_together(wanted, first, second)
        and not routing.fills_alone(wanted, first)
        and not routing.fills_alone(wanted, second) {
      is_share(result.0, lines, first) and is_share(result.1, lines, second)
    }
  }

  shares = routing.share_out(wanted, first)
  (part_of(lines, shares.map(share => share.0)), part_of(lines, shares.map(share => share.1)))
}

// The lines with other quantities, leaving out those that are 0.
fn part_of(lines: [Line], quantities: [Int]) -> List<Line> {
  proved require are_different_items(lines) and quantities.size == lines.size
  proved require every i, line in lines { 0 <= quantities[i] <= line.quantity }
  claim is_part(result, lines, quantities, lines.size)

  var part = List<Line>()
  for i, line in lines {
    invariant is_part(part, lines, quantities, i)

    prove quantity_in(part, line.sku) == 0
    if Quantity.of(quantities[i]) is some(quantity) { part.push(Line { ..line, quantity }) }
  }

  part
}

// ## For the claims

pub spec fn are_different_items(lines: [Line]) -> Bool {
  every i in 0..lines.size {
    every j in 0..i { lines[i].sku != lines[j].sku }
  }
}

pub spec fn are_for(lines: [Line], wanted: [BagLine]) -> Bool {
  lines.size == wanted.size and every i, line in lines {
    line.sku == wanted[i].sku and line.quantity == wanted[i].quantity
  }
}

// Whether `part` is some of the lines, and is no more than the stand has free.
pub spec fn is_share(part: [Line], lines: [Line], stand: Supplier) -> Bool {
  part.size > 0 and every line in part {
    quantity_in(part, line.sku) <= (stand.free.get(line.sku) else 0)
      and any whole in lines { is_same_item(line, whole) }
  }
}

pub spec fn is_same_item(a: Line, b: Line) -> Bool {
  a.sku == b.sku and a.name == b.name and a.price == b.price
}

// Whether `part` has just the first `count` lines, in these quantities.
spec fn is_part(part: [Line], lines: [Line], quantities: [Int], count: Int) -> Bool {
  (every i in 0..count { quantity_in(part, lines[i].sku) == quantities[i] })
    and every line in part {
      any i in 0..count { is_same_item(line, lines[i]) and quantities[i] > 0 }
    }
}
