// Chooses the stand, or the pair of stands, that a fan is sent to.
import ../share/bag { BagLine }
import ../share/goods { Sku }
import ../share/ring { Ring, Section }

// An open stand, and what it has that isn't held for anyone.
pub data Supplier { section: Section, free: Map<Sku, Size> }

// The stands to visit, by their positions in the list of suppliers, in the order to visit them.
pub type Route = single(Size) | pair(Size, Size)

pub fn Supplier.free_of(self, sku: Sku) -> Size { @free.get(sku) else 0 }

// ## What the brief asks for
// The claims use these, and the code doesn't, so that one slip can't change both.

pub spec fn fills_alone(wanted: [BagLine], stand: Supplier) -> Bool {
  every line in wanted { line.quantity <= (stand.free.get(line.sku) else 0) }
}

pub spec fn fill_together(wanted: [BagLine], a: Supplier, b: Supplier) -> Bool {
  every line in wanted {
    line.quantity <= (a.free.get(line.sku) else 0) + (b.free.get(line.sku) else 0)
  }
}

spec fn walk_by(ring: Ring, seat: Section, a: Section, b: Section) -> Int {
  ring.distance(seat, a) + ring.distance(a, b) + ring.distance(b, seat)
}

// Whether `a` is nearer than `b`, or else as near and not a higher section.
pub spec fn comes_first(ring: Ring, seat: Section, a: Section, b: Section) -> Bool {
  spec to_a = ring.distance(seat, a)
  spec to_b = ring.distance(seat, b)
  to_a < to_b or (to_a == to_b and a <= b)
}

// Whether the pair `a` and `b` is a shorter walk than `c` and `d`, or else is as short and doesn't
// lose the tie. That goes by each pair's lower section, and then by its higher one.
pub spec fn is_as_good(
  ring: Ring,
  seat: Section,
  a: Section,
  b: Section,
  c: Section,
  d: Section,
) -> Bool {
  if walk_by(ring, seat, a, b) != walk_by(ring, seat, c, d) {
    walk_by(ring, seat, a, b) < walk_by(ring, seat, c, d)
  } else if min(a, b) != min(c, d) {
    min(a, b) < min(c, d)
  } else {
    max(a, b) <= max(c, d)
  }
}

// ## Choosing

pub fn best_route(ring: Ring, seat: Section, wanted: [BagLine], stands: [Supplier]) -> Route? {
  // A single stand has the whole order, and no nearer one has. The lower section wins a tie.
  claim if result is some(:single(chosen)) {
    chosen < stands.size and fills_alone(wanted, stands[chosen]) and every i in 0..stands.size {
      if fills_alone(wanted, stands[i]) {
        comes_first(ring, seat, stands[chosen].section, stands[i].section)
      }
    }
  }

  // Nobody goes to two stands, or away empty-handed, when one stand would do.
  claim if result is not some(:single(_)) {
    every i in 0..stands.size { not fills_alone(wanted, stands[i]) }
  }

  // A pair has the whole order, and no other pair that has is a shorter walk or wins a tie.
  claim if result is some(:pair(a, b)) {
    a < stands.size
      and b < stands.size
      and a != b
      and fill_together(wanted, stands[a], stands[b])
      and every i in 0..stands.size {
        every j in 0..stands.size {
          if i != j and fill_together(wanted, stands[i], stands[j]) {
            is_as_good(
              ring,
              seat,
              stands[a].section,
              stands[b].section,
              stands[i].section,
              stands[j].section,
            )
          }
        }
      }
  }

  // The fan goes to the nearer of the two first.
  claim if result is some(:pair(a, b)) {
    comes_first(ring, seat, stands[a].section, stands[b].section)
  }

  // Nobody goes away empty-handed when two stands would do.
  claim if result is none {
    every i in 0..stands.size {
      every j in 0..stands.size { i == j or not fill_together(wanted, stands[i], stands[j]) }
    }
  }

  if nearest_with_everything(ring, seat, wanted, stands) is some(chosen) { return :single(chosen) }
  (a, b) = try shortest_pair(ring, seat, wanted, stands)

  // The walk is as long in either direction, so the nearer stand may as well come first.
  if stand_rank(ring, seat, stands[b].section) < stand_rank(ring, seat, stands[a].section) {
    :pair(b, a)
  } else {
    :pair(a, b)
  }
}

fn nearest_with_everything(
  ring: Ring,
  seat: Section,
  wanted: [BagLine],
  stands: [Supplier],
) -> Size? {
  able = List.filled_by(stands.size, i => i).filter(i => has_all(wanted, stands[i]))
  able.min_by(i => stand_rank(ring, seat, stands[i].section))
}

fn shortest_pair(
  ring: Ring,
  seat: Section,
  wanted: [BagLine],
  stands: [Supplier],
) -> (Size, Size)? {
  claim if result is some((a, b)) {
    is_able_pair(wanted, stands, a, b) and every i in 0..stands.size {
      every j in 0..stands.size {
        if is_able_pair(wanted, stands, i, j) {
          is_as_good(
            ring,
            seat,
            stands[a].section,
            stands[b].section,
            stands[i].section,
            stands[j].section,
          )
        }
      }
    }
  }

  able_pairs(wanted, stands)
    .min_by(((i, j)) => pair_rank(ring, seat, stands[i].section, stands[j].section))
}

fn able_pairs(wanted: [BagLine], stands: [Supplier]) -> List<(Size, Size)> {
  claim every pair in result { is_able_pair(wanted, stands, pair.0, pair.1) }
  claim every a in 0..stands.size {
    every b in 0..stands.size {
      if is_able_pair(wanted, stands, a, b) { result.has((a, b)) }
    }
  }

  var pairs = List<(Size, Size)>()
  for i in 0..stands.size {
    invariant every pair in pairs { is_able_pair(wanted, stands, pair.0, pair.1) }
    invariant every a in 0..i {
      every b in 0..stands.size {
        if is_able_pair(wanted, stands, a, b) { pairs.has((a, b)) }
      }
    }

    for j in 0..stands.size {
      invariant every pair in pairs { is_able_pair(wanted, stands, pair.0, pair.1) }
      invariant every a in 0..i {
        every b in 0..stands.size {
          if is_able_pair(wanted, stands, a, b) { pairs.has((a, b)) }
        }
      }

      invariant every b in 0..j {
        if is_able_pair(wanted, stands, i, b) { pairs.has((i, b)) }
      }

      if i != j and have_all(wanted, stands[i], stands[j]) { pairs.push((i, j)) }
    }
  }

  pairs
}

spec fn is_able_pair(wanted: [BagLine], stands: [Supplier], a: Int, b: Int) -> Bool {
  0 <= a < stands.size
    and 0 <= b < stands.size
    and a != b
    and fill_together(wanted, stands[a], stands[b])
}

fn has_all(wanted: [BagLine], stand: Supplier) -> Bool {
  claim result == fills_alone(wanted, stand)

  wanted.all(line => line.quantity <= stand.free_of(line.sku))
}

fn have_all(wanted: [BagLine], a: Supplier, b: Supplier) -> Bool {
  claim result == fill_together(wanted, a, b)

  wanted.all(line => line.quantity <= a.free_of(line.sku) + b.free_of(line.sku))
}

// The least rank is the best.
fn stand_rank(ring: Ring, seat: Section, section: Section) -> (Int, Int) {
  (ring.distance(seat, section), section)
}

fn pair_rank(ring: Ring, seat: Section, a: Section, b: Section) -> (Int, Int, Int) {
  round_trip = ring.distance(seat, a) + ring.distance(a, b) + ring.distance(b, seat)
  (round_trip, min(a, b), max(a, b))
}

// ## Splitting

// Returns how many of each line the first stand of a pair supplies, and how many the second does.
pub fn share_out(wanted: [BagLine], first: Supplier) -> List<(Int, Int)> {
  // The fan gets just what they asked for, and the first stand gives no more than it has free.
  claim result.size == wanted.size
  claim every i, line in wanted {
    result[i].0 + result[i].1 == line.quantity
      and 0 <= result[i].0 <= (first.free.get(line.sku) else 0)
      and 0 <= result[i].1
  }

  // The second is only asked for what the first hasn't got.
  claim every i, line in wanted {
    result[i].1 == 0 or result[i].0 == (first.free.get(line.sku) else 0)
  }

  // Nor does it give more than it has, if the two have enough between them.
  claim every second: Supplier {
    if fill_together(wanted, first, second) {
      every i, line in wanted { result[i].1 <= (second.free.get(line.sku) else 0) }
    }
  }

  wanted.map(line => {
    here: Int = min(line.quantity, first.free_of(line.sku))
    (here, line.quantity - here)
  })
}
