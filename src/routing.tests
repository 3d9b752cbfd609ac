// These use the usual ring, of sections 101 to 132.

const cap = Sku { product_id: "cap", size: :one_size }
const jersey = Sku { product_id: "jersey", size: :m }

fn stand_at(section: Section, caps: Size, jerseys: Size) -> Supplier {
  var free = Map<Sku, Size>()
  free[cap] = caps
  free[jersey] = jerseys
  Supplier { section, free }
}

// Two caps and a jersey.
const order = [BagLine { sku: cap, quantity: 2 }, BagLine { sku: jersey, quantity: 1 }]

fn route_from(seat: Section, stands: [Supplier]) -> Route? {
  best_route(Ring {}, seat, order, stands)
}

test "the nearest stand may be across the seam of the ring" {
  expect route_from(102, [stand_at(107, 2, 1), stand_at(131, 2, 1)]) == some(:single(1))
}

test "a far stand with everything beats a pair next door" {
  stands = [stand_at(101, 2, 0), stand_at(102, 0, 1), stand_at(117, 2, 1)]
  expect route_from(101, stands) == some(:single(2))
}

test "of two stands that are as near, the one with the lower section wins" {
  expect route_from(110, [stand_at(108, 2, 1), stand_at(112, 2, 1)]) == some(:single(0))
  expect route_from(101, [stand_at(131, 2, 1), stand_at(103, 2, 1)]) == some(:single(1))
}

test "of two pairs with the same walk, the one with the lowest section wins" {
  stands = [stand_at(106, 2, 0), stand_at(108, 0, 1), stand_at(112, 2, 0), stand_at(114, 0, 1)]
  expect route_from(110, stands) == some(:pair(1, 0))  // 108 and 112 are 8 too, as are 112 and 114.
}

test "if they share that section, their other stand decides" {
  // The second stand at 105 can pair with 108 or 110, and the first only with 110.
  stands = [stand_at(105, 0, 1), stand_at(105, 1, 1), stand_at(108, 1, 0), stand_at(110, 2, 0)]
  expect route_from(115, stands) == some(:pair(2, 1))
}

test "if both stands of a pair are as near, the one with the lower section comes first" {
  expect route_from(110, [stand_at(108, 2, 0), stand_at(112, 0, 1)]) == some(:pair(0, 1))
  expect route_from(101, [stand_at(131, 2, 0), stand_at(103, 0, 1)]) == some(:pair(1, 0))
}

test "the best pair needn't include the nearest stand" {
  stands = [stand_at(108, 2, 0), stand_at(113, 2, 0), stand_at(114, 0, 1)]
  expect route_from(110, stands) == some(:pair(1, 2))
}

test "the way back counts, and the nearer stand comes first" {
  // From 110, the first pair is 3 + 7 + 4 sections, and the second is 8 + 1 + 9.
  stands = [stand_at(106, 1, 1), stand_at(113, 1, 0), stand_at(118, 2, 0), stand_at(119, 0, 1)]
  expect route_from(110, stands) == some(:pair(1, 0))
}

test "there's no route if it would take three stands, or there are none" {
  expect route_from(101, [stand_at(101, 1, 0), stand_at(102, 1, 0), stand_at(103, 0, 1)]) is none
  expect route_from(101, []) is none
}

test "one line can be shared between two stands" {
  expect share_out(order, stand_at(101, 1, 5)) == [(1, 1), (1, 0)]
}
