// A stadium for scenes that need more than two stands. Its sections are 101 to 132.
//
//   Stand  Section  Jersey M  Jersey L  Cap  Mug
//                     $89.99    $89.99  $25  $12.50
//   North      103         2         0    0    0
//   East       110         1         0    3    0
//   South      118         0         1    1    0
//   West       130         0         0    2    1
import server/scenarios { TestClient }
import ../share/goods { Sku }
import ./account { signed_in }
import ./products { add_product }
import ./stands { add_stand }
import ./stock { set_count }

pub data Venue {
  manager: TestClient,
  north: Text,
  east: Text,
  south: Text,
  west: Text,
  jersey_m: Sku,
  jersey_l: Sku,
  cap: Sku,
  mug: Sku,
}

pub fn open_venue() -> Venue {
  manager = signed_in("admin")
  jersey = add_product(manager, "Jersey", 89.99, [:m, :l, :xl])
  it = Venue {
    manager,
    west: add_stand(manager, "West", 130),
    north: add_stand(manager, "North", 103),
    east: add_stand(manager, "East", 110),
    south: add_stand(manager, "South", 118),
    jersey_m: Sku { product_id: jersey, size: :m },
    jersey_l: Sku { product_id: jersey, size: :l },
    cap: Sku { product_id: add_product(manager, "Cap", 25, [:one_size]), size: :one_size },
    mug: Sku { product_id: add_product(manager, "Mug", 12.5, [:one_size]), size: :one_size },
  }

  set_count(manager, it.north, it.jersey_m, 2)
  set_count(manager, it.east, it.jersey_m, 1)
  set_count(manager, it.east, it.cap, 3)
  set_count(manager, it.south, it.jersey_l, 1)
  set_count(manager, it.south, it.cap, 1)
  set_count(manager, it.west, it.cap, 2)
  set_count(manager, it.west, it.mug, 1)
  it
}
