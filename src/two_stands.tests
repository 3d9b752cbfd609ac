// A stadium with stand A behind section 101, where Eve works, and B behind 117, where Sue does.
// A has Tees: 5 of S, 3 of M and 20 of L. B has none, unless a scene uses `open_both_stocked`.
import server/scenarios { TestClient }
import ../share/goods { Sku }
import ./account { signed_in }
import ./overview
import ./people { worker_at }
import ./products { add_product }
import ./stands { add_stand }
import ./stock { on_hand, set_count }

pub data TwoStands {
  manager: TestClient,
  a: Text,
  b: Text,
  eve: TestClient,
  sue: TestClient,
  small: Sku,
  medium: Sku,
  large: Sku,
}

pub fn open_two_stands() -> TwoStands {
  manager = signed_in("admin")
  (a, b) = (add_stand(manager, "A", 101), add_stand(manager, "B", 117))
  product_id = add_product(manager, "Tee", 20, [:s, :m, :l])
  it = TwoStands {
    manager,
    a,
    b,
    eve: worker_at(a, "eve"),
    sue: worker_at(b, "sue"),
    small: Sku { product_id, size: :s },
    medium: Sku { product_id, size: :m },
    large: Sku { product_id, size: :l },
  }

  set_count(manager, a, it.small, 5)
  set_count(manager, a, it.medium, 3)
  set_count(manager, a, it.large, 20)
  it
}

// As `open_two_stands`, but B has 2 of M.
pub fn open_both_stocked() -> TwoStands {
  it = open_two_stands()
  set_count(it.manager, it.b, it.medium, 2)
  it
}

// Adds Caps, at $28, of which A has 4.
pub fn TwoStands.add_caps(self) -> Sku {
  cap = Sku { product_id: add_product(@manager, "Cap", 28, [:one_size]), size: :one_size }
  set_count(@manager, @a, cap, 4)
  cap
}

// A's line of the manager's overview.
pub fn TwoStands.takings(self) -> Text {
  it = @manager.send(Server.overview.today()).reports[0]
  "cash {it.cash}, card {it.card}, walk-up {it.walk_up}, collected {it.collected}"
}

// A's counts of S, M and L.
pub fn TwoStands.counts(self) -> List<Int> {
  [@small, @medium, @large].map(sku => on_hand(@manager, @a, sku))
}

// A's counts of S, M and L, and then B's.
pub fn TwoStands.both_counts(self) -> List<Int> {
  @counts() + [@small, @medium, @large].map(sku => on_hand(@manager, @b, sku))
}

// How many of S, M and L are free at A.
pub fn TwoStands.free(self) -> List<Int> {
  sheet = @manager.send(Server.stock.everywhere())
  column = sheet.stands.find_where(it => it.id == @a) else panic("it isn't listed")
  sheet.rows[..3].map(row => row.free[column])
}
