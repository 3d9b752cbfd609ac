// What a fan can choose from.
import server/backend { User }
import ../share/bag { max_quantity }
import ../share/goods { Color, ItemSize, Kind, Price, Sku }
import ../share/ring { Ring }
import ./state { State }

// `left` is how many are free at all the open stands together, up to the most that one order takes.
pub data Offer { key size: ItemSize, left: Int }

pub data ShopProduct {
  key id: Text,
  name: Text,
  price: Price,
  kind: Kind,
  color: Color,
  offers: List<Offer>,
}

pub data Catalog { ring: Ring, products: List<ShopProduct> }

export query catalog(_: User, db: State) -> Catalog {
  open_stands = db.stands.all().to_list().filter(((_, stand)) => stand.is_open)
  var products = List<ShopProduct>()
  for (id, product) in db.products.all().to_list() {
    if not product.is_on_sale { continue }
    offers = product.sizes.map(size => {
      free = open_stands.sum(((stand_id, _)) => db.free(stand_id, Sku { product_id: id, size }))
      Offer { size, left: min(free, max_quantity) }
    })

    state.Product { name, price, kind, color, .. } = product
    products.push(ShopProduct { id, name, price, kind, color, offers })
  }

  Catalog { ring: db.ring, products }
}
