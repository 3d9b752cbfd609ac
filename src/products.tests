import test_tabs { css }
import server/scenarios { TestClient }
import ./account { signed_in }
import ./main { play }

with scenarios

pub fn add_product(manager: TestClient, name: Str, price: Price, sizes: List<ItemSize>) -> Text {
  manager.send(Server.products.add(ProductDetails { name, price, sizes }))
}

pub fn edit_product(manager: TestClient, id: Str, make_edit: fn(edit ProductDetails)) {
  listed = manager.send(Server.products.list())
  saved = (listed.first_where(it => it.id == id) else panic("it isn't listed")).details
  var changed = copy saved
  make_edit(edit changed)
  _ = manager.send(Server.products.update(id, Edit.of(saved, changed)))
}

test "a manager adds a product, whose sizes are listed in order, and takes it off sale"
    with test_tabs {
  play(() => {
    tab = signed_in("admin").open_tab("/manage/products")
    tab.click("Add a product")
    tab.type("Name", "Jersey")
    tab.type("Price in dollars", "0")
    tab.click("Add product")
    expect tab.is_visible("Enter a price from 0.01 to 9999.99.")
    tab.type("Price in dollars", "89.5")
    tab.click("Add product")
    expect tab.is_visible("Choose at least one size.")
    for size in ["XL", "S", "M"] { tab.click(size) }
    tab.click("Add product")
    expect tab.texts(css(".list small")) == ["S, M, XL"] and tab.is_visible("$89.50")

    tab.click("Edit Jersey")
    tab.click("On sale")
    tab.click("Save product")
    expect tab.is_visible("Off sale")
  })
}

test "two products can't have the same name" {
  play(() => {
    manager = signed_in("admin")
    (_, scarf) = (add_product(manager, "Cap", 25, [:m]), add_product(manager, "Scarf", 30, [:m]))
    expect edit_product(manager, scarf, it => { it.name = "CAP" }) fails e
      and e.message == "Another product has that name."
  })
}
