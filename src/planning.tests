import test_tabs { BrowserTab, css }
import server/scenarios { TestClient, becomes_true }
import ../share/goods { Sku }
import ./account { joined }
import ./main { play }
import ./products { add_product, edit_product }
import ./small_stadium { open_venue }
import ./stands { edit_stand }
import ./stock { set_count }
import ./two_stands { open_two_stands }

with scenarios

pub fn request_from(seat: Int, wanted: [(Sku, Int)]) -> Request {
  Request { seat, bag: wanted.map(((sku, quantity)) => BagLine { sku, quantity }) }
}

// Returns the plan as "East: 1 Cap; West: 1 Mug", or else the refusal.
pub fn answer(fan: TestClient, seat: Int, wanted: [(Sku, Int)]) -> Text {
  match fan.send(Server.planning.quote(request_from(seat, wanted))).outcome {
    :refused(reason) => reason
    :planned(found) => found.stops.map(describe).join("; ")
  }
}

fn describe(stop: Stop) -> Text {
  "{stop.stand_name}: {stop.lines.map(line => "{line.quantity} {line.label()}").join(", ")}"
}

// Opens the bag with this many medium jerseys in it, and one of each of the others.
pub fn open_bag_of_jerseys(fan: TestClient, jerseys: Int, others: [Str]) -> BrowserTab {
  tab = fan.open_tab("/")
  tab.click("Jersey in M")
  for i in 0..jerseys {
    tab.click(if i == 0 { "Add Jersey" } else { "One more Jersey" })
  }

  for name in others { tab.click("Add {name}") }
  tab.click("Find my stand")
  tab
}

test "a fan is sent to the nearest open stand that has the whole order" {
  play(() => {
    (venue, ann) = (open_venue(), joined("ann"))
    expect answer(ann, 102, [(venue.cap, 1)]) == "West: 1 Cap"
    expect answer(ann, 102, [(venue.cap, 3)]) == "East: 3 Cap"
    expect answer(ann, 102, [(venue.jersey_m, 1), (venue.cap, 1)]) == "East: 1 Jersey (M), 1 Cap"
    expect answer(ann, 124, [(venue.cap, 1)]) == "South: 1 Cap"  // West is just as near.
    edit_stand(venue.manager, venue.west, it => { it.is_open = false })
    expect answer(ann, 102, [(venue.cap, 1)]) == "East: 1 Cap"
  })
}

test "a split order starts at the nearer stand, which supplies all that it can" {
  play(() => {
    (venue, ann) = (open_venue(), joined("ann"))
    expect answer(ann, 111, [(venue.jersey_m, 3)]) == "East: 1 Jersey (M); North: 2 Jersey (M)"
    expect answer(ann, 129, [(venue.cap, 4), (venue.jersey_m, 1)])
      == "West: 2 Cap; East: 2 Cap, 1 Jersey (M)"
  })
}

test "a fan is told why an order can't be filled" {
  play(() => {
    (venue, ann) = (open_venue(), joined("ann"))
    expect answer(ann, 140, [(venue.cap, 1)]) == "The sections here run from 101 to 132."
    expect answer(ann, 101, []) == "Your bag is empty."
    expect answer(ann, 101, [(venue.mug, 1), (venue.mug, 1)])
      == "The same item is in your bag twice."
    expect answer(ann, 101, List.filled(13, (venue.mug, 1))).contains("up to 12 different items")
    expect answer(ann, 101, [(venue.cap, 7)]) == "We only have 6 left of Cap."
    expect answer(ann, 101, [(venue.cap, 6)]).starts_with("No two stands have all of this")
    expect answer(ann, 101, [(Sku { ..venue.jersey_m, size: :xl }, 1)])
      .contains("(XL) has sold out")
    expect answer(ann, 101, [(Sku { ..venue.cap, size: :xl }, 1)]).contains("no longer on sale")
    for id in [venue.north, venue.east, venue.south, venue.west] {
      edit_stand(venue.manager, id, it => { it.is_open = false })
    }

    expect answer(ann, 101, [(venue.cap, 1)]) == "All the stands are closed right now."
  })
}

test "the bag shows each stop, the way there and the total" with test_tabs {
  play(() => {
    _ = open_venue()
    tab = open_bag_of_jerseys(joined("ann"), 2, ["Mug"])
    tab.type("Your section", "99")
    expect tab.is_visible("The sections here run from 101 to 132.")
    tab.type("Your section", "102")
    expect tab.texts(css(".stop h3")) == ["North", "West"]
    expect tab.texts(css(".way")) == [
      "Section 103 · 1 section from your seat, toward 103",
      "Section 130 · 5 sections from the first stand, toward 102",
    ]
    expect tab.texts(css(".lines .what")) == ["2 × Jersey (M)", "1 × Mug"]
    expect tab.texts(css(".lines .number")) == ["$179.98", "$12.50"]
    expect tab.texts(css(".total .number")) == ["$192.48"]

    tab.click("One less Mug")
    tab.click(css(".section", text: "103"))
    expect tab.value("Your section") == "103" and tab.texts(css(".seat")) == ["103"]
    expect tab.texts(css(".way")) == ["Right behind your section, 103"]
  })
}

test "the route on the map goes the short way round" with test_tabs {
  play(() => {
    _ = open_venue()
    tab = open_bag_of_jerseys(joined("ann"), 2, [])

    // Section 125 is on the left, and North is two sections past the top.
    tab.type("Your section", "125")
    expect tab.attribute(css(".leg"), "d") == "M -87.0 0.0 A 87 87 0 0 1 33.3 -80.4"
    tab.type("Your section", "117")
    expect tab.attribute(css(".leg"), "d") == "M 0.0 87.0 A 87 87 0 0 0 33.3 -80.4"

    // The third jersey is at East, in section 110, and the walk goes on from there to North.
    tab.click("One more Jersey (M)")
    expect tab.attribute(css(".onward"), "d") == "M 91.2 18.1 A 93 93 0 0 0 35.6 -85.9"
  })
}

test "an item that goes off sale can be taken out of the bag" with test_tabs {
  play(() => {
    venue = open_venue()
    tab = open_bag_of_jerseys(joined("ann"), 1, ["Mug"])
    tab.type("Your section", "109")
    edit_product(venue.manager, venue.mug.product_id, it => { it.is_on_sale = false })
    expect becomes_true(15s, () => tab.is_visible("This item is no longer on sale."))
    tab.click("Take it out")
    expect tab.texts(css(".stop h3")) == ["East"]
  })
}

// Whether it's all between the bars at the top and the foot of the window.
pub fn is_in_view(phone: BrowserTab, target: Str) -> Bool {
  (box, top) = (phone.bounding_box(target), phone.bounding_box(css(".shell > header")))
  bottom = phone.bounding_box(css("nav[aria-label=Main]"))
  max(top.y + top.height, 0.0) <= box.y and box.y + box.height <= bottom.y
}

fn shows_answer(phone: BrowserTab, stand: Str, total: Str) -> Bool {
  is_in_view(phone, css(".stop h3", text: stand))
    and is_in_view(phone, css(".total .number", text: total))
    and is_in_view(phone, "Reserve it")
}

test "on a phone, entering a section brings the answer into view" with test_tabs {
  play(() => {
    _ = open_two_stands().add_caps()
    phone = joined("ann").open_tab("/")
    phone.resize(390, 800)
    for button in ["Tee in S", "Add Tee", "Tee in L", "Add Tee", "Add Cap", "Find my stand"] {
      phone.click(button)
    }

    phone.type("Your section", "130")
    expect shows_answer(phone, "A", "$68.00") and is_in_view(phone, css(".way"))
    expect phone.texts(css(".way")) == ["Section 101 · 3 sections from your seat, toward 131"]
    phone.click(css(".section", text: "104"))
    expect shows_answer(phone, "A", "$68.00")
    expect phone.texts(css(".way")) == ["Section 101 · 3 sections from your seat, toward 103"]

    // The section is kept for the next visit.
    phone.click("Shop")
    phone.click("Find my stand")
    expect shows_answer(phone, "A", "$68.00")
  })
}

test "the answer to the longest bag is in view too" with test_tabs {
  play(() => {
    venue = open_two_stands()
    names = List.filled_by(12, n => "Commemorative Championship Pin {n}")
    for name in names {
      product_id = add_product(venue.manager, name, 5, [:one_size])
      set_count(venue.manager, venue.a, Sku { product_id, size: :one_size }, 1)
    }

    phone = joined("ann").open_tab("/")
    phone.resize(390, 800)
    for name in names { phone.click("Add {name}") }
    phone.click("Find my stand")
    phone.type("Your section", "130")
    expect shows_answer(phone, "A", "$60.00")
    phone.click(css(".section", text: "104"))
    expect shows_answer(phone, "A", "$60.00")
  })
}
