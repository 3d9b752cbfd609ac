import calls { Seen }
import tasks
import test_tabs { BrowserTab, css }
import server/scenarios { TestClient, kill, start, wait }
import ./account { joined }
import ./main { play }
import ./orders { order }
import ./people { worker_at }
import ./products { edit_product }
import ./stands { edit_stand }
import ./stock { on_hand, report_missing, saved_counts, set_count }
import ./till { sell_to_walk_up }
import ./two_stands { open_two_stands }
import ./voiding { void_on_screen }

with scenarios

fn listed_at_till(worker: TestClient) -> List<Text> {
  worker.send(Server.sales.recent()).map(it => it.id)
}

test "a stand's workers can void a sale for 15 minutes, and a manager at any time" {
  play(() => {
    (venue, ann) = (open_two_stands(), joined("ann"))
    (manager, eve, eli) = (venue.manager, venue.eve, worker_at(venue.a, "eli"))
    ids = List.filled_by(2, _ => sell_to_walk_up(eve, [(venue.large, 1)]))
    (first, second) = (Server.sales.void(ids[0]), Server.sales.void(ids[1]))
    edit_stand(manager, venue.a, it => { it.is_open = false })
    wait(14m)
    expect listed_at_till(eli) == ids.reversed() and listed_at_till(venue.sue).is_empty()
    expect eli.send(first).is_empty() and venue.counts() == [5, 3, 19]
    expect venue.takings() == "cash 20.00, card 0.00, walk-up 20.00, collected 0"
    for again in [eli, manager] {
      expect again.send(first) fails e and e.message == "This sale has already been voided."
    }

    expect venue.sue.send(second) fails e and e.kind is :not_found
    expect ann.send(second) fails e and e.kind is :forbidden
    expect ann.send(Server.sales.recent()) fails e and e.kind is :forbidden
    expect eve.send(Server.sales.latest()) fails e and e.kind is :forbidden

    wait(1m)
    expect eve.send(second) fails e and e.message.contains("only a manager can void it")
    expect listed_at_till(eve).is_empty()
    expect manager.send(second).is_empty()
    kill()
    start([])
    expect venue.counts() == [5, 3, 20]
    expect venue.takings() == "cash 0.00, card 0.00, walk-up 0.00, collected 0"
    expect manager.send(Server.sales.latest()).rows
        .map(it => "{it.worker_name}, {it.voided_by else ""}")
      == ["eve, Manager", "eve, eli"]

    removing = Server.stands.remove(Seen.of(manager.send(Server.stands.one(venue.a))))
    expect manager.send(removing) fails e and e.message.contains("This stand has had sales")
  })
}

test "a void leaves a recounted item's count alone, and never clears a report" {
  play(() => {
    venue = open_two_stands()
    id = sell_to_walk_up(venue.eve, [(venue.small, 1), (venue.medium, 1), (venue.large, 1)])
    expect venue.counts() == [4, 2, 19]
    set_count(venue.manager, venue.a, venue.small, 5)
    report_missing(venue, "ann", venue.medium)
    expect each(venue.eve, venue.manager).send(Server.sales.void(id)) == ["Tee (S)"]

    expect venue.counts() == [5, 3, 20]
    counts = saved_counts(venue.manager, venue.a, venue.medium.product_id).sizes
    expect counts.map(it => it.needs_recount) == [false, true, false]
    expect sell_to_walk_up(venue.eve, [(venue.medium, 1)]) fails e and e.message.contains("recount")
    expect order(joined("bo"), 102, [(venue.medium, 1)]) fails e and e.message.contains("sold out")
    expect venue.takings() == "cash 0.00, card 0.00, walk-up 0.00, collected 0"
  })
}

test "a count that's confirmed, or changed and changed back, stays, but only at that stand" {
  play(() => {
    venue = open_two_stands()
    id = sell_to_walk_up(venue.eve, [(venue.small, 1), (venue.medium, 1), (venue.large, 1)])
    report_missing(venue, "ann", venue.small)
    set_count(venue.manager, venue.a, venue.small, 4, is_confirmed: true)
    for count in [9, 2] { set_count(venue.manager, venue.a, venue.medium, count) }
    set_count(venue.manager, venue.b, venue.large, 7)
    expect venue.eve.send(Server.sales.void(id)) == ["Tee (S)", "Tee (M)"]
    expect venue.counts() == [4, 2, 20] and on_hand(venue.manager, venue.b, venue.large) == 7
  })
}

test "a void doesn't give back a size that the product no longer has" {
  play(() => {
    venue = open_two_stands()
    (id, tee) = (sell_to_walk_up(venue.eve, [(venue.small, 5)]), venue.small.product_id)
    edit_product(venue.manager, tee, it => { it.sizes = [:m, :l] })
    expect venue.eve.send(Server.sales.void(id)) == ["Tee (S)"]
    expect venue.takings() == "cash 0.00, card 0.00, walk-up 0.00, collected 0"
    edit_product(venue.manager, tee, it => { it.sizes = [:s, :m, :l] })
    expect venue.counts() == [0, 3, 20]
  })
}

test "a void gives back goods that are off sale, or whose size has been added again" {
  play(() => {
    venue = open_two_stands()
    (id, tee) = (sell_to_walk_up(venue.eve, [(venue.small, 5)]), venue.small.product_id)
    edit_product(venue.manager, tee, it => { it.sizes = [:m, :l] })
    edit_product(venue.manager, tee, it => { (it.sizes, it.is_on_sale) = ([:s, :m, :l], false) })
    expect venue.eve.send(Server.sales.void(id)).is_empty() and venue.counts() == [5, 3, 20]
  })
}

test "voids never take a count over the largest that there can be" {
  play(() => {
    venue = open_two_stands()
    early = sell_to_walk_up(venue.eve, [(venue.large, 10)])
    set_count(venue.manager, venue.a, venue.large, 99_999)
    late = sell_to_walk_up(venue.eve, [(venue.large, 10)])
    for id in [early, late] { _ = venue.eve.send(Server.sales.void(id)) }
    expect venue.counts() == [5, 3, 99_999]
  })
}

test "when a worker and a manager void a sale at once, its goods go back once" {
  play(() => {
    venue = open_two_stands()
    voiding = Server.sales.void(sell_to_walk_up(venue.eve, [(venue.large, 2)]))
    simulate(only: [], () => {
      replies = tasks.map_index(2, i => [venue.eve, venue.manager][i].post_call(voiding))
      expect replies.map(it => it.status()).sorted() == [200, 400] and venue.counts() == [5, 3, 20]
    })
  })
}

// ## Paging

test "a manager's list has the latest 500 sales, newest first" {
  play(() => {
    venue = open_two_stands()
    set_count(venue.manager, venue.a, venue.large, 501)
    one_large = till.selling(venue.eve, [(venue.large, 1)])
    ids = List.filled_by(501, _ => venue.eve.send(one_large))
    expect venue.manager.send(Server.sales.latest()).rows.map(it => it.id) == ids[1..].reversed()
    expect listed_at_till(venue.eve) == ids.reversed()
  })
}

// Follows the pages one way from this one, and returns them all.
fn pages_from(
  manager: TestClient,
  take first: SalesPage,
  step: fn(SalesPage) -> Text?,
) -> List<SalesPage> {
  var pages: List<SalesPage> = [first]
  while step(pages[pages.size - 1]) is some(before) {
    pages.push(manager.send(Server.sales.latest(before: before)))
  }

  pages
}

fn ids_on(page: SalesPage) -> List<Text> { page.rows.map(it => it.id) }

test "older and newer pages reach every sale, even while more are made" {
  set_time_limit(2m)
  play(() => {
    venue = open_two_stands()
    set_count(venue.manager, venue.a, venue.large, 2_000)
    (manager, one_large) = (venue.manager, till.selling(venue.eve, [(venue.large, 1)]))
    var ids = List<Text>(), pages = List<SalesPage>()
    for total in [1, 499, 500, 501, 1_000, 1_001] {
      while ids.size < total { ids.insert(0, venue.eve.send(one_large)) }
      pages = pages_from(manager, manager.send(Server.sales.latest()), it => it.older)
      expect pages.map(ids_on) == ids.chunks(500).map(chunk => chunk.map(id => id))
      expect pages_from(manager, pages[pages.size - 1], it => it.newer) == pages.reversed()
    }

    newest = venue.eve.send(one_large)
    expect pages_from(manager, pages[0], it => it.older).map(ids_on) == pages.map(ids_on)
    expect pages_from(manager, manager.send(Server.sales.latest(before: ids[999])), it => it.newer)
        .map(ids_on)
      == pages.reversed().map(ids_on) + [[newest] + ids[..499]]
  })
}

test "a manager goes back 500 sales at a time, and voids the first of 1,001" with test_tabs {
  set_time_limit(2m)
  play(() => {
    venue = open_two_stands()
    set_count(venue.manager, venue.a, venue.large, 2_000)
    one_large = till.selling(venue.eve, [(venue.large, 1)], :cash)
    for count in [1, 500, 500] {
      for _ in 0..count { _ = venue.eve.send(one_large) }
      wait(1h)
    }

    tab = venue.manager.open_tab("/manage/sales")
    expect tab.screen().contains("The search and filters cover only the 500")
    expect shows(tab, "1–25 of 500", "11:00 AM") and tab.is_disabled("Newer")
    tab.click("Next page")
    tab.click("Older")
    expect shows(tab, "1–25 of 500", "10:00 AM")
    tab.click("Older")
    expect shows(tab, "1–1 of 1", "9:00 AM") and tab.is_disabled("Older")

    void_on_screen(tab, "1 × Tee (L)")
    expect tab.is_visible("Voided by Manager") and venue.counts() == [5, 3, 1_000]
    expect venue.takings() == "cash 20000.00, card 0.00, walk-up 20000.00, collected 0"

    tab.type("Search", "eve")
    wait(1s)
    tab.click("Newer")
    expect shows(tab, "1–25 of 500", "10:00 AM") and tab.value("Search") == "eve"
    tab.click("Newer")
    expect shows(tab, "1–25 of 500", "11:00 AM") and tab.is_disabled("Newer")
  })
}

fn shows(tab: BrowserTab, range: Str, first_time: Str) -> Bool {
  tab.is_visible(range) and tab.texts(css("tbody td"))[0] == "Mar 1, 2027, {first_time}"
}
