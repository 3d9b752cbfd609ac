// A manager's change whose reply was lost can be made again, once someone has undone it.
import calls { Edit, Seen }
import test_tabs { BrowserTab, css }
import server/scenarios { wait }
import ../share/ring { Ring }
import ./main { play }
import ./outages { press_in_outage }
import ./people { id_of, listing_of }
import ./products { edit_product }
import ./stands { edit_stand }
import ./two_stands { TwoStands, open_both_stocked, open_two_stands }

with scenarios

table Chore    | button: Str {
  close_stand  | "Save stand"
  stop_selling | "Save product"
  renumber     | "Save sections"
  add_stand    | "Add stand"
  post         | "Post to B"
  disable      | "Disable account"
}

fn address(venue: TwoStands, chore: Chore) -> Text {
  match chore {
    :close_stand => "/manage/stands/{venue.a}"
    :stop_selling => "/manage/products"
    :renumber | :add_stand => "/manage"
    :post | :disable => "/manage/people"
  }
}

// Does all but press the chore's button.
fn prepare(tab: BrowserTab, chore: Chore) {
  match chore {
    :close_stand => for button in ["Edit stand", "Open for new orders"] { tab.click(button) }
    :stop_selling => for button in ["Edit Tee", "On sale"] { tab.click(button) }
    :renumber => {
      tab.click("Change sections")
      tab.type("Last section", "140")
    }
    :add_stand => {
      tab.click("Add a stand")
      tab.type("Name", "C")
      tab.type("Behind section", "125")
    }
    :post | :disable => tab.click("Change eve@example.com")
  }
}

// This fails unless the chore has been done.
fn undo(venue: TwoStands, chore: Chore) {
  TwoStands { manager, a, b, large, .. } = venue
  eve = listing_of(manager, "eve")
  match chore {
    :close_stand => {
      expect not manager.send(Server.stands.one(a)).details.is_open
      edit_stand(manager, a, it => { it.is_open = true })
    }
    :stop_selling => {
      expect not manager.send(Server.products.list())[0].details.is_on_sale
      edit_product(manager, large.product_id, it => { it.is_on_sale = true })
    }
    :renumber => _ = manager.send(Server.stands.renumber(Edit.of(Ring { last: 140 }, Ring {})))
    :add_stand => {
      listed = manager.send(Server.stands.list())
      expect listed.size == 3
      manager.send(Server.stands.remove(Seen.of(listed[2])))
    }
    :post => {
      expect eve.stand_id == b
      manager.send(Server.people.post(eve.id, a))
    }
    :disable => {
      expect eve.is_disabled
      manager.send(Server.people.set_disabled(eve.id, false))
    }
  }
}

test "a change that's been undone since its reply was lost is made again" with test_tabs {
  set_time_limit(5m)
  play(() => {
    (venue, chore) = (open_two_stands(), Chore.all[each(0..Chore.all.size)])
    tab = venue.manager.open_tab(address(venue, chore))
    prepare(tab, chore)
    press_in_outage(tab, chore.button)
    if tab.is_visible("Cancel") { tab.click("Cancel") }
    undo(venue, chore)
    wait(1m)

    prepare(tab, chore)
    tab.click(chore.button)
    if tab.screen().contains("Your earlier try was saved") {
      wait(1s)
      if not tab.is_visible(chore.button) { prepare(tab, chore) }
      tab.click(chore.button)
    }

    undo(venue, chore)
  })
}

fn offer_eve_promotion(tab: BrowserTab) {
  for button in ["Change eve@example.com", "Make a manager"] { tab.click(button) }
}

test "someone who's been demoted since a promotion's reply was lost is promoted again"
    with test_tabs {
  play(() => {
    manager = open_both_stocked().manager
    tab = manager.open_tab("/manage/people")
    offer_eve_promotion(tab)
    press_in_outage(tab, "Promote")
    expect listing_of(manager, "eve").role is :manager
    manager.send(Server.people.set_role(id_of(manager, "eve"), :member))
    wait(1m)

    offer_eve_promotion(tab)
    tab.click("Promote")
    expect listing_of(manager, "eve").role is :manager
  })
}

fn enter_zed(tab: BrowserTab) {
  tab.click("Invite someone")
  tab.type("Their name", "Zed")
  tab.type("Their email", "zed@example.com")
  tab.type("Their stand", "B")
}

test "an invitation that's been withdrawn since its reply was lost is sent at the first press"
    with test_tabs {
  play(() => {
    manager = open_both_stocked().manager
    tab = manager.open_tab("/manage/people")
    enter_zed(tab)
    press_in_outage(tab, "Invite")
    tab.click("Cancel")
    manager.send(Server.people.withdraw(id_of(manager, "zed")))
    wait(1m)

    enter_zed(tab)
    tab.click("Invite")
    expect tab.texts(css("tbody tr")).has("Zed zed@example.com Worker at B Invited")
  })
}
