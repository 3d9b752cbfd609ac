// A manager's actions leave alone every count and report that they aren't about.
import calls { Edit, Seen }
import test_tabs { css }
import server/scenarios
import ../share/goods { Sku }
import ../share/ring { Ring }
import ./account { joined }
import ./all_pickups
import ./counter { order_one }
import ./main { play }
import ./moves
import ./orders { order }
import ./people { id_of }
import ./products { add_product, edit_product }
import ./stands { add_stand, edit_stand }
import ./stock { report_missing, saved_counts, set_count }
import ./two_stands { TwoStands, open_two_stands }

with scenarios

test "renaming a stand leaves its counts and reports as they were" with test_tabs {
  play(() => {
    venue = open_two_stands()
    report_missing(venue, "ann", venue.medium)
    edit_stand(venue.manager, venue.a, it => { it.name = "North" })
    tab = venue.manager.open_tab("/manage/stands/{venue.a}")
    expect ["S", "M", "L"].map(size => tab.value("Tee, {size}")) == ["5", "3", "20"]
    expect tab.texts(css(".counts > :nth-child(2) .danger")) == ["Recount"]
    expect order(joined("bo"), 101, [(venue.medium, 1)]) fails e and e.message.contains("sold out")
  })
}

// Each of a manager's mutations, apart from loading the sample, in an order that lets all succeed.
type Action =
  | add_stand
  | update_stand
  | renumber
  | add_product
  | update_product
  | recount_other_product
  | recount_other_stand
  | move_other_product
  | cancel_pickup
  | invite
  | withdraw
  | post
  | set_role
  | disable
  | remove_other_stand

fn act(venue: TwoStands, step: Action) {
  TwoStands { manager, a, b, medium, .. } = venue
  match step {
    :add_stand => _ = add_stand(manager, "C", 125)
    :update_stand => edit_stand(manager, a, it => { it.section = 102 })
    :renumber => _ = manager.send(Server.stands.renumber(Edit.of(Ring {}, Ring { last: 140 })))
    :add_product => _ = add_product(manager, "Mug", 25, [:one_size])
    :update_product => edit_product(manager, medium.product_id, it => { it.name = "Shirt" })
    :recount_other_product =>
      set_count(manager, a, Sku { product_id: add_product(manager, "Top", 9, [:m]), size: :m }, 8)
    :recount_other_stand => set_count(manager, b, medium, 8)
    :move_other_product => _ = manager.send(moves.moving(1, venue.add_caps(), a, b))
    :cancel_pickup =>
      _ = manager.send(Server.all_pickups.cancel([order_one(joined("bo"), 101, venue.large).id]))
    :invite => manager.send(Server.people.invite("Zed", "zed@example.com", :member, stand_id: a))
    :withdraw => manager.send(Server.people.withdraw(id_of(manager, "zed")))
    :post => manager.send(Server.people.post(id_of(manager, "sue"), a))
    :set_role => manager.send(Server.people.set_role(id_of(manager, "eve"), :manager))
    :disable => manager.send(Server.people.set_disabled(id_of(manager, "eve"), true))
    :remove_other_stand =>
      manager.send(Server.stands.remove(Seen.of(manager.send(Server.stands.one(b)))))
  }
}

test "nothing else that a manager does changes the counts and reports of A's Tees" {
  play(() => {
    venue = open_two_stands()
    report_missing(venue, "ann", venue.medium)
    before = saved_counts(venue.manager, venue.a, venue.medium.product_id)
    for step in Action.all {
      act(venue, step)
      expect saved_counts(venue.manager, venue.a, venue.medium.product_id) == before
    }
  })
}
