import calls { ExportCall }
import test_tabs { css }
import extra/data_table { Query }
import server/scenarios { Checkpoint, TestClient, anonymous, becomes_true, checkpoint, wait }
import ./account { joined, mailed_code, signed_in }
import ./counter { order_one, serve, wait_in_vain }
import ./main { play }
import ./people { worker_at }
import ./reset
import ./small_stadium { open_venue }
import ./stands { add_stand, edit_stand }
import ./till { sell_to_walk_up }
import ./two_stands { open_two_stands }

with scenarios

test "the overview adds up what's open, and what was paid in the last 24 hours" with test_tabs {
  play(() => {
    (venue, ann, bo) = (open_venue(), joined("ann"), joined("bo"))
    (eve, wes) = (worker_at(venue.east, "eve"), worker_at(venue.west, "wes"))
    serve(wes, order_one(ann, 130, venue.cap), :cash)
    _ = order_one(bo, 103, venue.jersey_m)
    wait(25h)
    serve(eve, order_one(ann, 110, venue.cap, 2), :cash)
    serve(eve, order_one(ann, 110, venue.jersey_m), :card)
    serve(wes, order_one(ann, 130, venue.mug), :card)
    wait_in_vain(eve, order_one(ann, 110, venue.cap))
    eve.send(Server.counter.set_aside(order_one(ann, 110, venue.cap).id))
    _ = order_one(bo, 118, venue.jersey_l)

    tab = venue.manager.open_tab("/manage")
    expect tab.texts(css(".stats dd")) == ["2", "1", "3", "$152.49"]
    expect tab.texts(css(".stands a")) == ["North", "East", "South", "West"]
    expect tab.texts(css("tbody td:not(:first-child)")).chunks(7).map(row => row.join(" ")) == [
      "103 0 1 0 $0.00 $0.00 $0.00",
      "110 1 0 1 $50.00 $89.99 $0.00",
      "118 0 1 0 $0.00 $0.00 $0.00",
      "130 1 0 0 $0.00 $12.50 $0.00",
    ]
  })
}

test "the takings include the last 24 hours' sales, but those aren't collected" with test_tabs {
  play(() => {
    venue = open_two_stands()
    _ = sell_to_walk_up(venue.eve, [(venue.large, 7)])
    wait(2h)
    _ = sell_to_walk_up(venue.eve, [(venue.small, 1), (venue.add_caps(), 1)], :card)
    wait(23h)
    _ = sell_to_walk_up(venue.eve, [(venue.medium, 1)], :cash)
    serve(venue.eve, order_one(joined("ann"), 102, venue.medium, 2), :card)

    tab = venue.manager.open_tab("/manage")
    expect tab.texts(css(".stats dd")) == ["0", "0", "1", "$108.00"]
    expect tab.texts(css("thead th"))[5..] == ["Cash", "Card", "Walk-up"]
    expect tab.texts(css("tbody td:nth-child(n+6)")).chunks(3).map(row => row.join(" "))
      == ["$20.00 $88.00 $68.00", "$0.00 $0.00 $0.00"]
  })
}

test "a manager is warned of stands with no workers, and of goods that are missing" with test_tabs {
  play(() => {
    venue = open_venue()
    (eve, jersey) = (worker_at(venue.east, "eve"), order_one(joined("ann"), 110, venue.jersey_m))
    eve.send(Server.counter.cancel_missing(jersey.id, venue.jersey_m))
    edit_stand(venue.manager, venue.south, it => { it.is_open = false })
    expect venue.manager.open_tab("/manage").texts(css(".alert")) == [
      "Fans can be sent to North and West, where nobody works. Post a worker",
      "East couldn't find Jersey (M). Recount its stock",
    ]
  })
}

fn inviting_zed(stand_id: Str) -> ExportCall<()> {
  Server.people.invite("Zed", "zed@example.com", :member, stand_id: stand_id)
}

test "a stand has no worker until one accepts their invitation" with test_tabs {
  play(() => {
    (manager, since) = (open_two_stands().manager, checkpoint())
    stand_id = add_stand(manager, "C", 125)
    manager.send(inviting_zed(stand_id))
    tab = manager.open_tab("/manage")
    expect tab.texts(css("tbody td:nth-child(3)")) == ["1", "1", "0"]
    expect tab.texts(css(".alert")) == ["Fans can be sent to C, where nobody works. Post a worker"]

    code = mailed_code("zed", since)
    wait(1m)
    anonymous().send(Server.reset.set_password(code, "a-password"))
    expect becomes_true(15s, () => tab.texts(css("tbody td:nth-child(3)")) == ["1", "1", "1"])
    expect tab.count(css(".alert")) == 0
  })
}

// All that can happen to a worker's account. Any of it may be refused.
type Staffing = invite | accept | withdraw | post | take_off | disable | enable | promote

fn try_staffing(manager: TestClient, stand_id: Str, step: Staffing, since: Checkpoint) {
  id = manager.send(Server.people.list(Query { search: "zed@" })).rows.first()?.id else ""
  _ = match step {
    :invite => manager.post_call(inviting_zed(stand_id))
    :accept =>
      anonymous().post_call(Server.reset.set_password(mailed_code("zed", since), "a-password"))
    :withdraw => manager.post_call(Server.people.withdraw(id))
    :post => manager.post_call(Server.people.post(id, stand_id))
    :take_off => manager.post_call(Server.people.post(id, none))
    :disable => manager.post_call(Server.people.set_disabled(id, true))
    :enable => manager.post_call(Server.people.set_disabled(id, false))
    :promote => manager.post_call(Server.people.set_role(id, :manager))
  }
}

test "someone counts as a worker just while they're posted and can sign in" (steps: [Staffing; 8]) {
  play(() => {
    (manager, since) = (signed_in("admin"), checkpoint())
    stand_id = add_stand(manager, "C", 125)
    manager.send(inviting_zed(stand_id))
    signing_in = Server.account.sign_in("zed@example.com", "a-password")
    for step in steps {
      wait(1h)  // so that no sign-in is refused for coming after too many others
      try_staffing(manager, stand_id, step, since)
      is_posted = manager.send(Server.people.list(Query {})).rows.any(it => it.stand_id == stand_id)
      can_sign_in = anonymous().post_call(signing_in).status() == 200
      workers = manager.send(Server.overview.today()).reports[0].workers
      expect workers == if is_posted and can_sign_in { 1 } else { 0 }
    }
  })
}
