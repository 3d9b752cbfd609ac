import test_tabs { css }
import server/scenarios { anonymous, becomes_true, checkpoint, wait }
import ./account { joined, mailed_code }
import ./counter { order_one, serve, wait_in_vain }
import ./main { play }
import ./people { worker_at }
import ./reset
import ./small_stadium { open_venue }
import ./stands { add_stand, edit_stand }
import ./two_stands { open_two_stands }

with scenarios

test "the overview adds up what's open, and what was paid in the last 24 hours" with test_tabs {
  play(() => {
    (venue, ann, bo) = (open_venue(), joined("ann"), joined("bo"))
    (eve, wes) = (worker_at(venue.east, "eve"), worker_at(venue.west, "wes"))
    serve(wes, order_one(ann, 130, venue.cap), :cash)
    _ = order_one(bo, 103, venue.jersey_m)
    wait(25h)
    serve(eve, order_one(ann, 110, venue.cap, 2), :cash)
    serve(eve, order_one(ann, 110, venue.jersey_m), :card)
    serve(wes, order_one(ann, 130, venue.mug), :card)
    wait_in_vain(eve, order_one(ann, 110, venue.cap))
    eve.send(Server.counter.set_aside(order_one(ann, 110, venue.cap).id))
    _ = order_one(bo, 118, venue.jersey_l)

    tab = venue.manager.open_tab("/manage")
    expect tab.texts(css(".stats dd")) == ["2", "1", "3", "$152.49"]
    expect tab.texts(css(".stands a")) == ["North", "East", "South", "West"]
    expect tab.texts(css("tbody td:not(:first-child)")).chunks(6).map(row => row.join(" ")) == [
      "103 0 1 0 $0.00 $0.00",
      "110 1 0 1 $50.00 $89.99",
      "118 0 1 0 $0.00 $0.00",
      "130 1 0 0 $0.00 $12.50",
    ]
  })
}

test "a manager is warned of stands with no workers, and of goods that are missing" with test_tabs {
  play(() => {
    venue = open_venue()
    (eve, jersey) = (worker_at(venue.east, "eve"), order_one(joined("ann"), 110, venue.jersey_m))
    eve.send(Server.counter.cancel_missing(jersey.id, venue.jersey_m))
    edit_stand(venue.manager, venue.south, it => { it.is_open = false })
    expect venue.manager.open_tab("/manage").texts(css(".alert")) == [
      "Fans can be sent to North and West, where nobody works. Post a worker",
      "East couldn't find Jersey (M). Recount its stock",
    ]
  })
}

test "a stand has no worker until one accepts their invitation" with test_tabs {
  play(() => {
    (manager, since) = (open_two_stands().manager, checkpoint())
    stand_id = add_stand(manager, "C", 125)
    manager.send(Server.people.invite("Zed", "zed@example.com", :member, stand_id: stand_id))
    tab = manager.open_tab("/manage")
    expect tab.texts(css("tbody td:nth-child(3)")) == ["1", "1", "0"]
    expect tab.texts(css(".alert")) == ["Fans can be sent to C, where nobody works. Post a worker"]

    code = mailed_code("zed", since)
    wait(1m)
    anonymous().send(Server.reset.set_password(code, "a-password"))
    expect becomes_true(15s, () => tab.texts(css("tbody td:nth-child(3)")) == ["1", "1", "1"])
    expect tab.count(css(".alert")) == 0
  })
}
