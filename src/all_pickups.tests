import test_tabs { css }
import server/scenarios { wait }
import ./account { joined }
import ./counter { order_one, serve }
import ./main { play }
import ./orders { left_in_shop }
import ./people { worker_at }
import ./small_stadium { open_venue }

with scenarios

test "a manager sees every stand's pickups, and cancels those that are left" with test_tabs {
  play(() => {
    (venue, ann, bo) = (open_venue(), joined("ann"), joined("bo"))
    serve(worker_at(venue.east, "eve"), order_one(ann, 110, venue.cap, 2))
    wait(1m)
    _ = order_one(bo, 130, venue.mug)
    tab = venue.manager.open_tab("/manage/pickups")
    expect tab.texts(css("tbody .badge")) == ["Waiting", "Collected"]
    for text in ["bo", "West", "1 × Mug", "$12.50"] {
      expect tab.has_text(css("tbody tr:first-child"), text)
    }

    for text in ["ann", "East", "2 × Cap", "$50.00"] {
      expect tab.has_text(css("tbody tr:last-child"), text)
    }

    tab.click(css("thead input"))
    tab.click("Cancel 1 open")
    tab.click("Yes, cancel")
    expect tab.texts(css("tbody .badge")) == ["Canceled", "Collected"]
    expect left_in_shop(bo, venue.mug) == 1
  })
}

test "a pickup that's collected just before the manager cancels stays collected" {
  play(() => {
    (venue, ann) = (open_venue(), joined("ann"))
    (cap, mug) = (order_one(ann, 110, venue.cap), order_one(ann, 130, venue.mug))
    serve(worker_at(venue.east, "eve"), cap)
    expect ann.send(Server.all_pickups.cancel([mug.id])) fails e and e.kind is :forbidden
    expect venue.manager.send(Server.all_pickups.cancel([cap.id, mug.id, mug.id])) == 1
    expect left_in_shop(ann, venue.cap) == 5
  })
}
