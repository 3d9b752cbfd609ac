// The counter's list of bags that were canceled after they had been set aside.
import test_tabs { css }
import server/scenarios
import ./account { joined }
import ./all_pickups
import ./counter { order_one }
import ./main { play }
import ./two_stands { TwoStands, open_two_stands }

with scenarios

// A new fan orders an L, and Eve sets it aside. Returns the pickup's id.
fn bagged(venue: TwoStands, fan_name: Str) -> Text {
  part = order_one(joined(fan_name), 101, venue.large)
  venue.eve.send(Server.counter.set_aside(part.id))
  part.id
}

test "fifteen bags that are canceled together all stay on the counter" with test_tabs {
  play(() => {
    venue = open_two_stands()
    ids = List.filled_by(15, n => bagged(venue, "fan{n}"))
    expect venue.manager.send(Server.all_pickups.cancel(ids)) == 15
    expect venue.free() == [5, 3, 20]
    expect Set.of(venue.eve.open_tab("/counter").texts(css(".tag"))).size == 15
  })
}
