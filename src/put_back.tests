// The counter's list of bags that were canceled after they had been set aside.
import tasks
import test_tabs { BrowserTab, css }
import server/scenarios { TestClient, kill, start }
import ./account { joined }
import ./all_pickups
import ./counter { code_of, order_one, serve }
import ./main { play }
import ./my_orders { pickups_of }
import ./orders { order }
import ./overview
import ./people { worker_at }
import ./stands { edit_stand }
import ./stock { on_hand }
import ./two_stands { TwoStands, open_two_stands }

with scenarios

pub fn bags_to_put_back(worker: TestClient) -> List<Text> {
  worker.send(Server.counter.board()).to_put_back.map(it => it.id)
}

// A new fan orders an L, and Eve sets it aside. Returns the pickup's id.
fn bagged(venue: TwoStands, fan_name: Str) -> Text {
  part = order_one(joined(fan_name), 101, venue.large)
  venue.eve.send(Server.counter.set_aside(part.id))
  part.id
}

test "fifteen bags that are canceled together all stay on the counter" with test_tabs {
  play(() => {
    venue = open_two_stands()
    ids = List.filled_by(15, n => bagged(venue, "fan{n}"))
    expect venue.manager.send(Server.all_pickups.cancel(ids)) == 15
    expect venue.free() == [5, 3, 20]
    expect Set.of(venue.eve.open_tab("/counter").texts(css(".tag"))).size == 15
    expect bags_to_put_back(venue.eve) == ids and bags_to_put_back(venue.sue).is_empty()

    ann = joined("ann")
    for _ in 0..13 { serve(venue.eve, order_one(ann, 101, venue.large)) }
    kill()
    start([])
    expect bags_to_put_back(venue.eve) == ids
    expect on_hand(venue.manager, venue.a, venue.large) == 7
    today = venue.manager.send(Server.overview.today())

    venue.eve.send(Server.counter.put_back(ids[0]))
    expect bags_to_put_back(venue.eve) == ids[1..]
    expect on_hand(venue.manager, venue.a, venue.large) == 7 and venue.free() == [5, 3, 7]
    expect venue.manager.send(Server.overview.today()) == today
  })
}

test "a pickup is listed however it was canceled, but only if it had been set aside" {
  play(() => {
    venue = open_two_stands()
    (eve, fans) = (venue.eve, List.filled_by(5, n => joined("fan{n}")))
    order_ids = fans.map(fan => order(fan, 101, [(venue.large, 1)]))
    parts = List.filled_by(5, n => pickups_of(fans[n], order_ids[n])[0])
    for part in parts[..4] { eve.send(Server.counter.set_aside(part.id)) }

    fans[0].send(Server.orders.cancel(order_ids[0]))
    eve.send(Server.counter.cancel_no_show(parts[1].id))
    eve.send(Server.counter.cancel_missing(parts[2].id, venue.large))
    expect eve.send(Server.counter.hand_over(parts[3].id, code_of(parts[3]), :cash)) is :collected
    fans[4].send(Server.orders.cancel(order_ids[4]))
    expect bags_to_put_back(eve) == parts[..3].map(it => it.id)
  })
}

test "only a worker at its stand puts a bag back, once, and its fan sees no change" {
  play(() => {
    (venue, ann) = (open_two_stands(), joined("ann"))
    (eli, order_id) = (worker_at(venue.a, "eli"), order(ann, 101, [(venue.large, 1)]))
    id = copy pickups_of(ann, order_id)[0].id
    venue.eve.send(Server.counter.set_aside(id))
    ann.send(Server.orders.cancel(order_id))
    (marking, seen) = (Server.counter.put_back(id), ann.send(Server.my_orders.one(order_id)))

    expect venue.sue.send(marking) fails e and e.kind is :not_found
    for other in [ann, venue.manager] {
      expect other.send(marking) fails e and e.kind is :forbidden
    }

    edit_stand(venue.manager, venue.a, it => { it.is_open = false })
    expect bags_to_put_back(eli) == [id] and ann.send(Server.my_orders.one(order_id)) == seen
    venue.eve.send(marking)
    expect bags_to_put_back(eli).is_empty()
    expect eli.send(marking) fails e and e.message.contains("has nothing to put back")
    expect ann.send(Server.my_orders.one(order_id)) == seen
  })
}

test "when two workers put a bag back at once, just one of them succeeds" {
  play(() => {
    venue = open_two_stands()
    workers = [venue.eve, worker_at(venue.a, "eli")]
    id = bagged(venue, "ann")
    venue.eve.send(Server.counter.cancel_no_show(id))
    marking = Server.counter.put_back(id)
    simulate(only: [], () => {
      replies = tasks.map_index(2, i => workers[i].post_call(marking))
      expect replies.map(it => it.status()).sorted() == [200, 400]
    })
  })
}

test "the counter shows each bag's tag, fan and goods, earliest canceled first" with test_tabs {
  play(() => {
    venue = open_two_stands()
    early = order_one(joined("ann"), 101, venue.medium, 2)
    venue.eve.send(Server.counter.set_aside(early.id))
    late_id = bagged(venue, "zed")
    tags = venue.eve.send(Server.counter.board()).open.map(it => it.tag)
    for id in [late_id, early.id] { venue.eve.send(Server.counter.cancel_no_show(id)) }

    desk = venue.eve.open_tab("/counter")
    expect desk.is_visible("To put back") and desk.texts(css(".put-back .tag")) == tags.reversed()
    expect desk.texts(css(".put-back div")) == ["zed · 1 × Tee (L)", "ann · 2 × Tee (M)"]
    desk.click("Put back {tags[1]}")
    expect desk.texts(css(".put-back div")) == ["ann · 2 × Tee (M)"]
    desk.click("Put back {tags[0]}")
    expect not desk.is_visible("To put back")
  })
}

test "a finished pickup asks to be put back only while its bag is on the list" with test_tabs {
  play(() => {
    (venue, ann) = (open_two_stands(), joined("ann"))
    ann.send(Server.orders.cancel(order(ann, 101, [(venue.small, 1)])))
    id = order(ann, 101, [(venue.large, 1)])
    venue.eve.send(Server.counter.set_aside(pickups_of(ann, id)[0].id))
    ann.send(Server.orders.cancel(id))

    desk = venue.eve.open_tab("/counter")
    expect endings(desk)
      == ["The fan canceled. Put back anything that was set aside.", "The fan canceled"]
    desk.click(css(".put-back button"))
    expect endings(desk) == ["The fan canceled", "The fan canceled"]
  })
}

// What "Just finished" says after each pickup's time.
fn endings(desk: BrowserTab) -> List<Text> {
  desk.texts(css(".finished small")).map(line => "{line.cut_text(" · ").1 else line}")
}
