// A count that was entered before something happened to its product is never saved at the first
// press.
import calls { Edit }
import test_tabs { BrowserTab }
import server/scenarios { kill, start, wait }
import ../share/goods { Sku }
import ./account { joined, signed_in }
import ./counter { order_one }
import ./main { play }
import ./moves { moving }
import ./my_orders { MyPickup }
import ./orders
import ./people
import ./planning
import ./products { add_product, edit_product }
import ./sales
import ./small_stadium
import ./stands { add_stand }
import ./stock { ProductCounts, entering, on_hand, report_missing, saved_counts, set_count }
import ./till { sell_to_walk_up }
import ./two_stands { TwoStands, open_both_stocked, open_two_stands }

with scenarios

fn open_counts(venue: TwoStands) -> BrowserTab {
  venue.manager.open_tab("/manage/stands/{venue.a}")
}

fn save(tab: BrowserTab) {
  tab.click("Save Tee")
  wait(2s)
}

test "a count isn't saved over a newer one" {
  play(() => {
    manager = signed_in("admin")
    (north, jersey) = (add_stand(manager, "North", 101), add_product(manager, "Jersey", 90, [:m]))
    stale = saved_counts(manager, north, jersey)
    set_count(manager, north, Sku { product_id: jersey, size: :m }, 4)
    expect manager.send(Server.stock.recount(north, jersey, entering(stale, :m, 9))) fails e
      and e.code == "changed_elsewhere"
  })
}

test "a manager who is typing is told of an item that goes missing, before saving" with test_tabs {
  play(() => {
    (venue, ann) = (small_stadium.open_venue(), joined("ann"))
    (ned, part) = (people.worker_at(venue.north, "ned"), order_one(ann, 103, venue.jersey_m))
    tab = venue.manager.open_tab("/manage/stands/{venue.north}")
    tab.type("Jersey, L", "5")
    ned.send(Server.counter.cancel_missing(part.id, venue.jersey_m))
    wait(each(0s, 10s))
    tab.click("Save Jersey")
    expect planning.answer(ann, 103, [(venue.jersey_m, 1)]) == "East: 1 Jersey (M)"
    expect tab.is_visible("Recount") and tab.value("Jersey, L") == "5"

    wait(2s)
    tab.type("Jersey, M", "1")
    tab.click("Save Jersey")
    expect planning.answer(ann, 103, [(venue.jersey_m, 1), (venue.jersey_l, 5)])
      == "North: 1 Jersey (M), 5 Jersey (L)"
    expect not tab.is_visible("Recount")
  })
}

test "a second report of a missing item stops a count or a confirmation once" with test_tabs {
  play(() => {
    (venue, is_typed) = (open_both_stocked(), each(true, false))
    parts = ["ann", "bo"].map(name => order_one(joined(name), 102, venue.large))
    venue.eve.send(Server.counter.cancel_missing(parts[0].id, venue.large))
    tab = open_counts(venue)
    if is_typed { tab.type("Tee, L", "12") } else { tab.click("Confirm Tee, L") }
    venue.eve.send(Server.counter.cancel_missing(parts[1].id, venue.large))
    wait(each(0s, 1m))
    save(tab)
    expect venue.counts() == [5, 3, 20] and venue.free() == [5, 3, 0] and tab.is_visible("Recount")
    expect tab.value("Tee, L") == if is_typed { "12" } else { "20" }

    save(tab)
    expect venue.free() == [5, 3, if is_typed { 12 } else { 20 }]
  })
}

test "an old form's confirmation doesn't clear a report that came after someone else's" {
  play(() => {
    venue = open_both_stocked()
    TwoStands { manager, a, medium, .. } = venue
    report_missing(venue, "ann", medium)
    opened = saved_counts(manager, a, medium.product_id)
    set_count(manager, a, medium, 3, is_confirmed: true)
    report_missing(venue, "bo", medium)
    ticked = entering(opened, :m, 3, is_confirmed: true)
    expect manager.send(Server.stock.recount(a, medium.product_id, ticked)) fails e
      and e.code == "changed_elsewhere"
    expect venue.free() == [5, 0, 20]
  })
}

test "a void stops a late count even if it gives nothing back" with test_tabs {
  play(() => {
    venue = open_both_stocked()
    id = sell_to_walk_up(venue.eve, [(venue.large, 1)])
    set_count(venue.manager, venue.a, venue.large, 18)
    tab = open_counts(venue)
    tab.type("Tee, L", "12")
    expect venue.eve.send(Server.sales.void(id)) == ["Tee (L)"]
    save(tab)
    expect venue.counts() == [5, 3, 18]
    save(tab)
    expect venue.counts() == [5, 3, 12]
  })
}

test "a void of a size that has been dropped stops a late count of the others" {
  play(() => {
    venue = open_both_stocked()
    TwoStands { manager, a, eve, small, .. } = venue
    id = sell_to_walk_up(eve, [(small, 5)])
    edit_product(manager, small.product_id, it => { it.sizes = [:m, :l] })
    opened = saved_counts(manager, a, small.product_id)
    _ = eve.send(Server.sales.void(id))
    expect is_stopped(venue, opened)
  })
}

test "a number from before a report isn't saved after Back or a reload" with test_tabs {
  play(() => {
    (venue, is_reloaded) = (open_both_stocked(), each(false, true))
    tab = open_counts(venue)
    tab.type("Tee, L", "25")
    if not is_reloaded { tab.click("Stock") }
    report_missing(venue, "ann", venue.large)
    if is_reloaded { tab.reload() } else { tab.back() }
    wait(each(0s, 10s))
    save(tab)
    expect venue.counts() == [5, 3, 20] and venue.free() == [5, 3, 0] and tab.is_visible("Recount")
    expect tab.value("Tee, L") == "20" and tab.screen().contains("You had typed")
    expect tab.is_visible("No count of Tee was changed.")
    expect not tab.is_visible("Saved the count of Tee.")

    tab.type("Tee, L", "25")
    save(tab)
    expect venue.free() == [5, 3, 25] and tab.is_visible("Saved the count of Tee.")
  })
}

// ## Events that leave the same number

test "a late count is stopped even if a void and a sale have left the same number" {
  play(() => {
    venue = open_two_stands()
    (manager, tee, one_large) = (venue.manager, venue.large.product_id, [(venue.large, 1)])
    mistake = sell_to_walk_up(venue.eve, one_large)

    // The manager finds 20 where the form says 19, and then one of those is really sold.
    opened = saved_counts(manager, venue.a, tee)
    typed = entering(opened, :l, 20)
    _ = venue.eve.send(Server.sales.void(mistake))
    _ = sell_to_walk_up(venue.eve, one_large)
    expect manager.send(Server.stock.recount(venue.a, tee, typed)) fails e
      and e.code == "changed_elsewhere"
    expect venue.counts() == [5, 3, 19]
  })
}

test "a late count is stopped even if moves and sales have left the same number" with test_tabs {
  play(() => {
    venue = open_both_stocked()
    TwoStands { manager, a, b, medium, .. } = venue
    tab = manager.open_tab("/manage/stands/{b}")
    tab.type("Tee, M", "1")
    _ = manager.send(moving(1, medium, a, b))
    match each("sold", "moved back") {
      "sold" => _ = sell_to_walk_up(venue.sue, [(medium, 1)])
      else => _ = manager.send(moving(1, medium, b, a))
    }

    wait(each(0s, 10s))
    tab.click("Save Tee")
    expect on_hand(manager, b, medium) == 2 and tab.value("Tee, M") == "1"
  })
}

test "a move stops a late count at either end, and at no other stand" {
  play(() => {
    venue = open_both_stocked()
    TwoStands { manager, a, b, small, medium, .. } = venue
    (c, tee) = (add_stand(manager, "C", 125), small.product_id)
    stand_id = each(a, b, c)
    opened = saved_counts(manager, stand_id, tee)
    _ = manager.send(moving(1, medium, a, b))

    // These put both counts back to what the form has.
    set_count(manager, a, medium, 3)
    set_count(manager, b, medium, 2)
    typed = entering(opened, :m, 9)
    _ = manager.post_call(Server.stock.recount(stand_id, tee, typed))
    expect (on_hand(manager, stand_id, medium) == 9) == (stand_id == c)
  })
}

// ## Saving one size after another's event

test "saving one size late leaves another's sale or void in place" with test_tabs {
  play(() => {
    venue = open_two_stands()
    (eve, is_void) = (venue.eve, each(false, true))
    earlier = sell_to_walk_up(eve, [(venue.small, 1)])
    tab = venue.manager.open_tab("/manage/stands/{venue.a}")
    is_typed_first = each(true, false)
    if is_typed_first { tab.type("Tee, M", "4") }
    id = sell_to_walk_up(eve, [(venue.large, 1)])
    if is_void { _ = eve.send(Server.sales.void(earlier)) }
    wait(each(0s, 10s))
    if not is_typed_first { tab.type("Tee, M", "4") }
    for _ in 0..2 {
      if venue.counts()[1] == 3 { tab.click("Save Tee") }
      wait(2s)
    }

    expect venue.counts() == [if is_void { 5 } else { 4 }, 4, 19]

    // That wasn't a recount of L, so the void still gives it back.
    expect eve.send(Server.sales.void(id)).is_empty() and venue.counts()[2] == 20
  })
}

test "saving one size late leaves another's move in place, at either end" with test_tabs {
  play(() => {
    (venue, (deputy, _)) = (open_both_stocked(), people.invited("max", :manager))
    (stand_id, expected) = each((venue.b, [5, 3, 14, 0, 4, 6]), (venue.a, [5, 4, 14, 0, 2, 6]))
    tab = venue.manager.open_tab("/manage/stands/{stand_id}")
    is_typed_first = each(true, false)
    if is_typed_first { tab.type("Tee, M", "4") }
    _ = deputy.send(moving(6, venue.large, venue.a, venue.b))
    wait(each(0s, 10s))
    if not is_typed_first { tab.type("Tee, M", "4") }
    for _ in 0..2 {
      if on_hand(venue.manager, stand_id, venue.medium) != 4 { tab.click("Save Tee") }
      wait(2s)
    }

    expect venue.both_counts() == expected
  })
}

// ## Whatever happens meanwhile

// What can happen while a form is open. Each is of one L, so that they often cancel out. `is_news`
// says whether it makes a count of A's Tees late.
table Event   | is_news: Bool | needs_pickup: Bool {
  report      | true          | true
  confirm     | true          | false
  sale        | true          | false
  void        | true          | false
  handover    | true          | true
  move_in     | true          | false
  move_out    | true          | false
  count_more  | true          | false
  count_fewer | true          | false
  order       | false         | false
  set_aside   | false         | true
  fan_cancels | false         | true
  no_show     | false         | true
  new_price   | false         | false
  sale_at_b   | false         | false
  sale_of_cap | false         | false
  restart     | false         | false
}

// `waiting` has pickups of one L at A, and `sales` has the sales of one that aren't voided.
data Day { venue: TwoStands, cap: Sku, waiting: List<MyPickup>, sales: List<Text>, fans: Int = 0 }

fn begin_day(pickups: Int) -> Day {
  venue = open_both_stocked()
  set_count(venue.manager, venue.a, venue.large, 50)
  set_count(venue.manager, venue.b, venue.large, 50)
  cap = venue.add_caps()
  set_count(venue.manager, venue.a, cap, 50)
  waiting = List.filled_by(pickups, n => order_one(joined("early{n}"), 101, venue.large))
  Day { venue, cap, waiting, sales: [sell_to_walk_up(venue.eve, [(venue.large, 1)])] }
}

// Returns false if it can't happen now.
fn Day.play_out(edit self, event: Event) -> Bool {
  TwoStands { manager, a, b, eve, sue, large, .. } = copy @venue
  saved = saved_counts(manager, a, large.product_id).sizes[2]
  match event {
    :report => eve.send(Server.counter.cancel_missing(@next_pickup().id, large))
    :confirm => set_count(manager, a, large, saved.on_hand, is_confirmed: true)
    :sale if saved.needs_recount => return false
    :sale => @sales.push(sell_to_walk_up(eve, [(large, 1)]))
    :void => _ = manager.send(Server.sales.void(@sales.pop() else return false))
    :handover => counter.serve(eve, @next_pickup())
    :move_in => _ = manager.send(moving(1, large, b, a))
    :move_out => _ = manager.send(moving(1, large, a, b))
    :count_more => set_count(manager, a, large, saved.on_hand + 1)
    :count_fewer => set_count(manager, a, large, saved.on_hand - 1)
    :order => {
      @fans += 1
      _ = order_one(joined("late{@fans}"), 101, large)
    }
    :set_aside => eve.send(Server.counter.set_aside(@next_pickup().id))
    :fan_cancels => {
      _ = @next_pickup()
      fan = signed_in("early{@waiting.size}")
      fan.send(Server.orders.cancel(fan.send(Server.my_orders.list())[0].id))
    }
    :no_show => counter.wait_in_vain(eve, @next_pickup())
    :new_price => edit_product(manager, large.product_id, it => { it.price += 1 })
    :sale_at_b => _ = sell_to_walk_up(sue, [(large, 1)])
    :sale_of_cap => _ = sell_to_walk_up(eve, [(@cap, 1)])
    :restart => {
      kill()
      start([])
    }
  }

  true
}

fn Day.next_pickup(edit self) -> MyPickup {
  @waiting.pop() else panic("there's one for each event")
}

// This enters nothing, so it changes nothing if it goes through.
fn is_stopped(venue: TwoStands, opened: ProductCounts) -> Bool {
  saving = Server.stock.recount(venue.a, venue.large.product_id, Edit.of(opened, opened))
  _ = venue.manager.send(saving) catch e {
    expect e.code == "changed_elsewhere"
    return true
  }

  false
}

// A form is opened before each event, and every form is tried after each.
fn check_every_form(events: [Event]) {
  play(() => {
    var day = begin_day(events.count(it => it.needs_pickup))
    var forms = List<(ProductCounts, Bool)>()
    for event in events {
      forms.push((saved_counts(day.venue.manager, day.venue.a, day.venue.large.product_id), false))
      is_news = day.play_out(event) and event.is_news
      for edit form in forms {
        form.1 = form.1 or is_news
        expect is_stopped(day.venue, form.0) == form.1
      }
    }
  })
}

test "the server stops a form just if its product has had news at its stand since" (
  events: [Event; 12],
) {
  set_time_limit(5m)
  check_every_form(events)
}

test "the server stops a form after each kind of news, even twice in a row" {
  check_every_form(Event.all.flat_map(it => List.filled(2, it)))
}

test "a form that was opened earlier never undoes what has happened to a shelf since" {
  play(() => {
    var day = begin_day(1)
    TwoStands { manager, a, small, .. } = copy day.venue
    (opened, event) =
      (saved_counts(manager, a, small.product_id), Event.all[each(0..Event.all.size)])
    expect day.play_out(event)

    // Only S is edited, so the sheet's row for L has to stay as it is.
    before = manager.send(Server.stock.everywhere()).rows[2]
    _ = manager.post_call(Server.stock.recount(a, small.product_id, entering(opened, :s, 9)))
    expect manager.send(Server.stock.everywhere()).rows[2] == before
    expect on_hand(manager, a, small) == if event.is_news { 5 } else { 9 }
  })
}

// ## Wherever the manager is meanwhile

type Absence = stays | saves_another | stopped_before | back | reload | link | closed_tab

// Enters something for L, lets the event happen, and presses Save once.
fn check_first_press(absence: Absence, event: Event, is_typed: Bool, pause: Duration) {
  play(() => {
    var day = begin_day(2)
    venue = copy day.venue
    if not is_typed { _ = day.play_out(:report) }
    var tab = open_counts(venue)
    if is_typed { tab.type("Tee, L", "25") } else { tab.click("Confirm Tee, L") }
    match absence {
      :stays | :reload => {}
      :saves_another => tab.type("Cap, One size", "9")
      :stopped_before => {
        _ = sell_to_walk_up(venue.eve, [(venue.small, 1)])
        save(tab)
      }
      :back | :link => tab.click("Products")
      :closed_tab => tab.close()
    }

    is_news = day.play_out(event) and event.is_news
    before = saved_counts(venue.manager, venue.a, venue.large.product_id)
    match absence {
      :stays | :stopped_before => {}
      :saves_another => tab.click("Save Cap")
      :back => tab.back()
      :reload => tab.reload()
      :link => tab.visit("/manage/stands/{venue.a}")
      :closed_tab => tab = open_counts(venue)
    }

    wait(pause)
    save(tab)
    if is_news {
      expect saved_counts(venue.manager, venue.a, venue.large.product_id) == before
    } else if is_typed and absence is :stays | :back | :reload {
      expect venue.counts()[2] == 25
    }
  })
}

test "what was entered before a product's news is never saved at the first press" (
  event: Event,
  is_typed: Bool,
  is_prompt: Bool,
) with test_tabs {
  set_time_limit(5m)
  absence = Absence.all[each(0..Absence.all.size)]
  check_first_press(absence, event, is_typed, if is_prompt { 0s } else { 10s })
}

test "an order or a new price doesn't stop a count, even after Back or a reload" with test_tabs {
  absence: Absence = each(:stays, :back, :reload)
  check_first_press(absence, each(Event.order, Event.new_price), true, 10s)
}
