// A count that was entered before something happened to its product is never saved at the first
// press.
import calls { Edit }
import test_tabs { BrowserTab }
import server/scenarios { kill, start, wait }
import ../share/goods { Sku }
import ./account { joined }
import ./counter { order_one }
import ./main { play }
import ./moves { moving }
import ./my_orders { MyPickup }
import ./products { edit_product }
import ./sales
import ./stock { ProductCounts, entering, report_missing, saved_counts, set_count }
import ./till { sell_to_walk_up }
import ./two_stands { TwoStands, open_both_stocked }

with scenarios

fn open_counts(venue: TwoStands) -> BrowserTab {
  venue.manager.open_tab("/manage/stands/{venue.a}")
}

fn save(tab: BrowserTab) {
  tab.click("Save Tee")
  wait(2s)
}

test "a second report of a missing item stops a count or a confirmation once" with test_tabs {
  play(() => {
    (venue, is_typed) = (open_both_stocked(), each(true, false))
    parts = ["ann", "bo"].map(name => order_one(joined(name), 102, venue.large))
    venue.eve.send(Server.counter.cancel_missing(parts[0].id, venue.large))
    tab = open_counts(venue)
    if is_typed { tab.type("Tee, L", "12") } else { tab.click("Confirm Tee, L") }
    venue.eve.send(Server.counter.cancel_missing(parts[1].id, venue.large))
    wait(each(0s, 1m))
    save(tab)
    expect venue.counts() == [5, 3, 20] and venue.free() == [5, 3, 0] and tab.is_visible("Recount")
    expect tab.value("Tee, L") == if is_typed { "12" } else { "20" }

    save(tab)
    expect venue.free() == [5, 3, if is_typed { 12 } else { 20 }]
  })
}

test "an old form's confirmation doesn't clear a report that came after someone else's" {
  play(() => {
    venue = open_both_stocked()
    TwoStands { manager, a, medium, .. } = venue
    report_missing(venue, "ann", medium)
    opened = saved_counts(manager, a, medium.product_id)
    set_count(manager, a, medium, 3, is_confirmed: true)
    report_missing(venue, "bo", medium)
    ticked = entering(opened, :m, 3, is_confirmed: true)
    expect manager.send(Server.stock.recount(a, medium.product_id, ticked)) fails e
      and e.code == "changed_elsewhere"
    expect venue.free() == [5, 0, 20]
  })
}

test "a void stops a late count even if it gives nothing back" with test_tabs {
  play(() => {
    venue = open_both_stocked()
    id = sell_to_walk_up(venue.eve, [(venue.large, 1)])
    set_count(venue.manager, venue.a, venue.large, 18)
    tab = open_counts(venue)
    tab.type("Tee, L", "12")
    expect venue.eve.send(Server.sales.void(id)) == ["Tee (L)"]
    save(tab)
    expect venue.counts() == [5, 3, 18]
    save(tab)
    expect venue.counts() == [5, 3, 12]
  })
}

test "a void of a size that has been dropped stops a late count of the others" {
  play(() => {
    venue = open_both_stocked()
    TwoStands { manager, a, eve, small, .. } = venue
    id = sell_to_walk_up(eve, [(small, 5)])
    edit_product(manager, small.product_id, it => { it.sizes = [:m, :l] })
    opened = saved_counts(manager, a, small.product_id)
    _ = eve.send(Server.sales.void(id))
    expect is_stopped(venue, opened)
  })
}

test "a number from before a report isn't saved after Back or a reload" with test_tabs {
  play(() => {
    (venue, is_reloaded) = (open_both_stocked(), each(false, true))
    tab = open_counts(venue)
    tab.type("Tee, L", "25")
    if not is_reloaded { tab.click("Stock") }
    report_missing(venue, "ann", venue.large)
    if is_reloaded { tab.reload() } else { tab.back() }
    wait(each(0s, 10s))
    save(tab)
    expect venue.counts() == [5, 3, 20] and venue.free() == [5, 3, 0] and tab.is_visible("Recount")
    expect tab.value("Tee, L") == "20" and tab.screen().contains("You had typed")
    expect tab.is_visible("No count of Tee was changed.")
    expect not tab.is_visible("Saved the count of Tee.")

    tab.type("Tee, L", "25")
    save(tab)
    expect venue.free() == [5, 3, 25] and tab.is_visible("Saved the count of Tee.")
  })
}

// ## Whatever happens meanwhile

// Each is of one L, so that they often cancel out. The column says whether it makes a count of A's
// Tees late.
table Event   | is_news: Bool {
  report      | true
  confirm     | true
  sale        | true
  void        | true
  handover    | true
  move_in     | true
  move_out    | true
  count_more  | true
  count_fewer | true
  order       | false
  no_show     | false
  new_price   | false
  sale_at_b   | false
  sale_of_cap | false
  restart     | false
}

// `waiting` has pickups of one L at A, and `sales` has the sales of one that aren't voided.
data Day { venue: TwoStands, cap: Sku, waiting: List<MyPickup>, sales: List<Text>, fans: Int = 0 }

fn begin_day(pickups: Int) -> Day {
  venue = open_both_stocked()
  set_count(venue.manager, venue.a, venue.large, 50)
  set_count(venue.manager, venue.b, venue.large, 50)
  cap = venue.add_caps()
  set_count(venue.manager, venue.a, cap, 50)
  waiting = List.filled_by(pickups, n => order_one(joined("early{n}"), 101, venue.large))
  Day { venue, cap, waiting, sales: [sell_to_walk_up(venue.eve, [(venue.large, 1)])] }
}

// Returns false if it can't happen now.
fn Day.play_out(edit self, event: Event) -> Bool {
  TwoStands { manager, a, b, eve, sue, large, .. } = copy @venue
  saved = saved_counts(manager, a, large.product_id).sizes[2]
  match event {
    :report => eve.send(Server.counter.cancel_missing(@next_pickup().id, large))
    :confirm => set_count(manager, a, large, saved.on_hand, is_confirmed: true)
    :sale if saved.needs_recount => return false
    :sale => @sales.push(sell_to_walk_up(eve, [(large, 1)]))
    :void => _ = manager.send(Server.sales.void(@sales.pop() else return false))
    :handover => counter.serve(eve, @next_pickup())
    :move_in => _ = manager.send(moving(1, large, b, a))
    :move_out => _ = manager.send(moving(1, large, a, b))
    :count_more => set_count(manager, a, large, saved.on_hand + 1)
    :count_fewer => set_count(manager, a, large, saved.on_hand - 1)
    :order => {
      @fans += 1
      _ = order_one(joined("late{@fans}"), 101, large)
    }
    :no_show => counter.wait_in_vain(eve, @next_pickup())
    :new_price => edit_product(manager, large.product_id, it => { it.price += 1 })
    :sale_at_b => _ = sell_to_walk_up(sue, [(large, 1)])
    :sale_of_cap => _ = sell_to_walk_up(eve, [(@cap, 1)])
    :restart => {
      kill()
      start([])
    }
  }

  true
}

fn Day.next_pickup(edit self) -> MyPickup {
  @waiting.pop() else panic("there's one for each event")
}

// This enters nothing, so it changes nothing if it goes through.
fn is_stopped(venue: TwoStands, opened: ProductCounts) -> Bool {
  saving = Server.stock.recount(venue.a, venue.large.product_id, Edit.of(opened, opened))
  _ = venue.manager.send(saving) catch e {
    expect e.code == "changed_elsewhere"
    return true
  }

  false
}

// A form is opened before each event, and every form is tried after each.
fn check_every_form(events: [Event]) {
  play(() => {
    var day = begin_day(events.count(it => it is :report | :handover | :no_show))
    var forms = List<(ProductCounts, Bool)>()
    for event in events {
      forms.push((saved_counts(day.venue.manager, day.venue.a, day.venue.large.product_id), false))
      is_news = day.play_out(event) and event.is_news
      for edit form in forms {
        form.1 = form.1 or is_news
        expect is_stopped(day.venue, form.0) == form.1
      }
    }
  })
}

test "the server stops a form just if its product has had news at its stand since" (
  events: [Event; 12],
) {
  set_time_limit(5m)
  check_every_form(events)
}

test "the server stops a form after each kind of news, even twice in a row" {
  check_every_form(Event.all.flat_map(it => List.filled(2, it)))
}

// ## Wherever the manager is meanwhile

type Absence = stays | saves_another | stopped_before | back | reload | link | closed_tab

// Enters something for L, lets the event happen, and presses Save once.
fn check_first_press(absence: Absence, event: Event, is_typed: Bool, pause: Duration) {
  play(() => {
    var day = begin_day(2)
    venue = copy day.venue
    if not is_typed { _ = day.play_out(:report) }
    var tab = open_counts(venue)
    if is_typed { tab.type("Tee, L", "25") } else { tab.click("Confirm Tee, L") }
    match absence {
      :stays | :reload => {}
      :saves_another => tab.type("Cap, One size", "9")
      :stopped_before => {
        _ = sell_to_walk_up(venue.eve, [(venue.small, 1)])
        save(tab)
      }
      :back | :link => tab.click("Products")
      :closed_tab => tab.close()
    }

    is_news = day.play_out(event) and event.is_news
    before = saved_counts(venue.manager, venue.a, venue.large.product_id)
    match absence {
      :stays | :stopped_before => {}
      :saves_another => tab.click("Save Cap")
      :back => tab.back()
      :reload => tab.reload()
      :link => tab.visit("/manage/stands/{venue.a}")
      :closed_tab => tab = open_counts(venue)
    }

    wait(pause)
    save(tab)
    if is_news {
      expect saved_counts(venue.manager, venue.a, venue.large.product_id) == before
    } else if is_typed and absence is :stays | :back | :reload {
      expect venue.counts()[2] == 25
    }
  })
}

test "what was entered before a product's news is never saved at the first press" (
  event: Event,
  is_typed: Bool,
  is_prompt: Bool,
) with test_tabs {
  set_time_limit(5m)
  absence = Absence.all[each(0..Absence.all.size)]
  check_first_press(absence, event, is_typed, if is_prompt { 0s } else { 10s })
}

test "an order or a new price doesn't stop a count, even after Back or a reload" with test_tabs {
  absence: Absence = each(:stays, :back, :reload)
  check_first_press(absence, each(Event.order, Event.new_price), true, 10s)
}
