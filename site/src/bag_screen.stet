// The bag, where a fan says where they're sitting and sees where they'd be sent.
import calls
import router
import ../../share/bag { BagLine }
import ../../share/plan { Plan, item_name }
import ../../share/ring { Ring, Section }
import ../../src/planning { Request }
import ../../src/shop { Catalog }
import ./directions { Lines, RouteMap, StopHeading, way_to }
import ./layout { Shell }
import ./merchandise { Picture, dollars }
import ./my_bag
import ./steppers { BagStepper }
import ./unseen_order { UnseenOrder }
import ../../src/orders

view BagScreen() at "/bag" in Shell {
  live catalog = await Server.shop.catalog()
  live ring = @catalog.ring
  live seat = read_section(@ring, my_bag.seat)

  <title>"Your bag"</title>
  <h1>"Your bag"</h1>
  <UnseenOrder/>
  if my_bag.lines.is_empty() {
    <div class="empty">
      <p>"Your bag is empty."</p>
      <a class="button primary" href="/">"Browse the shop"</a>
    </div>
    return
  }
  <div class="halves">
    <div class="stack">
      <ul class="list bag">
        for line in my_bag.lines key line.sku { <BagRow catalog={@catalog} line={line}/> }
      </ul>
      <label class="seat-field">
        "Your section"
        <input
          inputmode="numeric"
          autocomplete="off"
          value={my_bag.seat}
          on.input={my_bag.set_seat(value)}
        />
      </label>
      <p class="muted">
        "It's on your ticket, from {@ring.first} to {@ring.last}. Or tap it on the map."
      </p>
    </div>
    if @seat is some(seat) {
      <Directions ring={@ring} request={Request { seat, bag: my_bag.lines }}/>
    } else {
      <div class="card route">
        <RouteMap ring={@ring} seat={none} stops={[]} on.pick={my_bag.set_seat("{value}")}/>
        <p role="status" class="route-hint">
          if my_bag.seat.is_blank() {
            "Enter your section, and we'll find your stand."
          } else {
            "The sections here run from {@ring.first} to {@ring.last}."
          }
        </p>
      </div>
    }
  </div>
}

fn read_section(ring: Ring, typed: Str) -> Section? {
  number = try typed.trim().to_int()
  if ring.has(number) { Section.of(number) } else { none }
}

view BagRow(catalog: Catalog, line: BagLine) {
  live product = my_bag.product_of(catalog, line.sku)
  live offer = @product?.offers.first_where(it => it.size == line.sku.size)

  <li>
    if @product is some(product) and @offer is some(offer) {
      name = item_name(product.name, line.sku.size)
      <Picture kind={product.kind} color={product.color}/>
      <div><strong>{name}</strong><small>"{dollars(product.price)} each"</small></div>
      <BagStepper sku={line.sku} name={name} most={offer.left}/>
    } else {
      <div class="danger">"This item is no longer on sale."</div>
      <button on.click={my_bag.set_quantity(line.sku, 0)}>"Take it out"</button>
    }
  </li>
}

view Directions(ring: Ring, request: Request) {
  live latest = Server.planning.quote(request)
  live shown = calls.keep_previous(@latest)
  live stops = if @shown.value?.outcome is some(:planned(found)) { found.stops } else { [] }
  live answered_seat = @shown.value?.request.seat

  // On a phone the answer is below the bag. Only a new section brings it up, so that the bag's
  // buttons stay under the fan's finger.
  task show_answer {
    restart on @answered_seat

    if @answered_seat is not none and Window.matches_media("(width < 56rem)") {
      Window.scroll_into_view("answer")

      // If it doesn't all fit, the top is the part to show, since the total follows the window.
      if not @stops.is_empty() { Window.scroll_into_view("answer-title") }
    }
  }

  <div class="card route" aria-busy={@latest is none}>
    <RouteMap ring={ring} seat={request.seat} stops={@stops} on.pick={my_bag.set_seat("{value}")}/>
    if @shown.value is some(quote) {
      match quote.outcome {
        :planned(found) => <Proposal ring={ring} proposed={found}>
          <Reserve
            key={quote.request}
            request={quote.request}
            proposed={found}
            is_current={quote.request == request}
          />
        </Proposal>
        :refused(reason) => <p id="answer" role="alert" class="alert warning">{reason}</p>
      }
    }
  </div>
}

view Proposal(ring: Ring, proposed: Plan, children: view()) {
  <div id="answer" class="stack">
    if proposed.stops.size == 1 {
      <h2 id="answer-title">"The closest stand with everything"</h2>
    } else {
      <hgroup>
        <h2 id="answer-title">"It takes two stops"</h2>
        <p>"No one stand has it all. This pair is the shortest walk there and back."</p>
      </hgroup>
    }
    for i, stop in proposed.stops {
      <div class="stop">
        <StopHeading
          number={i + 1}
          name={stop.stand_name}
          way={way_to(ring, proposed.seat, proposed.stops, i)}
        />
        <Lines lines={stop.lines}/>
      </div>
    }
    <div class="checkout stack">
      <p class="total">"Total " <span class="number">{dollars(proposed.total())}</span></p>
      children()
    </div>
  </div>
}

// This starts over with each request, so only a change that the fan didn't make stops a press.
view Reserve(request: Request, proposed: Plan, is_current: Bool) {
  live decision = calls.deciding_on(proposed)

  <div class="reserve">
    <button
      class="primary"
      disabled={not is_current}
      on.click={await reserve(request, @decision.seen)}
    >
      "Reserve it"
    </button>
    <small class="muted">"It's held until you collect or cancel. You pay at the stand."</small>
  </div>
}

fn reserve(request: Request, seen: calls.Seen<Plan>) {
  bag_id = my_bag.id_to_send()
  id = await Server.orders.place(request, seen, bag_id)
  router.push("/orders/{id}")
  my_bag.note_ordered(bag_id, id, request.bag)
}
