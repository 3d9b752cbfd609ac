// A fan's list of orders, and the screen that takes them to the stand with one.
import locale
import widgets/dialog
import ../../share/plan { Stop }
import ../../share/status { Status }
import ../../src/my_orders { MyOrder, MyPickup }
import ../../src/orders
import ./directions { Lines, RouteMap, StopHeading, way_to }
import ./entries { new_entry_id }
import ./layout { Shell }
import ./merchandise { dollars }
import ./my_bag
import ./status_badge { StatusBadge }

view OrdersScreen() at "/orders" in Shell {
  live mine = await Server.my_orders.list()

  <title>"Your orders"</title>
  <h1>"Your orders"</h1>
  if @mine.is_empty() {
    <div class="empty">
      <p>"You haven't ordered anything yet."</p>
      <a class="button primary" href="/">"Browse the shop"</a>
    </div>
  }
  <ul class="order-cards">
    for order in @mine { <OrderCard order={order}/> }
  </ul>
}

view OrderCard(order: MyOrder) {
  <li>
    <a class="card stack" href="/orders/{order.id}" aria-label="Order {order.tag}">
      <div class="row">
        <h2>"Order {order.tag}"</h2>
        <small class="muted end">{locale.date_time(order.placed_at)}</small>
      </div>
      for part in order.pickups {
        <div class="stop">
          <div class="row">
            <strong>{part.stop.stand_name}</strong><StatusBadge of={part.status}/>
          </div>
          <Lines lines={part.stop.lines}/>
        </div>
      }
    </a>
  </li>
}

view OrderScreen(id: Text) at "/orders/{id}" in Shell {
  live page = await Server.my_orders.one(id)
  live order = @page.order
  live is_open = @order.pickups.any(part => part.status.is_open())

  // The walk leaves out a stop that's been canceled.
  live route = @order.pickups.filter(part => part.status is not :canceled(_)).map(part => part.stop)

  task note_seen { my_bag.note_seen(id) }

  fn cancel() {
    detail = "Anything that you haven't collected goes back on sale."
    if await dialog.confirm(
      "Cancel this order?",
      detail: detail,
      accept: "Cancel it",
      decline: "Keep it",
      is_destructive: true,
    ) {
      await Server.orders.cancel(id)
    }
  }

  <title>"Order {@order.tag}"</title>
  <header>
    <hgroup>
      <h1>"Order {@order.tag}"</h1>
      <p>"From section {@order.seat} · {locale.date_time(@order.placed_at)}"</p>
    </hgroup>
  </header>
  <div class="halves">
    <div class="stack">
      for part in @order.pickups {
        index = @route.find(part.stop)
        way = if index is some(at) and part.status.is_open() {
          way_to(@page.ring, @order.seat, @route, at)
        } else {
          "Section {part.stop.section}"
        }
        <PickupTicket part={part} number={index.map(at => at + 1)} way={way}/>
      }
      if @is_open { <button on.click={await cancel()}>"Cancel order"</button> }
    </div>
    if @is_open {
      <div class="card"><RouteMap ring={@page.ring} seat={@order.seat} stops={@route}/></div>
    }
  </div>
}

view PickupTicket(part: MyPickup, number: Int?, way: Str) {
  <article class="card stack ticket" class.ready={part.status is :ready}>
    <StopHeading number={number} name={part.stop.stand_name} way={way}>
      <StatusBadge of={part.status}/>
    </StopHeading>
    <p role="status">{news(part.status)}</p>
    if part.code is some(code) { <PickupCode part={part} code={code}/> }
    <Lines lines={part.stop.lines}/>
    match part.status {
      :waiting | :ready => <Amount label="To pay here" stop={part.stop}/>
      :collected(payment) => <Amount label="Paid by {payment.label}" stop={part.stop}/>
      :canceled(_) => <p class="total">"Nothing to pay"</p>
    }
  </article>
}

view PickupCode(part: MyPickup, code: Str) {
  if part.is_locked {
    <p role="alert" class="alert warning">
      "Too many wrong codes were tried, so yours has stopped working."
    </p>
    <button class="primary" on.click={await Server.orders.renew_code(part.id, new_entry_id())}>
      "Get a new code"
    </button>
  } else {
    <div class="code"><span>"Your code at this stand"</span><strong>{code}</strong></div>
  }
}

view Amount(label: Str, stop: Stop) {
  <p class="total">
    <span>{label}</span><span class="number">{dollars(plan.total(stop.lines))}</span>
  </p>
}

fn news(of: Status) -> Text {
  match of {
    :waiting => "It's held for you. Stay in your seat while the stand sets it aside."
    :ready => "It's set aside. Head over, give your code and pay."
    :collected(_) => "Enjoy the game!"
    :canceled(:by_fan) => "You canceled this."
    :canceled(:by_manager) => "The merchandise manager canceled this."
    :canceled(:no_show) => "The stand canceled this because nobody came for it."
    :canceled(:missing(item)) =>
      "Sorry, the stand couldn't find {item}. Order again, and we'll look elsewhere."
    :canceled(:unprepared) => "Sorry, the stand couldn't prepare this."
  }
}
