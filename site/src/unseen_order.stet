// Tells a fan of an order that was saved, though its reply may never have reached them.
import ../../share/bag { BagLine }
import ../../share/plan
import ../../src/my_orders
import ./my_bag

pub view UnseenOrder() {
  if my_bag.sent is some(sent) { <OrderFromBag key={sent.id} bag_id={sent.id}/> }
}

view OrderFromBag(bag_id: Text) {
  live answer = Server.my_orders.from_bag(bag_id)
  live found = if @answer is some(some(order)) { some(order) } else { none }
  live lines = @found?.pickups.flat_map(part => part.stop.lines) else []

  task empty_bag {
    restart on @found?.id

    order = @found else return
    ordered = @lines.map(line => BagLine { sku: line.sku, quantity: line.quantity })

    // If a query's answer removed the section's field, the page would warn of lost typing.
    await sleep(10ms)
    my_bag.note_ordered(bag_id, order.id, ordered)
  }

  if @found is some(order) {
    <p role="status" class="alert success">
      <span>
        "Your order of {plan.summary(@lines)} went through. "
        <a href="/orders/{order.id}">"See order {order.tag}"</a>
      </span>
    </p>
  }
}
