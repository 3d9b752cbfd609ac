// A worker's till, for people who walk up to their stand.
import calls
import locale
import widgets/toasts
import ../../share/bag { Quantity, max_lines, max_quantity }
import ../../share/goods { Sku }
import ../../share/plan { Line, item_name }
import ../../share/selling { terms_changed }
import ../../src/sales { SaleRow }
import ../../src/till { Basket, Till, TillProduct, TillSize }
import ./layout { Shell }
import ./merchandise { Picture, dollars }
import ./sale_in_progress { choose, quantity_of, set_quantity }
import ./steppers { QuantityStepper }
import ./voiding { VoidButton }

fn line_of(product: TillProduct, sku: Sku, quantity: Quantity) -> Line {
  TillProduct { name, kind, color, price, .. } = product
  Line { sku, name, kind, color, price, quantity }
}

// An item that has gone off sale stays as it was picked, so that a refusal can name it.
fn at_todays_price(shown: Till, line: Line) -> Line {
  product = shown.products.first_where(it => it.id == line.sku.product_id) else return line
  line_of(product, line.sku, line.quantity)
}

view TillScreen() at "/till" in Shell {
  live shown = await Server.till.goods_on_sale()
  live recent = await Server.sales.recent()
  live lines = sale_in_progress.picked.map(line => at_todays_price(@shown, line))
  live is_sending = not Server.till.sell.pending.is_empty()

  <title>"Till"</title>
  <div class="till-heading">
    <h1>"Till at {@shown.stand_name}"</h1>
    <a href="#recent-sales">"Recent sales"</a>
  </div>
  if not @shown.is_open {
    <p class="alert warning">"This stand is closed, so it can't sell anything."</p>
  }
  <div class="till">
    <fieldset class="till-goods" aria-label="Goods" disabled={@is_sending}>
      if @shown.products.is_empty() { <p class="empty">"Nothing is on sale."</p> }
      for product in @shown.products { <ProductRow product={product}/> }
    </fieldset>
    <div class="till-sale card">
      <fieldset
        class="picked"
        aria-label="Picked"
        follow={sale_in_progress.picked.size}
        disabled={@is_sending}
      >
        for line in @lines { <PickedRow shown={@shown} line={line}/> }
      </fieldset>
      <p role="status" class="success">{sale_in_progress.receipt}</p>
      <Checkout
        key={sale_in_progress.picked.is_empty()}
        basket={Basket { stand_id: @shown.stand_id, lines: @lines }}
      />
    </div>
  </div>
  <section id="recent-sales">
    <h2>"Recent sales"</h2>
    if @recent.is_empty() { <p class="muted">"No sales in the last 15 minutes."</p> }
    <ul class="list recent">
      for sold in @recent { <RecentRow sold={sold}/> }
    </ul>
  </section>
}

view RecentRow(sold: SaleRow) {
  <li>
    <div>
      {sold.items}
      <small>
        "{locale.moment_time(sold.sold_at)} · {sold.worker_name} · "
        "{dollars(sold.total)} by {sold.payment.label}"
      </small>
    </div>
    <VoidButton sold={sold}/>
  </li>
}

view ProductRow(product: TillProduct) {
  <div class="till-product">
    <Picture kind={product.kind} color={product.color}/>
    <h2>{product.name}</h2>
    <span class="number">{dollars(product.price)}</span>
    <div class="till-sizes">
      for offer in product.sizes { <SizeButton product={product} offer={offer}/> }
    </div>
  </div>
}

view SizeButton(product: TillProduct, offer: TillSize) {
  live sku = Sku { product_id: product.id, size: offer.size }

  fn pick() {
    count = quantity_of(@sku)
    if count == max_quantity {
      return toasts.show("A sale can have up to {max_quantity} of each item.", kind: :warning)
    }

    if count == 0 and sale_in_progress.picked.size >= max_lines {
      return toasts.show("A sale can have up to {max_lines} different items.", kind: :warning)
    }

    set_quantity(line_of(product, @sku, 1), count + 1)
  }

  <button
    aria-label="Pick {item_name(product.name, offer.size)}"
    aria-description={stock_note(offer)}
    class.primary={quantity_of(@sku) > 0}
    disabled={offer.free == 0}
    on.click={pick()}
  >
    <strong>{offer.size.label}</strong>
    <small>{stock_note(offer)}</small>
  </button>
}

fn stock_note(offer: TillSize) -> Text {
  if offer.needs_recount { "Recount" } else { "{offer.free} free" }
}

view PickedRow(shown: Till, line: Line) {
  live product = shown.products.first_where(it => it.id == line.sku.product_id)
  live offer = @product?.sizes.first_where(it => it.size == line.sku.size)

  <div class="picked-row">
    <div>
      {line.label()}
      match @offer {
        none => <small class="danger">"Off sale"</small>
        some(it) => if it.free < line.quantity { <small class="danger">{stock_note(it)}</small> }
      }
    </div>
    <span class="number">{dollars(line.amount())}</span>
    <QuantityStepper
      name={line.label()}
      quantity={line.quantity}
      most={max_quantity}
      on.set={set_quantity(line, value)}
    />
  </div>
}

// This starts over with each buyer. Until then it's one form, so it stops a changed sale once if an
// earlier try may have been saved. The button stays on while goods look short, since that try may
// have taken them.
view Checkout(basket: Basket) {
  live decision = calls.deciding_on(basket)
  live due = dollars(plan.total(basket.lines))

  fn record() {
    paid_by = sale_in_progress.payment else fail calls.invalid("Choose cash or card.")
    receipt = "Sold {plan.summary(basket.lines)} for {@due}, by {paid_by.label}."
    entry_id = sale_in_progress.id_to_send(basket.lines)
    _ = await Server.till.sell(@decision.seen, paid_by, entry_id) catch e {
      fail if e.code == "changed_elsewhere" { calls.invalid(terms_changed) } else { e }
    }

    sale_in_progress.finish(receipt)
  }

  <form data-never-store="" on.submit={await record()}>
    <p class="total">"Total " <span class="number">{@due}</span></p>
    <div class="segmented" role="group" aria-label="How did they pay?">
      <button
        type="button"
        aria-pressed={sale_in_progress.payment == :cash}
        on.click={choose(:cash)}
      >
        "Cash"
      </button>
      <button
        type="button"
        aria-pressed={sale_in_progress.payment == :card}
        on.click={choose(:card)}
      >
        "Card"
      </button>
    </div>
    <button class="primary" disabled={basket.lines.is_empty()}>"Record sale"</button>
  </form>
}
