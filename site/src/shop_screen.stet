// The shop, where a fan fills their bag.
import icons { Icon }
import widgets/toasts
import ../../share/bag { max_lines }
import ../../share/goods { ItemSize, Sku }
import ../../src/account
import ../../src/shop { Offer, ShopProduct }
import ./layout { Shell }
import ./merchandise { Picture, dollars }
import ./my_bag
import ./steppers { BagStepper }
import ./unseen_order { UnseenOrder }

view ShopScreen() at "/" in Shell {
  live catalog = await Server.shop.catalog()
  live me = await Server.account.me()

  <title>"Team shop"</title>
  if @me.is_worker {
    <p class="alert">
      <span>"Working today? " <a href="/counter">"Open your stand's counter"</a></span>
    </p>
  }
  <UnseenOrder/>
  <div class="hero">
    <h1>"Team shop"</h1>
    <p>
      "Fill your bag, and we'll find the closest stand that has all of it. You pay when you collect."
    </p>
  </div>
  if @catalog.products.is_empty() {
    <div class="empty">
      <p>"Nothing is on sale yet. Check back closer to the game."</p>
      if @me.is_manager {
        <a class="button primary" href="/manage">"Set up the stadium"</a>
      }
    </div>
  }
  <ul class="shelf">
    for product in @catalog.products { <ProductCard product={product}/> }
  </ul>
  if my_bag.item_count > 0 {
    <div class="bag-bar">
      <Icon name={icons.shopping_bag}/>
      <p role="status">
        "{my_bag.item_count.with_noun("item", "items")} · {dollars(my_bag.total(@catalog))}"
      </p>
      <a class="button" href="/bag">"Find my stand"</a>
    </div>
  }
}

view ProductCard(product: ShopProduct) {
  var picked: ItemSize? = none

  // If there's only one size, the fan doesn't have to pick it.
  live offer = product.offers.first_where(it => product.offers.size == 1 or it.size == @picked)

  <li class="product" class.sold-out={product.offers.all(it => it.left == 0)}>
    <Picture kind={product.kind} color={product.color}/>
    <div class="product-title">
      <h2>{product.name}</h2>
      <span class="number">{dollars(product.price)}</span>
    </div>
    if product.offers.map(it => it.size) != [ItemSize.one_size] {
      <div class="sizes" role="group" aria-label="Sizes of {product.name}">
        for choice in product.offers {
          <button
            class="small"
            aria-label="{product.name} in {choice.size.label}"
            aria-pressed={@offer?.size == choice.size}
            disabled={choice.left == 0}
            on.click={@picked = choice.size}
          >
            {choice.size.label}
          </button>
        }
      </div>
    }
    <AddToBag product={product} offer={@offer}/>
  </li>
}

view AddToBag(product: ShopProduct, offer: Offer?) {
  live sku = offer.map(it => Sku { product_id: product.id, size: it.size })
  live in_bag = if @sku is some(sku) { my_bag.quantity_of(sku) } else { 0 }
  live is_sold_out = product.offers.all(it => it.left == 0)

  fn add() {
    chosen = @sku else return toasts.show("Pick a size first.")
    if @in_bag == 0 and my_bag.lines.size >= max_lines {
      return toasts.show("An order can have up to {max_lines} different items.", kind: :warning)
    }

    my_bag.set_quantity(chosen, @in_bag + 1)
  }

  <div class="add-to-bag">
    <small class="warning">
      if offer is some(it) and 0 < it.left <= 5 { "Only {it.left} left" }
    </small>
    if @sku is some(sku) and @in_bag > 0 {
      <BagStepper sku={sku} name={product.name} most={offer?.left else 0}/>
    } else {
      <button
        aria-label="Add {product.name}"
        disabled={@is_sold_out or offer?.left == 0}
        on.click={add()}
      >
        if @is_sold_out or offer?.left == 0 { "Sold out" } else { "Add to bag" }
      </button>
    }
  </div>
}
