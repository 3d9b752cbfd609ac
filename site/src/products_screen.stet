// The manager's list of products, and the dialogs that add one and edit one.
import editing { Draft }
import widgets/dialog
import ../../share/goods { Color, ItemSize, Kind }
import ../../src/products { ListedProduct, ProductDetails }
import ./entries { EntryIdField, fixed_key }
import ./layout { Field, FormButtons, Office }
import ./merchandise { Picture, dollars }

view ProductsScreen() at "/manage/products" in Office {
  live listed = await Server.products.list()
  var is_adding = false

  <title>"Products"</title>
  <header>
    <hgroup><h1>"Products"</h1><p>"A price is the same at every stand."</p></hgroup>
    <button class="primary" on.click={@is_adding = true}>"Add a product"</button>
  </header>
  if @listed.is_empty() {
    <p class="empty">"Add what you sell here, and then count it in at each stand."</p>
  }
  <ul class="list">
    for product in @listed { <ProductRow product={product}/> }
  </ul>
  if @is_adding { <NewProductDialog on.close={@is_adding = false}/> }
}

view ProductRow(product: ListedProduct) {
  live details = product.details
  var is_editing = false

  <li>
    <Picture kind={@details.kind} color={@details.color}/>
    <div>
      <strong>{@details.name}</strong>
      <small>{@details.sizes.map(size => Text(size.label)).join(", ")}</small>
    </div>
    if not @details.is_on_sale { <span class="badge">"Off sale"</span> }
    <span class="number">{dollars(@details.price)}</span>
    <button aria-label="Edit {@details.name}" on.click={@is_editing = true}>"Edit"</button>
    if @is_editing {
      <ProductDialog product={product} on.close={@is_editing = false}/>
    }
  </li>
}

view NewProductDialog(on.close) {
  var draft = Draft<ProductDetails>.blank()

  <dialog.Dialog aria-label="New product" on.close={on.close()}>
    <h2>"New product"</h2>
    <form
      edits={edit @draft}
      key={fixed_key}
      on.submit={
        _ = await Server.products.add(form)
        await on.close()
      }
    >
      <ProductFields product={edit @draft}/>
      <EntryIdField/>
      <FormButtons label="Add product" on.cancel={on.close()}/>
    </form>
  </dialog.Dialog>
}

view ProductDialog(product: ListedProduct, on.close) {
  var draft = Draft.of(product.details)

  <dialog.Dialog aria-label="Edit this product" on.close={on.close()}>
    <h2>"Edit this product"</h2>
    <form
      edits={edit @draft}
      key={product.id}
      on.submit={
        await Server.products.update(product.id, form)
        await on.close()
      }
    >
      <ProductFields product={edit @draft}/>
      <EntryIdField/>
      <FormButtons label="Save product" on.cancel={on.close()}/>
    </form>
  </dialog.Dialog>
}

view ProductFields(edit product: Draft<ProductDetails>) {
  <Field label="Name" value={edit @product.name} required autofocus/>
  <Field label="Price in dollars" value={edit @product.price} inputmode="decimal" required/>
  <div class="picture-fields">
    <Picture kind={@product.kind.value() else :other} color={@product.color.value() else :navy}/>
    <label>
      "Picture"
      <select value={edit @product.kind}>
        for kind in Kind.all { <option value={kind.name}>{kind.label}</option> }
      </select>
    </label>
    <label>
      "Color"
      <select value={edit @product.color}>
        for color in Color.all { <option value={color.name}>{color.label}</option> }
      </select>
    </label>
  </div>
  <fieldset class="size-boxes">
    <legend>"Sizes"</legend>
    for size in ItemSize.all {
      <label>
        <input type="checkbox" value={size.name} checked={edit @product.sizes}/>{size.label}
      </label>
    }
  </fieldset>
  <label><input type="checkbox" role="switch" checked={edit @product.is_on_sale}/>"On sale"</label>
}
