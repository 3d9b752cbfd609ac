// The dialog in which a manager moves stock from one stand to another.
import drafts
import editing { Draft }
import widgets/dialog
import widgets/toasts
import ../../share/goods { ItemSize, Sku }
import ../../src/moves { MoveDetails }
import ../../src/products { ListedProduct }
import ../../src/stands { ListedStand }
import ../../src/stock
import ./entries { fixed_key, new_entry_id }
import ./layout { Field }
import ./stock_form { Notes }

pub view MoveDialog(products: List<ListedProduct>, stands: List<ListedStand>, on.close) {
  var draft = Draft<MoveDetails>.blank()
  live product = products.first_where(it => it.id == @draft.product_id.value())
  live sizes = @product?.details.sizes else []
  live sku = if @product is some(product) and @draft.size.value() is some(size) {
    some(Sku { product_id: product.id, size })
  } else {
    none
  }

  // A size that was chosen for another product stays only if this one has it too.
  fn fit_size() {
    if @sizes.size == 1 {
      @draft.size.set(@sizes[0])
    } else if @draft.size.value() is some(size) and not @sizes.has(size) {
      @draft.size = Draft<ItemSize>.blank()
    }
  }

  <dialog.Dialog aria-label="Move stock" on.close={on.close()}>
    <h2>"Move stock"</h2>
    // A press repeats a move whose reply was lost only if nothing has been entered since.
    <form
      edits={edit @draft}
      key={fixed_key}
      on.input={@draft.entry_id.set(new_entry_id())}
      on.submit={
        toasts.show(await Server.moves.add(form), kind: :success)
        await on.close()
      }
    >
      <label>
        "Product"
        <select value={edit @draft.product_id} on.change={fit_size()} required autofocus>
          <option value="">"Choose…"</option>
          for listed in products { <option value={listed.id}>{listed.details.name}</option> }
        </select>
      </label>
      <label>
        "Size"
        <select value={edit @draft.size} required>
          <option value="">"Choose…"</option>
          for size in @sizes { <option value={size.name}>{size.label}</option> }
        </select>
      </label>
      <StandField label="From" stand_id={edit @draft.from_id} stands={stands} sku={@sku}/>
      <StandField label="To" stand_id={edit @draft.to_id} stands={stands} sku={@sku}/>
      // Only the server compares this with the count, which a move whose reply was lost has
      // lowered.
      <Field label="How many" value={edit @draft.quantity} inputmode="numeric" required/>
      // With this, a page that's reloaded after a lost reply finds out whether the move was made.
      <drafts.Autosave name="move"/>
      <footer>
        <button
          type="button"
          on.click={
            form.reset()
            on.close()
          }
        >
          "Cancel"
        </button>
        <button class="primary">"Move"</button>
      </footer>
    </form>
  </dialog.Dialog>
}

view StandField(label: Str, edit stand_id: Draft<Text>, stands: List<ListedStand>, sku: Sku?) {
  <div>
    <label>
      {label}
      <select value={edit @stand_id} required>
        <option value="">"Choose…"</option>
        for stand in stands { <option value={stand.id}>{stand.details.name}</option> }
      </select>
    </label>
    if sku is some(item) and stands.first_where(it => it.id == @stand_id.value()) is some(stand) {
      <CountAt stand_id={stand.id} sku={item}/>
    }
  </div>
}

view CountAt(stand_id: Text, sku: Sku) {
  live stock_here = Server.stock.at_stand(stand_id)

  <p class="move-count" role="status">
    if @stock_here?.first_where(it => it.product.id == sku.product_id) is some(stocked)
        and stocked.counts.sizes.first_where(it => it.size == sku.size) is some(count) {
      <small>"{Int(count.on_hand).with_commas()} on hand"</small>
      <Notes stocked={stocked} size={sku.size}/>
    }
  </p>
}
