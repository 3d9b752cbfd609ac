// The form in which a manager counts one product at one stand.
import editing { Draft }
import widgets/toasts
import ../../share/goods { ItemSize }
import ../../src/stock { ProductStock, SizeCount }
import ./merchandise { Picture, dollars }

pub view StockForm(stand_id: Str, stocked: ProductStock) {
  live details = stocked.product.details
  live reported = stocked.counts.sizes.filter(it => it.needs_recount).map(it => it.size)
  var draft = Draft.of(stocked.counts)

  // After Back or a reload, the page puts entries back into a form with the same key, where they'd
  // pass for new. With this in the key, it does so only if nothing has happened since.
  var events_when_opened = stocked.counts.events

  // If someone else clears a report, its tick mustn't be left over for the next one.
  task drop_old_ticks {
    restart on @reported

    for i in 0..@draft.sizes.size {
      if @draft.sizes[i].size.value() is some(size) and not @reported.has(size) {
        @draft.sizes[i].is_confirmed.set(false)
      }
    }
  }

  // The sizes that a save would recount.
  live entered = @draft.value()?.sizes.filter(count => not stocked.counts.sizes.has(count))
    else List<SizeCount>()

  // Whether each of these is known to have been recounted since.
  fn are_recounted(sent: [SizeCount]) -> Bool {
    latest = await Server.stock.at_stand(stand_id) catch _ { return false }
    saved = latest.first_where(it => it.product.id == stocked.product.id)?.counts else return false
    sent.all(count => saved.sizes.any(it => it.size == count.size and it.recounts > count.recounts))
  }

  <form
    class="stock-form"
    edits={edit @draft}
    key={(stocked.product.id, @events_when_opened)}
    on.submit={
      sent = copy @entered
      await Server.stock.recount(stand_id, stocked.product.id, form) catch e {
        // A count that was saved with no reply would otherwise be taken for someone else's change.
        if e.kind is :uncertain and await are_recounted(sent) { form.reset() }
        fail e
      }

      if sent.is_empty() {
        toasts.show("No count of {@details.name} was changed.")
      } else {
        toasts.show("Saved the count of {@details.name}.", kind: :success)
      }
    }
  >
    <div class="stock-title">
      <Picture kind={@details.kind} color={@details.color}/>
      <div>
        <strong>{@details.name}</strong>
        <small>
          if @details.is_on_sale { {dollars(@details.price)} } else { "Off sale" }
        </small>
      </div>
    </div>
    <div class="counts">
      for i, count in @draft.sizes {
        size = count.size.value() else continue
        <div>
          <label>
            {size.label}
            <input
              aria-label="{@details.name}, {size.label}"
              inputmode="numeric"
              value={edit @draft.sizes[i].on_hand}
              required
            />
          </label>
          <Notes stocked={stocked} size={size}/>
          if @reported.has(size) {
            <label class="confirm">
              <input
                type="checkbox"
                aria-label="Confirm {@details.name}, {size.label}"
                data-never-store=""
                checked={edit @draft.sizes[i].is_confirmed}
              />
              "Confirm"
            </label>
          }
        </div>
      }
    </div>
    <button aria-label="Save {@details.name}" class.primary={@draft.value() != stocked.counts}>
      "Save"
    </button>
  </form>
}

pub view Notes(stocked: ProductStock, size: ItemSize) {
  if stocked.notes.first_where(it => it.size == size) is some(note) and note.held > 0 {
    <small class="held muted">"{note.held} held"</small>
  }
  if stocked.counts.sizes.any(it => it.size == size and it.needs_recount) {
    <small class="danger">"Recount"</small>
  }
}
