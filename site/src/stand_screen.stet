// One stand and its stock, as a manager sees it.
import calls
import router
import widgets/dialog
import ./layout { Office }
import ./stadium_forms { StandDialog }
import ./stock_form { StockForm }
import ../../src/stands
import ../../src/stock

view StandScreen(id: Text) at "/manage/stands/{id}" in Office {
  live stand = await Server.stands.one(id)
  live stock_here = await Server.stock.at_stand(id)
  live details = @stand.details
  live decision = calls.deciding_on(@stand)
  var is_editing = false

  fn remove() {
    question = "Remove {@details.name} and its stock?"
    if await dialog.confirm(question, accept: "Remove it", is_destructive: true) {
      await Server.stands.remove(@decision.seen)
      router.replace("/manage")
    }
  }

  <title>{@details.name}</title>
  <header>
    <hgroup>
      <h1>{@details.name}</h1>
      <p>
        "Behind section {@details.section} · "
        if @details.is_open { "Open" } else { "Closed" }
      </p>
    </hgroup>
    <button class="ghost" on.click={await remove()}>"Remove"</button>
    <button on.click={@is_editing = true}>"Edit stand"</button>
  </header>
  <section>
    <h2>"Stock on hand"</h2>
    if @stock_here.is_empty() {
      <p class="empty">
        <a href="/manage/products">"Add some products, and then count them in here."</a>
      </p>
    } else {
      <p class="muted">
        "Count everything that's at the stand, including what's set aside for fans."
      </p>
    }
    <div>
      for stocked in @stock_here key stocked.product.id {
        <StockForm stand_id={id} stocked={stocked}/>
      }
    </div>
  </section>
  if @is_editing {
    <StandDialog stand={@stand} on.close={@is_editing = false}/>
  }
}
