// One stand, as a manager sees it.
import calls
import router
import widgets/dialog
import ./layout { Office }
import ./stadium_forms { StandDialog }
import ../../src/stands

view StandScreen(id: Text) at "/manage/stands/{id}" in Office {
  live stand = await Server.stands.one(id)
  live details = @stand.details
  live decision = calls.deciding_on(@stand)
  var is_editing = false

  fn remove() {
    question = "Remove {@details.name} and its stock?"
    if await dialog.confirm(question, accept: "Remove it", is_destructive: true) {
      await Server.stands.remove(@decision.seen)
      router.replace("/manage")
    }
  }

  <title>{@details.name}</title>
  <header>
    <hgroup>
      <h1>{@details.name}</h1>
      <p>
        "Behind section {@details.section} · "
        if @details.is_open { "Open" } else { "Closed" }
      </p>
    </hgroup>
    <button class="ghost" on.click={await remove()}>"Remove"</button>
    <button on.click={@is_editing = true}>"Edit stand"</button>
  </header>
  if @is_editing {
    <StandDialog stand={@stand} on.close={@is_editing = false}/>
  }
}
