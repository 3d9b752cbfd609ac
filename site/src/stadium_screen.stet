// The manager's first screen, which has every stand.
import editing { Draft }
import widgets/dialog
import ../../src/stands { StandDetails }
import ./layout { Field, Office }

view Home() at "/" in layout.Shell { <h1>"Nearest Stand"</h1> }

view StadiumScreen() at "/manage" in Office {
  live stadium = await Server.stands.stadium()
  var is_adding = false

  <title>"Stadium"</title>
  <header>
    <hgroup>
      <h1>"Stadium"</h1>
      <p>"Sections {@stadium.ring.first} to {@stadium.ring.last}"</p>
    </hgroup>
    <button class="primary" on.click={@is_adding = true}>"Add a stand"</button>
  </header>
  <ul class="list">
    for stand in @stadium.stands {
      <li>"{stand.details.name}, section {stand.details.section}"</li>
    }
  </ul>
  if @is_adding { <NewStandDialog on.close={@is_adding = false}/> }
}

view NewStandDialog(on.close) {
  var draft = Draft<StandDetails>.blank()

  <dialog.Dialog aria-label="New stand" on.close={on.close()}>
    <h2>"New stand"</h2>
    <form
      edits={edit @draft}
      key={1}
      on.submit={
        _ = await Server.stands.add(form)
        await on.close()
      }
    >
      <Field label="Name" value={edit @draft.name} required autofocus/>
      <Field label="Behind section" value={edit @draft.section} inputmode="numeric" required/>
      <footer>
        <button type="button" on.click={on.close()}>"Cancel"</button>
        <button class="primary">"Add stand"</button>
      </footer>
    </form>
  </dialog.Dialog>
}
