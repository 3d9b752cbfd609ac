// The dialogs in which a manager adds a stand, edits one, or renumbers the sections.
import editing { Draft }
import router
import widgets/dialog
import ../../share/ring { Ring }
import ../../src/stands { ListedStand, StandDetails }
import ./entries { EntryIdField, fixed_key }
import ./layout { Field, FormButtons }

pub view NewStandDialog(on.close) {
  var draft = Draft<StandDetails>.blank()

  <dialog.Dialog aria-label="New stand" on.close={on.close()}>
    <h2>"New stand"</h2>
    <form
      edits={edit @draft}
      key={fixed_key}
      on.submit={
        id = await Server.stands.add(form)
        router.push("/manage/stands/{id}")
      }
    >
      <StandFields stand={edit @draft}/>
      <EntryIdField/>
      <FormButtons label="Add stand" on.cancel={on.close()}/>
    </form>
  </dialog.Dialog>
}

pub view StandDialog(stand: ListedStand, on.close) {
  var draft = Draft.of(stand.details)

  <dialog.Dialog aria-label="Edit this stand" on.close={on.close()}>
    <h2>"Edit this stand"</h2>
    <form
      edits={edit @draft}
      key={stand.id}
      on.submit={
        await Server.stands.update(stand.id, form)
        await on.close()
      }
    >
      <StandFields stand={edit @draft}/>
      <EntryIdField/>
      <FormButtons label="Save stand" on.cancel={on.close()}/>
    </form>
  </dialog.Dialog>
}

view StandFields(edit stand: Draft<StandDetails>) {
  <Field label="Name" value={edit @stand.name} required autofocus/>
  <Field label="Behind section" value={edit @stand.section} inputmode="numeric" required/>
  <label>
    <input type="checkbox" role="switch" checked={edit @stand.is_open}/>
    "Open for new orders"
  </label>
}

pub view SectionsDialog(ring: Ring, on.close) {
  var draft = Draft.of(ring)

  <dialog.Dialog aria-label="Seating sections" on.close={on.close()}>
    <h2>"Seating sections"</h2>
    <p class="muted">"They go clockwise round the concourse, and the last is next to the first."</p>
    <form
      edits={edit @draft}
      key={fixed_key}
      on.submit={
        await Server.stands.renumber(form)
        await on.close()
      }
    >
      <Field label="First section" value={edit @draft.first} inputmode="numeric" required/>
      <Field label="Last section" value={edit @draft.last} inputmode="numeric" required/>
      <EntryIdField/>
      <FormButtons label="Save sections" on.cancel={on.close()}/>
    </form>
  </dialog.Dialog>
}
