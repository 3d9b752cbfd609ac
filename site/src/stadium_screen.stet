// The manager's first screen, which has every stand on a map and in a list.
import ../../share/ring { Ring }
import ../../src/stands { ListedStand }
import ./layout { Office }
import ./ring_map { Pin, RingMap }
import ./stadium_forms { NewStandDialog, SectionsDialog }
import ../../src/sample

view StadiumScreen() at "/manage" in Office {
  live stadium = await Server.stands.stadium()
  var is_adding = false
  var is_renumbering = false

  <title>"Stadium"</title>
  <header>
    <hgroup>
      <h1>"Stadium"</h1>
      <p>"Sections {@stadium.ring.first} to {@stadium.ring.last}"</p>
    </hgroup>
    <button on.click={@is_renumbering = true}>"Change sections"</button>
    <button class="primary" on.click={@is_adding = true}>"Add a stand"</button>
  </header>
  if @stadium.stands.is_empty() { <FirstSteps/> }
  <div class="halves">
    <StandsMap ring={@stadium.ring} listed={@stadium.stands}/>
    <ul class="list stands">
      for i, stand in @stadium.stands { <StandRow number={i + 1} stand={stand}/> }
    </ul>
  </div>
  if @is_adding { <NewStandDialog on.close={@is_adding = false}/> }
  if @is_renumbering {
    <SectionsDialog ring={@stadium.ring} on.close={@is_renumbering = false}/>
  }
}

view FirstSteps() {
  <div class="empty">
    <p>
      "Set your sections, add your stands and products, and then count the stock at each stand."
    </p>
    <button on.click={await Server.sample.load()}>"Load a sample stadium"</button>
  </div>
}

view StandsMap(ring: Ring, listed: [ListedStand]) {
  <div>
    <RingMap ring={ring} label="The stands around the concourse">
      for i, stand in listed {
        section = stand.details.section
        <Pin
          ring={ring}
          section={section}
          mark="{i + 1}"
          name={stand.details.name}
          crowd={listed[..i].count(other => other.details.section == section)}
          is_faint={not stand.details.is_open}
        />
      }
    </RingMap>
  </div>
}

view StandRow(number: Int, stand: ListedStand) {
  <li>
    <span class="marker" class.faint={not stand.details.is_open}>"{number}"</span>
    <div>
      <a href="/manage/stands/{stand.id}">{stand.details.name}</a>
      <small>"Section {stand.details.section}"</small>
    </div>
    if not stand.details.is_open { <span class="badge">"Closed"</span> }
  </li>
}
