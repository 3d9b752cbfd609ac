// The manager's first screen, which has every stand on a map and in a table.
import locale
import extra/data_table { column }
import ../../share/ring { Ring }
import ../../src/overview { StandReport }
import ../../src/sample
import ./layout { Office }
import ./merchandise { dollars }
import ./ring_map { Pin, RingMap }
import ./stadium_forms { NewStandDialog, SectionsDialog }

view StadiumScreen() at "/manage" in Office {
  live today = await Server.overview.today()
  var is_adding = false
  var is_renumbering = false

  <title>"Stadium"</title>
  <header>
    <hgroup>
      <h1>"Stadium"</h1>
      <p>"Sections {@today.ring.first} to {@today.ring.last}"</p>
    </hgroup>
    <button on.click={@is_renumbering = true}>"Change sections"</button>
    <button class="primary" on.click={@is_adding = true}>"Add a stand"</button>
  </header>
  if @today.reports.is_empty() { <FirstSteps/> } else { <Totals reports={@today.reports}/> }
  <Warnings reports={@today.reports}/>
  <div class="overview">
    <StandsMap ring={@today.ring} reports={@today.reports}/>
    <StandsTable reports={@today.reports}/>
  </div>
  if @is_adding { <NewStandDialog on.close={@is_adding = false}/> }
  if @is_renumbering {
    <SectionsDialog ring={@today.ring} on.close={@is_renumbering = false}/>
  }
}

view FirstSteps() {
  <div class="empty">
    <p>
      "Set your sections, add your stands and products, and then count the stock at each stand."
    </p>
    <button on.click={await Server.sample.load()}>"Load a sample stadium"</button>
  </div>
}

view Totals(reports: [StandReport]) {
  <dl class="stats">
    <div><dt>"To set aside"</dt><dd>"{reports.sum(it => it.waiting)}"</dd></div>
    <div><dt>"Ready for fans"</dt><dd>"{reports.sum(it => it.ready)}"</dd></div>
    <div><dt>"Collected, last 24 hours"</dt><dd>"{reports.sum(it => it.collected)}"</dd></div>
    <div>
      <dt>"Takings, last 24 hours"</dt><dd>{dollars(reports.sum(it => it.cash + it.card))}</dd>
    </div>
  </dl>
}

view Warnings(reports: [StandReport]) {
  live unstaffed =
    reports.filter(it => it.workers == 0 and (it.is_open or it.waiting + it.ready > 0))

  if not @unstaffed.is_empty() {
    <p class="alert warning">
      <span>
        "Fans can be sent to {locale.list(@unstaffed.map(it => it.name))}, where nobody works. "
        <a href="/manage/people">"Post a worker"</a>
      </span>
    </p>
  }
  for report in reports if not report.to_recount.is_empty() {
    <p class="alert warning">
      <span>
        "{report.name} couldn't find {locale.list(report.to_recount)}. "
        <a href="/manage/stands/{report.id}">"Recount its stock"</a>
      </span>
    </p>
  }
}

view StandsMap(ring: Ring, reports: [StandReport]) {
  <RingMap ring={ring} label="The stands around the concourse">
    for i, report in reports {
      <Pin
        ring={ring}
        section={report.section}
        mark="{i + 1}"
        name={report.name}
        crowd={reports[..i].count(other => other.section == report.section)}
        is_faint={not report.is_open}
      />
    }
  </RingMap>
}

view StandsTable(reports: List<StandReport>) {
  live columns = [
    column("name", "Stand"),
    column("section", "Section"),
    column("workers", "Workers"),
    column("waiting", "Waiting"),
    column("ready", "Ready"),
    column("cash", "Cash"),
    column("card", "Card"),
    column("walk_up", "Walk-up"),
  ]
  live listed = data_table.table(reports, it => it.id, @columns, default_sort: "section")

  <div class="stack">
    <data_table.Table
      table={@listed}
      label="Stands"
      empty="There are no stands yet."
      class="stands"
      cards={false}
    >
      view cell(report, field) {
        match field {
          "name" => <StandLink report={report} number={(reports.find(report) else 0) + 1}/>
          "cash" => "{dollars(report.cash)}"
          "card" => "{dollars(report.card)}"
          "walk_up" => "{dollars(report.walk_up)}"
          else => "{@listed.cell_text(report, field)}"
        }
      }
    </data_table.Table>
    if @listed.page_count > 1 { <data_table.Footer table={@listed}/> }
  </div>
}

view StandLink(report: StandReport, number: Int) {
  <span class="stand-link">
    <span class="marker" class.faint={not report.is_open}>"{number}"</span>
    <a class="row-link" href="/manage/stands/{report.id}">{report.name}</a>
    if not report.is_open { <span class="badge">"Closed"</span> }
  </span>
}
