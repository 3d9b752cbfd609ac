// The manager's table of pickups, from which those that were never collected can be canceled.
import locale
import extra/data_table { DataTable, column }
import widgets/dialog
import widgets/toasts
import ../../src/all_pickups { PickupRow }
import ./layout { Office }
import ./merchandise { dollars }
import ./status_badge { StatusBadge }

view PickupsScreen() at "/manage/pickups" in Office {
  live rows = await Server.all_pickups.list()
  live columns = [
    column("tag", "Order"),
    column("fan_name", "Fan"),
    column("stand_name", "Stand", filter: true),
    column("items", "Items", sortable: false, cell_class: "wrap"),
    column("total", "Total"),
    column("placed_at", "Ordered"),
    column("stage", "Status", filter: true),
  ]
  live pickups =
    data_table.table(@rows, row => row.id, @columns, default_sort: "-placed_at", selectable: true)
  live chosen = @pickups.selected_rows().filter(row => row.status.is_open()).map(row => row.id)

  fn cancel(ids: List<Text>) {
    question = "Cancel {ids.size.with_noun("pickup", "pickups")}?"
    detail = "Their goods go back on sale."
    if await dialog.confirm(
      question,
      detail: detail,
      accept: "Yes, cancel",
      decline: "Go back",
      is_destructive: true,
    ) {
      count = await Server.all_pickups.cancel(ids)
      toasts.show("Canceled {count.with_noun("pickup", "pickups")}.")
      @pickups.clear_selection()
    }
  }

  <title>"Pickups"</title>
  <hgroup>
    <h1>"Pickups"</h1><p>"All that are open, and the latest 500 that are finished."</p>
  </hgroup>
  <DataTable table={@pickups} label="Pickups" empty="Nobody has ordered yet.">
    view cell(row, field) {
      match field {
        "total" => "{dollars(row.total)}"
        "placed_at" => "{locale.date_time(row.placed_at)}"
        "stage" => <Stage row={row}/>
        else => "{@pickups.cell_text(row, field)}"
      }
    }
    view buttons() {
      if not @chosen.is_empty() {
        <button class="danger" on.click={await cancel(@chosen)}>
          "Cancel {@chosen.size} open"
        </button>
      }
    }
  </DataTable>
}

view Stage(row: PickupRow) {
  <StatusBadge of={row.status}/>
  if not row.status.is_open() { " " <small class="muted">{row.status.detail()}</small> }
}
