// The manager's table of walk-up sales, from which any can be voided.
import locale
import router
import extra/data_table { DataTable, column }
import ../../src/sales
import ./layout { Office }
import ./merchandise { dollars }
import ./voiding { VoidButton }

view SalesScreen(before: Text = "") at "/manage/sales" in Office {
  live found = await Server.sales.latest(before: before)
  live columns = [
    column("sold_at", "Time"),
    column("stand_name", "Stand", filter: true),
    column("worker_name", "Worker"),
    column("items", "Goods", sortable: false, cell_class: "wrap"),
    column("total", "Total"),
    column("payment", "Payment", filter: true),
    column("voided_by", "Voided"),
  ]
  live listed = data_table.table(@found.rows, row => row.id, @columns)

  // The search and the filters stay, so that a manager can look further back for the same thing.
  task start_at_top {
    restart on before

    @listed.show(@listed.shown_query.with_page(1))
  }

  <title>"Sales"</title>
  <header>
    <hgroup>
      <h1>"Sales"</h1>
      <p>
        if before.is_empty() { "The latest 500" } else { "Older sales" }
        " to people who walked up, newest first. The search and filters cover only the 500 that you're on."
      </p>
    </hgroup>
    <StepButton label="Newer" before={@found.newer}/>
    <StepButton label="Older" before={@found.older}/>
  </header>
  <DataTable table={@listed} label="Sales" empty="Nothing has been sold over the counter yet.">
    view cell(row, field) {
      match field {
        "sold_at" => "{locale.date_time(row.sold_at)}"
        "total" => "{dollars(row.total)}"
        "voided_by" => <VoidButton sold={row}/>
        else => "{@listed.cell_text(row, field)}"
      }
    }
  </DataTable>
}

view StepButton(label: Str, before: Text?) {
  fn step() {
    id = before else return
    if id.is_empty() {
      router.push("/manage/sales")
    } else {
      router.push("/manage/sales?before={id}")
    }
  }

  <button disabled={before is none} on.click={step()}>{label}</button>
}
