// The manager's table of walk-up sales, from which any can be voided.
import locale
import extra/data_table { DataTable, column }
import ../../src/sales
import ./layout { Office }
import ./merchandise { dollars }
import ./voiding { VoidButton }

view SalesScreen() at "/manage/sales" in Office {
  live rows = await Server.sales.latest()
  live columns = [
    column("sold_at", "Time"),
    column("stand_name", "Stand", filter: true),
    column("worker_name", "Worker"),
    column("items", "Goods", sortable: false, cell_class: "wrap"),
    column("total", "Total"),
    column("payment", "Payment", filter: true),
    column("voided_by", "Voided"),
  ]
  live listed = data_table.table(@rows, row => row.id, @columns)

  <title>"Sales"</title>
  <hgroup><h1>"Sales"</h1><p>"The latest 500 to people who walked up, newest first."</p></hgroup>
  <DataTable table={@listed} label="Sales" empty="Nothing has been sold over the counter yet.">
    view cell(row, field) {
      match field {
        "sold_at" => "{locale.date_time(row.sold_at)}"
        "total" => "{dollars(row.total)}"
        "voided_by" => <VoidButton sold={row}/>
        else => "{@listed.cell_text(row, field)}"
      }
    }
  </DataTable>
}
