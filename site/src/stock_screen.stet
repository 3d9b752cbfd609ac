// What every stand has free of every item, for a manager who's deciding what to move or restock.
import extra/data_table { DataTable, column }
import ../../src/products
import ../../src/stock
import ./layout { Office }
import ./move_form { MoveDialog }

view StockScreen() at "/manage/stock" in Office {
  live sheet = await Server.stock.everywhere()
  live listed = await Server.products.list()
  live stand_columns =
    @sheet.stands.map(stand => column(stand.id, stand.details.name, numeric: true, has_data: false))
  live columns = [
    column("product", "Product", filter: true),
    column("size", "Size", sortable: false),
    column("on_hand", "On hand"),
    column("held", "Held"),
  ] + @stand_columns
  live items = data_table.table(@sheet.rows, row => row.id, @columns)
  var is_moving = false

  <title>"Stock"</title>
  <header>
    <hgroup>
      <h1>"Stock"</h1>
      <p>
        "Under each stand is what it has free to promise, in gold if that's running low. Choose a number to change that stand's counts."
      </p>
    </hgroup>
    <button class="primary" on.click={@is_moving = true}>"Move stock"</button>
  </header>
  <DataTable
    table={@items}
    label="Stock"
    empty="There are no products yet."
    class="pin-first"
    cards={false}
  >
    view cell(row, field) {
      if @sheet.stands.find_where(stand => stand.id == field) is some(at) {
        <FreeCount stand_id={field} count={row.free.get(at) else 0}/>
      } else {
        "{@items.cell_text(row, field)}"
      }
    }
  </DataTable>
  if @is_moving {
    <MoveDialog products={@listed} stands={@sheet.stands} on.close={@is_moving = false}/>
  }
}

view FreeCount(stand_id: Str, count: Int) {
  <a
    class="free-count"
    class.out={count == 0}
    class.low={0 < count <= 3}
    href="/manage/stands/{stand_id}"
  >
    "{count}"
  </a>
}
