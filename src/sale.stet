// A sale is what someone who walked up bought over the counter. Its stand owns its row.
import server/private_rows { Private }
import server/store
import ../share/goods { Sku }
import ../share/plan { Line }
import ../share/status { Payment }
import ./shelf { ShelfKey, shelf_key }

pub data Sale {
  worker_id: Text,
  lines: List<Line>,
  payment: Payment,
  sold_at: Moment,

  // How often each item's shelf had been recounted by then. Times couldn't tell a recount that came
  // later from one in the same instant.
  recounts: List<(Sku, Int)>,
  voided: Void? = none,
}

// `returned` has the lines that went back on the counts.
pub data Void { user_id: Text, at: Moment, returned: List<Line> }

// `voidable` adds up the goods in sales that aren't voided, by their shelf and its `recounts` then.
// A sale is an event at each of its shelves, and its void is another, whatever that gives back.
pub data SaleIndexes {
  stand: store.Index<Text>,
  sold_at_stand: store.Index<(Text, Moment)>,
  voidable: store.Index<(ShelfKey, Int)>,
  shelf_events: store.Index<ShelfKey>,
}

pub SaleIndexes is store.Indexes<Text, Private<Sale>> {
  fn add_keys(edit self, _id: Text, stored: Private<Sale>) {
    claim @stand.has(stored.owner)

    sold = stored.read_for_index(@stand)
    @stand.add(stored.owner)
    @sold_at_stand.add((stored.owner, sold.sold_at))
    events: Size = if sold.voided is none { 1 } else { 2 }
    for line in sold.lines {
      @shelf_events.add_amount(shelf_key(stored.owner, line.sku), events)
    }

    if sold.voided is not none { return }
    for (sku, recounts) in sold.recounts {
      quantity = sold.lines.filter(line => line.sku == sku).sum(line => Int(line.quantity))
      @voidable.add_amount((shelf_key(stored.owner, sku), recounts), quantity)
    }
  }
}
