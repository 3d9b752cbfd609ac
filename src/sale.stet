// A sale is what someone who walked up bought over the counter. Its stand owns its row.
import server/private_rows { Private }
import server/store
import ../share/goods { Sku }
import ../share/plan { Line }
import ../share/status { Payment }

pub data Sale {
  worker_id: Text,
  lines: List<Line>,
  payment: Payment,
  sold_at: Moment,

  // How often each item's shelf had been recounted by then. Times couldn't tell a recount that came
  // later from one in the same instant.
  recounts: List<(Sku, Int)>,
  voided: Void? = none,
}

// `returned` has the lines that went back on the counts.
pub data Void { user_id: Text, at: Moment, returned: List<Line> }

pub data SaleIndexes { stand: store.Index<Text>, sold_at_stand: store.Index<(Text, Moment)> }

pub SaleIndexes is store.Indexes<Text, Private<Sale>> {
  fn add_keys(edit self, _id: Text, stored: Private<Sale>) {
    @stand.add(stored.owner)
    @sold_at_stand.add((stored.owner, stored.read_for_index(@stand).sold_at))
  }
}
