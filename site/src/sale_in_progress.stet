// The sale that a worker is entering at the till. It outlasts the screen, so that they can serve a
// pickup in the middle of it.
import ../../share/bag { Quantity }
import ../../share/entry_id { EntryId }
import ../../share/goods { Sku }
import ../../share/plan { Line }
import ../../share/status { Payment }
import ./entries { new_entry_id }

pub var picked: List<Line> = []
pub var payment: Payment? = none

// A sentence about the sale that was just recorded, until the next one's first pick.
pub var receipt = ""

pub fn quantity_of(sku: Sku) -> Int {
  @picked.first_where(line => line.sku == sku)?.quantity else 0
}

// A quantity of 0 takes the item out. Cash or card goes with the last pick.
pub fn set_quantity(line: Line, count: Int) {
  var lines = copy @picked
  match (lines.find_where(it => it.sku == line.sku), Quantity.of(count)) {
    (some(at), some(quantity)) => lines[at].quantity = quantity
    (none, some(quantity)) => lines.push(Line { ..line, quantity })
    (_, none) => lines.retain(it => it.sku != line.sku)
  }

  enter(lines, if lines.is_empty() { none } else { @payment })
  @receipt = ""
}

pub fn choose(paid_by: Payment) { enter(@picked, paid_by) }

pub fn finish(sentence: Str) {
  enter([], none)
  @receipt = sentence
}

// ## Telling a repeat from a new sale

// The latest try, for as long as a press may repeat it.
data SentSale { entry_id: EntryId, lines: List<Line>, payment: Payment? }

var sent: SentSale? = none

// A press has the last try's id if it sends the same lines, and otherwise begins a new try.
pub fn id_to_send(lines: [Line]) -> EntryId {
  if @sent is some(earlier) and earlier.lines == lines { return earlier.entry_id }
  entry_id = new_entry_id()
  @sent = SentSale { entry_id, lines, payment: @payment }
  entry_id
}

// Every edit comes through here, and forgets a try as soon as any of it is no longer entered. So
// entering the same again makes a new sale.
fn enter(take lines: List<Line>, paid_by: Payment?) {
  (@picked, @payment) = (lines, paid_by)
  if @sent is some(earlier) and not is_still_entered(earlier) { @sent = none }
}

fn is_still_entered(earlier: SentSale) -> Bool {
  earlier.payment == @payment and earlier.lines.all(it => quantity_of(it.sku) >= it.quantity)
}
