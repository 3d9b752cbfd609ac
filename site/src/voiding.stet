// How a sale is voided, from the till or from the manager's list.
import locale
import widgets/dialog
import widgets/toasts
import ../../src/sales { SaleRow }
import ./merchandise { dollars }

// This is a button until the sale is voided, and then says who did that.
pub view VoidButton(sold: SaleRow) {
  fn void() {
    if not await dialog.confirm(
      "Void this {dollars(sold.total)} {sold.payment.label} sale?",
      detail: "{sold.worker_name} sold {sold.items} on {locale.date_time(sold.sold_at)}. A void can't be undone.",
      accept: "Void it",
      decline: "Keep it",
      is_destructive: true,
    ) {
      return
    }

    unchanged = await Server.sales.void(sold.id)
    if unchanged.is_empty() {
      toasts.show("The sale is voided, and its goods are back on the counts.", kind: :success)
    } else {
      toasts.show("The sale is voided. {staying(unchanged)}", kind: :warning, duration: 0s)
    }
  }

  if sold.voided_by is some(name) {
    <span class="badge danger">"Voided by {name}"</span>
  } else {
    <button aria-label="Void {sold.items}" on.click={await void()}>"Void"</button>
  }
}

fn staying(items: [Text]) -> Text {
  if items.size == 1 {
    "The count of {items[0]} stays as it is."
  } else {
    "The counts of {locale.list(items)} stay as they are."
  }
}
