// The two ways in which a worker finishes a pickup.
import calls
import icons { Icon }
import widgets/dialog
import widgets/menus { Menu, MenuItem }
import widgets/toasts
import ../../share/plan { Line }
import ../../share/status { Payment }
import ../../src/counter { Digits, Ticket }
import ./directions { Lines }
import ./layout { Field, FormButtons }
import ./merchandise { dollars }

pub view HandoverDialog(ticket: Ticket, on.close) {
  live due = dollars(plan.total(ticket.lines))

  fn hand_over(code: Digits, payment: Payment) {
    match await Server.counter.hand_over(ticket.id, code, payment) {
      :collected => toasts.show("Order {ticket.tag} is collected.", kind: :success)
      :wrong_code(tries_left) => fail calls.invalid(wrong_code(tries_left), field: "code")
    }

    await on.close()
  }

  <dialog.Dialog aria-label="Handover" on.close={on.close()}>
    <h2>"Order {ticket.tag} for {ticket.fan_name}"</h2>
    if not ticket.status.is_open() {
      <p role="alert" class="alert warning">"This pickup is finished. {ticket.status.detail()}."</p>
    } else if ticket.is_locked {
      <p role="alert" class="alert warning">"The code is locked. Ask the fan to get a new one."</p>
    }
    // allow(unchecked-edit): the form starts blank, and a pickup's goods and price never change.
    <form class="handover" data-never-store="" on.submit={await hand_over(form)}>
      <Lines lines={ticket.lines}/>
      <p class="total"><span>"To pay"</span><span class="number">{@due}</span></p>
      <Field
        label="The fan's code"
        name="code"
        inputmode="numeric"
        autocomplete="off"
        required
        autofocus
      />
      <fieldset class="payment">
        <legend>"How did they pay?"</legend>
        <label><input type="radio" name="payment" value="card" required/>"Card"</label>
        <label><input type="radio" name="payment" value="cash" required/>"Cash"</label>
      </fieldset>
      <FormButtons label="Mark collected" on.cancel={on.close()}/>
    </form>
  </dialog.Dialog>
}

fn wrong_code(tries_left: Int) -> Text {
  if tries_left == 0 { return "That's the wrong code, and it was the last try." }
  "That's the wrong code. {tries_left.with_noun("try", "tries")} left."
}

pub view CancelMenu(ticket: Ticket) {
  fn cancel_no_show() {
    if await agrees(ticket, "Its goods go back on sale.") {
      await Server.counter.cancel_no_show(ticket.id)
    }
  }

  fn cancel_unprepared() {
    if await agrees(ticket, "Its goods go back on sale.") {
      await Server.counter.cancel_unprepared(ticket.id)
    }
  }

  fn cancel_missing(line: Line) {
    if await agrees(
      ticket,
      "This stand stops offering {line.label()} until a manager recounts it.",
    ) {
      await Server.counter.cancel_missing(ticket.id, line.sku)
    }
  }

  <Menu class="ghost icon" aria-label="Problem with {ticket.tag}">
    view label() { <Icon name={icons.ellipsis}/> }
    if ticket.status is :ready {
      <MenuItem on.click={await cancel_no_show()}>"Nobody came for it"</MenuItem>
    } else {
      <MenuItem on.click={await cancel_unprepared()}>"We can't prepare it"</MenuItem>
    }
    for line in ticket.lines {
      <MenuItem on.click={await cancel_missing(line)}>"Can't find {line.label()}"</MenuItem>
    }
  </Menu>
}

fn agrees(ticket: Ticket, detail: Str) -> Bool {
  question = "Cancel {ticket.fan_name}'s pickup?"
  await dialog.confirm(
    question,
    detail: detail,
    accept: "Cancel it",
    decline: "Keep it",
    is_destructive: true,
  )
}
