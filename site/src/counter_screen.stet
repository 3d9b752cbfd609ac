// A worker's board, with their own stand's pickups.
import icons { Icon }
import locale
import text_search
import widgets/relative_time { RelativeTime }
import ../../share/plan
import ../../src/counter { Ticket }
import ./counter_actions { CancelMenu, HandoverDialog }
import ./directions { Lines }
import ./layout { Shell }
import ./merchandise { dollars }
import ./status_badge { StatusBadge }

view CounterScreen() at "/counter" in Shell {
  live board = await Server.counter.board()
  var search = ""
  var serving_id: Text? = none
  live found = @board.open.filter(ticket => matches(ticket, @search))

  // The dialog stays if its pickup is finished meanwhile, so that it can say so.
  live serving = (@board.open + @board.finished).first_where(ticket => ticket.id == @serving_id)

  <title>"Counter"</title>
  <header>
    <hgroup>
      <h1>{@board.stand_name}</h1>
      <p>
        "Behind section {@board.section}" if not @board.is_open { " · Closed to new orders" }
      </p>
    </hgroup>
    <input
      type="search"
      aria-label="Find a pickup"
      placeholder="Name or order"
      value={edit @search}
    />
  </header>
  <div class="board">
    <Lane title="To set aside" tickets={@found.filter(it => it.status is :waiting)}/>
    <Lane
      title="Ready for the fan"
      tickets={@found.filter(it => it.status is :ready)}
      on.serve={@serving_id = value}
    />
  </div>
  if not @board.to_put_back.is_empty() {
    <section>
      <h2>"To put back"</h2>
      <ul class="list put-back">
        for ticket in @board.to_put_back if matches(ticket, @search) {
          <PutBackRow ticket={ticket}/>
        }
      </ul>
    </section>
  }
  if not @board.finished.is_empty() {
    <section>
      <h2>"Just finished"</h2>
      <ul class="list finished">
        for ticket in @board.finished if matches(ticket, @search) {
          <FinishedRow ticket={ticket} needs_put_back={@board.to_put_back.has(ticket)}/>
        }
      </ul>
    </section>
  }
  if @serving is some(ticket) {
    <HandoverDialog key={ticket.id} ticket={ticket} on.close={@serving_id = none}/>
  }
}

fn matches(ticket: Ticket, search: Str) -> Bool {
  text_search.contains("{ticket.tag} {ticket.fan_name}", search.trim())
}

view Lane(title: Str, tickets: [Ticket], on.serve: Text) {
  <div class="lane stack">
    <h2>"{title} ({tickets.size})"</h2>
    if tickets.is_empty() { <p class="empty">"Nothing here right now."</p> }
    for ticket in tickets {
      <TicketCard ticket={ticket} on.serve={on.serve(ticket.id)}/>
    }
  </div>
}

view TicketCard(ticket: Ticket, on.serve) {
  <article class="card stack">
    <div class="stop-heading">
      <strong class="tag">{ticket.tag}</strong>
      <div>
        <h3>{ticket.fan_name}</h3>
        <p class="muted">
          "Section {ticket.seat} · " <RelativeTime at={ticket.placed_at} is_past={true}/>
        </p>
      </div>
      <CancelMenu ticket={ticket}/>
    </div>
    <Lines lines={ticket.lines}/>
    if ticket.status is :waiting {
      <button
        aria-label="Set aside {ticket.tag}"
        on.click={await Server.counter.set_aside(ticket.id)}
      >
        <Icon name={icons.package_check}/>
        "It's set aside"
      </button>
    } else {
      <button class="primary" aria-label="Hand over {ticket.tag}" on.click={on.serve()}>
        "Hand over · {dollars(plan.total(ticket.lines))}"
      </button>
    }
  </article>
}

view PutBackRow(ticket: Ticket) {
  <li>
    <strong class="tag">{ticket.tag}</strong>
    <div>"{ticket.fan_name} · {plan.summary(ticket.lines)}"</div>
    <button aria-label="Put back {ticket.tag}" on.click={await Server.counter.put_back(ticket.id)}>
      "It's put back"
    </button>
  </li>
}

view FinishedRow(ticket: Ticket, needs_put_back: Bool) {
  <li>
    <strong class="tag">{ticket.tag}</strong>
    <div>
      "{ticket.fan_name} · {plan.summary(ticket.lines)}"
      <small>"{locale.moment_time(ticket.status_at)} · {ending(ticket, needs_put_back)}"</small>
    </div>
    <StatusBadge of={ticket.status}/>
  </li>
}

fn ending(ticket: Ticket, needs_put_back: Bool) -> Text {
  if ticket.status is :collected(_) {
    "{ticket.status.detail()}, {dollars(plan.total(ticket.lines))}"
  } else if needs_put_back {
    "{ticket.status.detail()}. Put back anything that was set aside."
  } else {
    ticket.status.detail()
  }
}
