# Nearest Stand

Fans order team merchandise from their seats, and are sent to the closest stand that has all of it, or else to the pair with the shortest walk. The stand's workers set it aside, and hand it over when the fan gives a code and pays. They also sell to people who walk up, at a till. A manager lists the stands, products and stock, moves stock between stands, and posts the workers.

    stet build
    SMTP=log ADMIN_EMAIL=you@example.com ADMIN_PASSWORD=a-password tmp/main

Open http://127.0.0.1:8080, sign in with those, and choose Manage and then "Load a sample stadium". To try the counter and the till, post yourself to a stand under People. Anyone can join as a fan, with a code that's mailed to them, which `SMTP=log` prints. `stet test` runs the tests, which need Node 22.15 or later. `slow/full_house.py tmp/main` takes a few minutes, and isn't among them.

NOTES.md has the rules. In the code, start at src/routing.stet, which chooses the stands, src/state.stet, which has the data and its rules, and src/access.stet, which says who sees what. src/till.stet and src/sales.stet make and void walk-up sales, and src/moves.stet moves stock. share/entry_id.stet says how a new request is told from a repeat. src/holds.stet, src/fair_plan.stet and src/privacy.stet state much of what's proved. The page is in site/, and share/ is for both sides.

## Goods that are tied up
A hold doesn't run out by itself. One account can have 3 orders open, each with up to 10 of each of 12 items. So it can tie up 360 pieces, and up to 30 of any one item, for free and from anywhere. Anyone with another email address can do it again.

To free them, a manager opens Manage and then Pickups, ticks that fan's pickups, and cancels them. The goods go on sale at once. Disabling the account under People stops it from ordering again, but frees nothing by itself.

## If a reply is lost
A fan's device remembers the bag that it sent, so after a reload, or in another tab, the shop and the bag tell them of its order, and it can't be reserved twice. That works only in the same browser, and only while that keeps the site's data. On another device they have a separate bag, and have to look under Orders.

The till remembers a sale only until it's reloaded, and its picks go then too. So after a reload, look under "Recent sales" before picking them again.

## Known limits
- A disabled or demoted manager's invitations still work, so withdraw them under People.
- After a lost reply, a visit to Counter empties the till.
- A new price doesn't stop a sale if it came while the worker was on another screen. The total shown is right.
- A long unbroken name makes the counter wider than a phone.
- The searches on Sales and Pickups don't find "$40.00" as it's shown, nor does Sales find a time.
- Pickups has only the latest 500 that are finished, and doesn't tell apart fans of the same name.

## How sure each rule is
The proofs are about the server, and not about what the page shows or sends. They take the store's tables and the sign-in on trust, and say nothing of a call that panics. Unless a line says so, they don't promise that a proper request is accepted, or that a list is complete. Those are only tested.

**Proved of every change to the data,** including any kind that's added later

Stock:
- Goods are never promised twice: a stand's open pickups never add up to more than its count of an item. So nothing that's held for a fan is sold at a till, or moved to another stand.
- A count changes by just what's handed over, sold, given back by a void or moved, unless a manager recounts that item at that stand.
- Only a stand's workers report an item missing there, and the report stays until a manager recounts it.
- Those two rules have two exceptions: removing a stand along with its stock, and filling an empty stadium, as the sample does. And it's only tested that nothing but the stock form's save is taken for a recount.
- Only a manager moves stock. A move is of a listed item, between two different stands, and takes as many from one count as it adds to the other. Its record is never changed or removed.

Pickups:
- A new pickup is in the name of the fan who ordered it, and has a code, which only they set. It's at an open stand, of goods that are on sale and not waiting for a recount, at today's prices.
- Its goods, prices, stand and fan never change. Once it's collected or canceled, nothing about it changes, except that a canceled bag is marked put back.
- Only its stand's workers set it aside and hand it over. Only they, the fan or a manager cancel it.
- It's collected only after it's set aside, only with the fan's code, and never once five wrong tries have been counted. That count rises one at a time, and starts again only when the fan gets a different code.
- If it's canceled after being set aside, and only then, it's marked to be put back. Only a worker at its stand clears that mark.
- It's canceled with "Nobody came" only if it's set aside, and with "couldn't prepare it" only if it isn't.

Sales:
- A new sale is in the name of a worker at its stand, which is open. It has 1 to 12 lines, of goods that are on sale and not waiting for a recount, at today's prices.
- Its goods, prices, payment, stand, worker and time never change, and it's never removed.
- It's voided at most once: by a manager, or by a worker at its stand while it's less than 15 minutes old.
- A void gives back all its goods, except an item that has been recounted there since the sale, or a size that the product no longer has. Only a manager recounts, and no recount is forgotten. That whoever voids is told what stayed is only tested.

The stadium:
- Only a manager changes the sections, stands, products or who works where.
- Every stand is on the ring. One with open pickups doesn't move, and one that has had a pickup or a sale isn't removed.

**Proved of placing an order**

These cover "Reserve it". What the bag shows before that, whether it's a stand or "sold out", is only tested. If it shows the wrong stands, the order is refused.
- Distance is the shorter way round the ring, and the next section along a route is one step nearer.
- The fan goes to the nearest open stand that can spare everything. An order is split only if there's no such stand, and then between the pair with the shortest walk there and back, nearer stand first. Ties go to the lower sections.
- The stops add up to just what was asked for. Each becomes one pickup, with the stand, goods and prices that the page sent.
- A new order's id is one that no earlier order has, and is the one that's worked out for its bag. So two requests with that id never both succeed. That every try at a bag gets the same id is only tested.
- The search for stands gives up on a proper bag only if no stand or pair could fill it.

**Proved of a sale, a move and a count**

These cover one request. That a repeated one isn't saved twice, and that a late count is stopped, are only tested.
- A sale has the stand, goods, prices and payment that the till sent, and takes only goods that were free.
- A move lowers the first count and raises the second by just the number that was entered, so the stadium's total stays. It changes no other count, report, pickup or sale, and isn't taken for a recount. That it leaves room under 99,999 for voids is only tested.
- Saving one product's counts at a stand touches only the sizes that are confirmed, or whose number differs from the saved one. Any count that it changes becomes what was entered. That each such size is then saved and offered again is only tested.

**Proved of codes, and of who sees what.** This covers today's queries, and a new one has to be added to src/privacy.stet.
- If a pickup is set aside and isn't locked, the right code collects it, and each wrong one is counted.
- No reply or refusal gives away someone else's code, unless a worker guesses it. That covers every query but the list of people, and all six things that a worker can do to a pickup. It leaves out other changes, such as orders, sales, voids and moves, and how long a reply takes. Nor does anything stop new code from checking guesses without counting them.
- The pickups in a fan's orders are their own. The pickups on a worker's counter and the sales on their till are their stand's, and someone who works nowhere gets no list of sales.
- Apart from the store's indexes, only the functions that src/main.stet lists can read a saved pickup, code or sale. That no other reply tells an outsider about a pickup or a sale is only tested.

**Checked on every save,** which is refused if it would break one
- Only a manager sets someone else's name.
- A fan adds at most 100 pickups in 24 hours, and a new one's tag differs from those of its stand's other open pickups and bags to put back.
- The rules that are proved of every change are checked too. The check on holds uses the store's own totals, and not the planner's count.
- The proofs are about changes. Rows that another release saved are only checked, at the start, for holds and for stands being on the ring.

**Only tested**
- The shop, a quote and the stock sheet take what's held from the store's totals. An order counts the pickups again, and is refused if its plan differs from the quote. That count took about 1 ms with 5,000 open pickups of the item.
- That the nearer stand of a pair supplies all that it can is proved only of the function that works out the shares. Whole plans are compared with a slow search, on generated rings and stadiums.
- Proper requests are accepted, and the lists and takings are right. The server is compared with a plain model through generated days of orders, handovers, wrong codes, cancellations, bags put back, sales, voids, moves, recounts, closures, price changes and restarts.
- A stand's count of workers has just those who can sign in.
- Codes are drawn evenly from all 10,000.
- A count or confirmation that was entered before a handover, a sale, a void, a move, a recount or a report of its product is never saved at the first press. That's tried on generated days, and after Back, a reload and a closed tab.
- A sale's payment was chosen for that sale, through generated taps at the till.
- No other route shows a code, or another person's pickup or email address. Anyone can see how many of an item are free.
- Races, lost replies and crashes never order or hand over twice, or allow a sixth guess. Races never oversell, and a sale or a move that's sent again after a lost reply is recorded once. Of two moves that want the same goods, just one succeeds. Each race is tried in only a few orders of its tasks.
- After a lost reply, a sale, a move or a count that's entered afresh is saved as a new one, and a fan is led to their order.
- "Older" and "Newer" reach every sale.
- The rest of NOTES.md's "Other rules", and everything that the page shows.
- The screens' queries stay quick after 5,000 fans have each canceled 50 orders, with 500 bags to put back, 1,000 new sales and 20,000 moves, in slow/full_house.py. The list of bags has no limit, and with 20,000 of the largest at one stand, its counter's query took 1.2 s. Nor has a till's list of sales. With 17,000 at one stand in 15 minutes, that took 112 ms, and the overview 26 ms. By hand, with 20,000 accounts, 30 stands, 5,000 pages following changes and 20 orders a second, a quote and its order took about 6 ms. Nothing larger has been tried.

## Parts that were left out
Products are drawn, so there are no `uploads`. Stock is counted in small forms and not in data_table's `grid`, since those ask what to keep if a sale changes a count meanwhile. The till's recent sales are a plain list like the counter's, and not a data_table. "Older" and "Newer" aren't its `pagination`, since each new sale would shift numbered pages. "Move stock" has plain selects and no `combobox`, since its lists are short. The map fits a phone, so it isn't `zoomable`. The manager's sections are links with their own addresses, and not `tabs`.

## Putting it online
Stet's pages are experimental, and `stet doc KNOWN.pages` lists their known bugs.

For a hosting service, run `stet release --verify --target x86_64-linux-gnu` and then `stet deploy docker`, which adds a Dockerfile and out/backup. Ship everything in out/, and give it these settings. `stet doc DEPLOY BACKUPS` has the rest.
- HOST=0.0.0.0 serves other machines, and PORT is 8080 by default. HOSTS lists the names that people call it by, separated by commas, such as notes.example.com or a router's nas.lan or nas.fritz.box. The server refuses any other, apart from an address or a local name such as localhost.
- STET_BEHIND_PROXY=https says that a proxy in front of it handles TLS. With no proxy, as on a local network, set it to `none`. Passwords and cookies then travel unencrypted.
- STET_MEMORY is its memory limit, which is otherwise the machine's. That also sets how many open pages can follow changes at once, which was 5,625 at 4G. Any more wait their turn.
- DATA is the folder that it saves in, which has to be on a disk that lasts. After the first start, set DATA_THERE=1, so that it won't start empty if that disk is missing. Back it up with `out/backup --from FOLDER --to NEW_FOLDER`, and never with cp.
- ADMIN_EMAIL and ADMIN_PASSWORD add a manager. Use an address that's yours, since its mail can reset the password. If no manager can sign in, a new address adds another. Managers can demote or disable each other.
- SMTP is the mail relay's HOST:PORT, and SMTP_LOGIN is user:password@HOST if it needs a login. MAIL_FROM is the sender's address, and SITE_URL is where a mail's links lead.
