# Nearest Stand

Fans order team merchandise from their seats, and are sent to the closest stand that has all of it, or else to the pair with the shortest walk. What a stand holds for one order is called a pickup. The stand's workers set it aside, and hand it over when the fan gives a code and pays. They also sell to people who walk up, at a till. A manager lists the stands and products, counts and moves the stock, and posts the workers.

## Take an order from seat to stand
Build the server, and start it with a first manager's account:

    stet build
    SMTP=log ADMIN_EMAIL=you@example.com ADMIN_PASSWORD=a-password tmp/main

Open http://127.0.0.1:8080, and sign in with that address and password. You can then play all three parts yourself.

1. As the manager, choose Manage and then "Load a sample stadium".
2. Choose People, open the "…" menu in your own row, and choose "Post to North Team Store". You now work there too.
3. As a fan, choose Shop, press "Add to bag" under Matchday Scarf, and then "Find my stand".
4. Enter 102 as your section. You're sent to North Team Store, one section away. Press "Reserve it", and note the four-digit code.
5. As the worker, choose Counter, and press "It's set aside" and then "Hand over".
6. Type the code, choose Cash, and press "Mark collected".

Orders now shows the order as Collected, and Manage shows $19.50 in takings.

Real fans choose "Create an account", and confirm it with a code that's mailed to them. With `SMTP=log`, the server prints that mail instead of sending it.

## If goods are tied up
A hold doesn't run out by itself. One account can have 3 orders open, each with up to 10 of each of 12 items. So it can tie up 360 pieces, and up to 30 of any one item, for free and from anywhere. Anyone with another email address can do it again.

To free them, a manager opens Manage and then Pickups, ticks that fan's pickups, and cancels them. Disabling the account under People stops it from ordering again, but frees nothing by itself.

## If a reply is lost
A fan's browser remembers the bag that it sent, so after a reload, or in another tab, the shop and the bag lead them to its order. That works only while the browser keeps the site's data. On another device they have a separate bag, and have to look under Orders.

The till forgets its picks and its last try when it's reloaded. So after a reload, look under "Recent sales" before picking the same goods again.

## Known limits
- A disabled or demoted manager's invitations still work, so withdraw them under People.
- After a lost reply, a visit to Counter empties the till.
- A new price doesn't stop a sale if it came while the worker was on another screen. The total shown is right.
- A long unbroken name makes the counter wider than a phone.
- The searches on Sales and Pickups don't find "$40.00" as it's shown, nor does Sales find a time.
- Pickups has only the latest 500 that are finished, and doesn't tell apart fans of the same name.

## What is proved
The proofs are about the server, and not about what the page shows or sends. They trust Stet's storage and sign-in, and say nothing of a request that crashes. Unless a line says so, they don't promise that a proper request is accepted, or that a list is complete.

### Every change to the data
These are proved of any change, including a kind that's added later. They aren't proved of data that another release saved, which is only checked at the start, for holds and for stands being on the ring.

- Goods are never promised twice: a stand's open pickups never add up to more than its count of an item. So nothing that's held for a fan is sold at a till, or moved to another stand.
- A count changes by just what's handed over, sold, given back by a void or moved, unless a manager recounts that item at that stand.
- Only a stand's workers report an item missing there, and the report stays until a manager recounts it.
- Those two rules have two exceptions: removing a stand along with its stock, and filling an empty stadium, as the sample does.
- Only a manager changes the sections, stands, products or who works where, or recounts or moves stock. No recount or move is forgotten, and no move is changed afterward.
- Every stand is on the ring. One with open pickups doesn't move, and one that has had a pickup or a sale isn't removed.
- A new pickup or sale is at an open stand, of goods that are on sale and not waiting for a recount, at today's prices. Its goods, prices and stand never change, and it's never removed.
- A pickup stays in the name of the fan who ordered it, and has a code that only they set.
- Only its stand's workers set a pickup aside and hand it over. Only they, the fan or a manager cancel it.
- A pickup is collected only after it's set aside, only with the fan's code, and never once five wrong tries have been counted. That count rises one at a time, and starts again only when the fan gets a different code.
- A pickup is canceled with "Nobody came" only if it's set aside, and with "couldn't prepare it" only if it isn't.
- If a pickup is canceled after being set aside, and only then, it's marked to be put back. Only a worker at its stand clears that mark, and nothing else about a collected or canceled pickup ever changes.
- A sale has 1 to 12 lines, and is in the name of a worker at its stand. Its payment, worker and time never change.
- A sale is voided at most once: by a manager, or by a worker at its stand while it's less than 15 minutes old.
- A void gives back all its goods, except an item that has been recounted there since the sale, or a size that the product no longer has.
- A move is of a listed item, between two different stands.

### Placing an order
These cover "Reserve it". What the bag shows before that, whether it's a stand or "sold out", is only tested. If it shows the wrong stands, the order is refused.

- Distance is the shorter way round the ring, and the next section along a route is one step nearer.
- The fan goes to the nearest open stand that can spare everything. An order is split only if there's no such stand, and then between the pair with the shortest walk there and back, nearer stand first. Ties go to the lower sections.
- The stops add up to just what was asked for. Each becomes one pickup, with the stand, goods and prices that the page sent.
- The search for stands gives up on a proper bag only if no stand or pair could fill it.
- Two requests that have the same order id never both succeed. That every try at a bag gets the same id is only tested.

### A sale, a move or a count
Each of these is about one request.

- A sale has the stand, goods, prices and payment that the till sent.
- A move lowers the first count and raises the second by just the number that was entered, so the stadium's total stays. It changes no other count, report, pickup or sale, and isn't taken for a recount.
- Saving one product's counts at a stand touches only the sizes that are confirmed, or whose number differs from the saved one. Any count that it changes becomes what was entered.

### Codes, and who sees what
These cover what today's screens ask the server.

- If a pickup is set aside and isn't locked, the right code collects it, and each wrong one is counted. Nothing stops new code from checking guesses without counting them.
- No reply or refusal gives away someone else's code, unless a worker guesses it. That covers what every screen reads but People, and all six things that a worker can do to a pickup. It leaves out other changes, such as orders, sales, voids and moves, and how long a reply takes.
- The pickups in a fan's orders are their own. The pickups on a worker's counter and the sales on their till are their stand's, and someone who works nowhere gets no list of sales.
- Apart from the storage's own indexes, only the functions that src/main.stet lists can read a saved pickup, code or sale.

## What is checked on every save
The server refuses a change that would break any of the rules under "Every change to the data". It checks these too, which aren't proved:

- Only a manager sets someone else's name.
- A fan adds at most 100 pickups in 24 hours.
- A new pickup's tag is on no other bag at its stand.

## What is only tested
`stet test` runs the tests, which need Node 22.15 or later. They cover everything that the page shows, the rules in NOTES.md that aren't above, and the following.

- Proper requests are accepted, and the lists and takings are right. The server is compared with a plain model through generated days of orders, handovers, wrong codes, cancellations, bags put back, sales, voids, moves, recounts, closures, price changes and restarts.
- The shop, the bag, the till and Stock show what's free from running totals. A request that takes goods counts the pickups again, and only that count is proved.
- The nearer stand of a pair supplies all that it can. That's proved only of the step that works out the shares, so whole plans are compared with a slow search in generated stadiums.
- Each size that a manager changes or confirms is saved and offered again, and nothing else is taken for a recount.
- A late count is never saved at the first press. That's tried on generated days, and after Back, a reload and a closed tab.
- A move leaves room under 99,999 for voids, and whoever voids is told which counts stayed as they were.
- A sale's payment was chosen for that sale, through generated taps at the till.
- Codes are drawn evenly from all 10,000.
- No other reply shows a code, or tells an outsider of a pickup, a sale or an email address. Anyone can see how many of an item are free.
- Races, lost replies and crashes never order or hand over twice, or allow a sixth guess. Races never oversell, and of two moves that want the same goods, just one succeeds. Each race is tried with only a few timings.
- After a lost reply, a sale or a move that's sent again is recorded once, and a sale, move or count that's entered afresh is saved as a new one.
- "Older" and "Newer" reach every sale.

`slow/full_house.py tmp/main` is run by hand, and takes a few minutes. It checks that the screens stay quick after 5,000 fans have each canceled 50 orders, with 500 bags to put back, 1,000 new sales and 20,000 moves. These were also measured by hand, and nothing larger has been tried:

- With 20,000 accounts, 30 stands, 5,000 open pages and 20 orders a second, finding a stand and ordering took about 6 ms. Counting 5,000 open pickups of one item took about 1 ms.
- The list of bags to put back has no limit. With 20,000 of the largest at one stand, its counter took 1.2 s.
- A till's list of sales has no limit either. With 17,000 at one stand in 15 minutes, it took 112 ms, and the manager's overview took 26 ms.

## Reading the code
The server is in src/, the page is in site/, and share/ is for both. NOTES.md has the rules, and AGENTS.md says what to keep in mind when you change something.

Start at src/routing.stet, which chooses the stands, and src/access.stet, which says who sees what. src/state.stet has the saved data, and leads to a file of rules for each subject, such as src/pickup_rules.stet. Much of what's proved is stated in src/fair_plan.stet, src/holds.stet, src/shelf_spec.stet and src/privacy.stet. site/src/entries.stet says how the page tells a new request from a repeat.

The page leaves out some of Stet's ready-made parts. Products are drawn, so there are no `uploads`. Stock is counted in small forms and not in data_table's `grid`, since those ask what to keep if a sale changes a count meanwhile. The till's recent sales are a plain list like the counter's, and not a data_table. "Older" and "Newer" aren't its `pagination`, since each new sale would shift numbered pages. "Move stock" has plain selects and no `combobox`, since its lists are short. The map fits a phone, so it isn't `zoomable`. The manager's sections are links with their own addresses, and not `tabs`.

## Putting it online
Stet's pages are experimental, and `stet doc KNOWN.pages` lists their known bugs.

For a hosting service, run `stet release --verify --target x86_64-linux-gnu` and then `stet deploy docker`, which adds a Dockerfile and out/backup. Ship everything in out/, and give it these settings. `stet doc DEPLOY BACKUPS` has the rest.
- HOST=0.0.0.0 serves other machines, and PORT is 8080 by default. HOSTS lists the names that people call it by, separated by commas, such as notes.example.com or a router's nas.lan or nas.fritz.box. The server refuses any other, apart from an address or a local name such as localhost.
- STET_BEHIND_PROXY=https says that a proxy in front of it handles TLS. With no proxy, as on a local network, set it to `none`. Passwords and cookies then travel unencrypted.
- STET_MEMORY is its memory limit, which is otherwise the machine's. That also sets how many open pages can follow changes at once, which was 5,625 at 4G. Any more wait their turn.
- DATA is the folder that it saves in, which has to be on a disk that lasts. After the first start, set DATA_THERE=1, so that it won't start empty if that disk is missing. Back it up with `out/backup --from FOLDER --to NEW_FOLDER`, and never with cp.
- ADMIN_EMAIL and ADMIN_PASSWORD add a manager. Use an address that's yours, since its mail can reset the password. If no manager can sign in, a new address adds another. Managers can demote or disable each other.
- SMTP is the mail relay's HOST:PORT, and SMTP_LOGIN is user:password@HOST if it needs a login. MAIL_FROM is the sender's address, and SITE_URL is where a mail's links lead.
