# Nearest Stand

Fans order team merchandise from their seats, and are sent to the closest stand that has all of it, or else to the pair with the shortest walk. The stand's workers set it aside, and hand it over when the fan gives a code and pays. A manager lists the stands, products and stock, and posts the workers.

    stet build
    SMTP=log ADMIN_EMAIL=you@example.com ADMIN_PASSWORD=a-password tmp/main

Open http://127.0.0.1:8080, sign in with those, and choose Manage and then "Load a sample stadium". To try the counter, post yourself to a stand under People. Anyone can join as a fan, with a code that's mailed to them, which `SMTP=log` prints. `stet test` runs the tests, which need Node 22.15 or later.

NOTES.md has the rules and the open questions. In the code, start at src/routing.stet, which chooses the stands, src/state.stet, which has the data and its rules, and src/access.stet, which says who sees what. The page is in site/, and share/ is for both sides.

## How sure each rule is
**Proved**
- Distance is the shorter way round the ring.
- Given what each open stand has free, the one that's chosen is the nearest with everything. An order is split only if there's no such stand, and then between the pair with the shortest walk there and back. No route is found only if no pair would do. A split adds up to the order, and asks neither stand for more than it has free. Working out what's free, and turning the choice into pickups, is only tested, against a slow search on generated stadiums.
- No mutation changes a pickup's goods, prices, stand or fan, collects it before it's set aside, or changes it once it's finished.
- No mutation lets anyone order in another's name, lets anyone but a stand's workers serve its pickups, or lets anyone but them, the fan or a manager cancel one.
- No mutation lets anyone but a manager change the sections, stands, products or who works where.

**Checked on every save,** which is refused if it would break one
- A stand never holds more than it has, so nothing is promised twice. Adding up what's held from the open pickups is only tested.
- A count falls by just what's handed over, unless a manager recounts it.
- A stand with open pickups doesn't move, and only the fan sets their code.

**Only tested**
- A handover needs the right code, and five wrong ones lock it.
- Fans see only their own orders, workers see only their own stand's pickups, and nobody but the fan sees a code. The compiler also limits looking inside those rows to the rules and three functions in src/access.stet.
- A fan gets the stands and prices that they were shown. Races, lost replies and crashes never order or hand over twice.
- Everything that the page shows. Nothing has been tried with a full stadium's worth of fans at once.

## Parts that were left out
Products are drawn, so there are no `uploads`. Stock is counted in small forms and not in data_table's `grid`, since those ask what to keep if a sale changes a count meanwhile. The map fits a phone, so it isn't `zoomable`. The manager's sections are links with their own addresses, and not `tabs`.

## Putting it online
Stet's pages are experimental, and `stet doc KNOWN.pages` lists their known bugs.

For a hosting service, run `stet release --verify --target x86_64-linux-gnu` and then `stet deploy docker`, which adds a Dockerfile and out/backup. Ship everything in out/, and give it these settings. `stet doc DEPLOY BACKUPS` has the rest.
- HOST=0.0.0.0 serves other machines, and PORT is 8080 by default. HOSTS lists the names that people call it by, separated by commas, such as notes.example.com or a router's nas.lan or nas.fritz.box. The server refuses any other, apart from an address or a local name such as localhost.
- STET_BEHIND_PROXY=https says that a proxy in front of it handles TLS. With no proxy, as on a local network, set it to `none`. Passwords and cookies then travel unencrypted.
- DATA is the folder that it saves in, which has to be on a disk that lasts. After the first start, set DATA_THERE=1, so that it won't start empty if that disk is missing. Back it up with `out/backup --from FOLDER --to NEW_FOLDER`, and never with cp.
- ADMIN_EMAIL and ADMIN_PASSWORD add a manager. Use an address that's yours, since its mail can reset the password. If no manager can sign in, a new address adds another. Managers can demote or disable each other.
- SMTP is the mail relay's HOST:PORT, and SMTP_LOGIN is user:password@HOST if it needs a login. MAIL_FROM is the sender's address, and SITE_URL is where a mail's links lead.
