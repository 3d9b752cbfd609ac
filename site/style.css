@import "stet/look";

@palette { color: #1d4ed8; gray: cool }

:root {
  --radius: 0.75rem;
  --navy: #0d1f4b;
  --gold: #fbbf24;
  --bottom-bar: 0px;
}
@media (max-width: 48rem) { :root { --bottom-bar: 3.5rem } }

h1 { font-weight: 800; letter-spacing: -0.02em }
main > * p, main h3, .doorway p { margin-block: 0 }
.alert { max-width: none }
.short-form { max-width: 26rem }
.problem { max-width: 36rem; margin: 15vh auto; padding: 1rem; text-align: center }

/* Signing in */
.doorway { display: grid; min-height: 100dvh; grid-template-rows: auto 1fr }
.doorway > aside { display: grid; gap: 1rem; align-content: center; padding: clamp(1.5rem, 6vw, 5rem); background: var(--navy); color: #dbe4ff }
.doorway .brand { display: flex; gap: 0.5rem; align-items: center; color: var(--gold); font-weight: 700 }
.doorway .slogan { color: white; font-size: clamp(1.6rem, 4vw, 3rem); font-weight: 800; line-height: 1.1; letter-spacing: -0.02em }
.doorway > main { width: min(100%, 27rem); margin: 0 auto; padding: 1.5rem }
@media (min-width: 52rem) {
  .doorway { grid-template: 1fr / 1fr 1fr }
  .doorway > main { margin: auto }
}
.sign-in button { width: 100% }
.sign-in { width: 100%; max-width: 24rem; margin-inline: auto }
.signed-out { visibility: hidden }
.sign-in-again { width: 26rem; border: 0; background: none; box-shadow: none }
.sign-in-again[open] { display: grid; gap: 1rem }
.sign-in-again > .row { order: -1 }
.sign-in-again::backdrop { background: var(--background) }
fieldset[name=code] { display: contents }

/* The manager's second row of links */
.office { display: flex; gap: min(1.25rem, 3.5vw); overflow-x: auto; border-bottom: 1px solid var(--border) }
.office a { padding-block: 0.6rem; border-bottom: 2px solid transparent; color: var(--muted-foreground); font-weight: 500; text-decoration: none }
.office a[aria-current] { border-color: var(--primary); color: var(--foreground) }

/* A number that matches a pin on the map */
.marker { display: grid; flex: none; place-items: center; width: 1.9rem; height: 1.9rem; border-radius: 50%; background: var(--primary); color: var(--primary-foreground); font-weight: 700 }
.marker.faint { background: var(--muted-foreground); color: var(--card) }

/* Products */
.picture { flex: none; width: 3.25rem; height: 3.25rem; border-radius: calc(var(--radius) * 0.75); background: light-dark(#e9eefa, #aab6d3) }
.picture-fields { display: grid; grid-template-columns: auto 1fr 1fr; gap: 0.75rem; align-items: end }
.picture-fields .picture { width: 4rem; height: 4rem }
.size-boxes { display: grid; grid-template-columns: repeat(auto-fill, minmax(5.75rem, 1fr)); gap: 0.5rem }

/* Counting stock */
.stock-form { display: flex; flex-flow: row wrap; gap: 0.75rem 1rem; align-items: center; max-width: none; padding-block: 0.75rem; border-bottom: 1px solid var(--border) }
.stock-title { display: flex; flex: 0 1 15rem; gap: 0.75rem; align-items: center }
.stock-title small { display: block; color: var(--muted-foreground) }
.counts { display: flex; flex: 1 1 18rem; flex-wrap: wrap; gap: 0.5rem }
.counts > div { width: 5rem }
.counts small { display: block }
.counts input[inputmode] { width: 100%; min-width: 0 }
.counts .confirm { gap: 0.35rem; font-size: 0.875rem; white-space: nowrap }
.stock-form > button { align-self: center }
.move-count { display: flex; gap: 0.75rem; min-height: 1lh; padding-top: 0.25rem }

/* A map or a list beside what goes with it */
.halves { display: grid; gap: 1.5rem 3rem; align-items: start }
.halves > * { min-width: 0 }
@media (min-width: 56rem) { .halves { grid-template-columns: 1fr 1fr } }

/* The shop */
.hero { padding: clamp(1.25rem, 4vw, 2.25rem); border-radius: calc(var(--radius) * 1.5); background: repeating-linear-gradient(115deg, #0000 0 3rem, #ffffff0a 3rem 6rem), var(--navy); color: #dbe4ff; border-bottom: 5px solid var(--gold) }
.hero h1 { margin-bottom: 0.25rem; color: white; font-size: clamp(1.6rem, 4vw, 2.4rem) }
.shelf { display: grid; grid-template-columns: repeat(auto-fill, minmax(min(14rem, 45%), 1fr)); gap: 1.75rem 1rem; padding: 0; list-style: none }
.product { display: flex; flex-direction: column; gap: 0.5rem; margin: 0 }
.product .picture { width: 100%; height: auto; aspect-ratio: 4 / 3; padding: 6% }
.product.sold-out .picture { opacity: 0.4 }
.product-title { display: flex; flex-wrap: wrap; gap: 0 0.5rem; align-items: baseline; justify-content: space-between }
.product-title h2 { font-size: 1rem }
.sizes { display: flex; flex-wrap: wrap; gap: 0.25rem }
.sizes button { min-width: 2.25rem; border: 1px solid var(--border); background: none }
.sizes button[aria-pressed=true] { border-color: var(--primary); background: var(--primary); color: var(--primary-foreground) }
.sizes button:disabled { text-decoration: line-through }
.add-to-bag { display: grid; gap: 0.25rem; margin-top: auto }
.stepper { display: flex; flex: none; gap: 0.5rem; align-items: center; justify-content: space-between; border-radius: var(--radius); background: color-mix(in srgb, var(--primary) 14%, transparent); font-weight: 700 }
.stepper button { background: none; color: var(--primary-text) }
.bag-bar { position: sticky; bottom: 1rem; display: flex; gap: 0.75rem; align-items: center; width: min(100%, 30rem); margin-inline: auto; padding: 0.6rem 0.6rem 0.6rem 1.1rem; border: 1px solid #ffffff30; border-radius: 2rem; background: var(--navy); color: white; font-weight: 600; box-shadow: 0 0.5rem 1.5rem #0004 }
.bag-bar .button { margin-inline-start: auto; border-radius: 2rem; background: var(--gold); color: var(--navy); font-weight: 700 }
@media (max-width: 48rem) { .bag-bar { bottom: 4.75rem } }

/* The bag and the route */
.bag > li { flex-wrap: nowrap; align-items: center }
.bag > li > .stepper { display: flex; flex: none }
.seat-field { font-size: 1.05rem; font-weight: 700 }
.seat-field input { width: 9rem; height: 3rem; font-size: 1.5rem; font-weight: 700 }
.route { display: grid; grid-template-columns: repeat(auto-fit, minmax(min(19rem, 100%), 1fr)); gap: 1rem 1.5rem; align-items: center }
@media (min-width: 72rem) { .halves:has(.route) { grid-template-columns: 1fr 2.4fr; column-gap: 2rem } }
.route-hint { color: var(--muted-foreground); text-align: center }
.stop { display: grid; gap: 0.5rem }
.stop-heading { display: flex; gap: 0.75rem; align-items: center }
.stop-heading > div { flex: 1; min-width: 0 }
.stop-heading h3 { font-size: 1.15rem; font-weight: 700 }
.way { color: var(--muted-foreground) }
.lines { display: grid; gap: 0.35rem; padding: 0; list-style: none }
.lines li { display: flex; gap: 0.75rem; align-items: center; margin: 0 }
.lines .picture { width: 1.9rem; height: 1.9rem; border-radius: 0.4rem }
.lines .what { flex: 1 }
.total { display: flex; justify-content: space-between; padding-top: 0.6rem; border-top: 1px solid var(--border); font-size: 1.1rem; font-weight: 700 }
.reserve { display: grid; gap: 0.5rem; text-align: center }
.reserve button { min-height: 3rem; font-size: 1.05rem; font-weight: 700 }
/* On a phone the answer comes before the map, and its total stays in view however long it is. */
@media (width < 56rem) {
  #answer { order: -1 }
  #answer, #answer-title { scroll-margin-block: 4.25rem var(--bottom-bar) }
  .checkout { position: sticky; bottom: var(--bottom-bar); padding-bottom: 0.5rem; background: var(--card) }
}

/* A fan's orders */
.order-cards { display: grid; grid-template-columns: repeat(auto-fill, minmax(min(20rem, 100%), 1fr)); gap: 1rem; align-items: start; padding: 0; list-style: none }
.order-cards li { margin: 0 }
.order-cards a { color: inherit; text-decoration: none }
.order-cards a:hover { outline: 2px solid var(--primary) }
.ticket.ready { outline: 2px solid var(--success) }
.code { display: grid; justify-items: center; padding: 0.75rem; border-radius: var(--radius); background: var(--navy); color: #dbe4ff }
.code strong { padding-inline-start: 0.25em; color: var(--gold); font-size: 3rem; font-variant-numeric: tabular-nums; line-height: 1.15; letter-spacing: 0.25em }

/* The counter */
.board { display: grid; grid-template-columns: repeat(auto-fit, minmax(min(20rem, 100%), 1fr)); gap: 1.5rem; align-items: start }
.lane { padding: 0.75rem; border-radius: calc(var(--radius) * 1.5); background: var(--muted) }
.lane h2 { padding: 0.25rem 0.5rem 0 }
.lane .card { background: var(--card) }
.lane .card > button { width: 100%; min-height: 2.75rem; font-weight: 600 }
.tag { flex: none; min-width: 3.4em; padding: 0.3em 0.4em; border-radius: 0.4rem; background: var(--gold); color: var(--navy); letter-spacing: 0.08em; text-align: center }
.list.finished small, .list.recent small { white-space: normal }
.stop-heading .tag { font-size: 1.25rem }
.handover input[name=code] { height: 3.25rem; font-size: 1.75rem; font-weight: 700; letter-spacing: 0.3em; text-align: center }
.payment { display: grid; grid-template-columns: 1fr 1fr; gap: 0.5rem }
.payment label { padding: 0.75rem; border: 1px solid var(--border); border-radius: var(--radius) }
.payment label:has(:checked) { border-color: var(--primary) }

/* The till. On a phone the sale stays at the foot of the window, while the goods scroll. */
.till-heading { display: flex; gap: 1rem; align-items: baseline }
.till-heading a { flex: none; padding-block: 0.5rem }
#recent-sales { scroll-margin-top: 4.25rem }
.till { display: flex; flex-direction: column; gap: 1rem 2rem }
.till fieldset { min-width: 0; gap: 0 }
.till-product { display: grid; grid-template-columns: auto 1fr auto; gap: 0.5rem 0.75rem; align-items: center; padding-block: 0.75rem; border-top: 1px solid var(--border) }
.till-product .picture { width: 1.9rem; height: 1.9rem; border-radius: 0.4rem }
.till-product h2 { margin: 0; font-size: 1rem }
.till-sizes { display: grid; grid-column: 1 / -1; grid-template-columns: repeat(auto-fill, minmax(4.1rem, 1fr)); gap: 0.35rem }
.till-sizes button { flex-direction: column; gap: 0; height: auto; min-height: 3rem; padding: 0.25rem; touch-action: manipulation; scroll-margin-bottom: 22rem }
.till-sizes small { color: inherit }
.till-sale { position: sticky; bottom: calc(var(--bottom-bar) + 0.5rem); padding: 0.75rem; background: var(--card); box-shadow: 0 0 1.5rem #0003 }
.picked { max-height: 8.5rem; overflow-y: auto }
.picked-row { display: flex; gap: 0.75rem; align-items: center; padding-bottom: 0.35rem }
.picked-row > :first-child { flex: 1 }
.picked-row small { display: block }
.till-sale form { display: grid; grid-template-columns: 1fr 1fr; gap: 0.5rem; max-width: none }
.till-sale form > :not(.segmented, button) { grid-column: 1 / -1 }
.till-sale form button { flex: 1; place-self: stretch; height: auto; min-height: 2.75rem; font-weight: 700 }
.till-sale .segmented { width: 100% }
.till-sale .segmented [aria-pressed=true] { background: var(--navy); color: var(--gold) }
.till-sale .total { padding-top: 0; border: 0 }
@media (min-width: 56rem) {
  .till { display: grid; grid-template-columns: 1fr 24rem; align-items: start }
  .till-sale { top: 5rem; bottom: auto; box-shadow: none }
  .picked { max-height: 55dvh }
}

/* The manager's overview */
.overview { display: grid; grid-template-columns: minmax(0, 1fr); gap: 1.5rem; align-items: start }
@media (min-width: 68rem) { .overview { grid-template-columns: 23rem minmax(0, 1fr) } }
.stand-link { display: inline-flex; gap: 0.6rem; align-items: center }
.stand-link .marker { width: 1.6rem; height: 1.6rem }
.free-count { padding: 0.15rem 0.5rem; border-radius: 0.4rem; color: inherit; text-decoration: none }
.free-count.out { color: var(--muted-foreground) }
.free-count.low { background: var(--gold); color: var(--navy); font-weight: 600 }
