@import "stet/look";

@palette { color: #1d4ed8; gray: cool }

:root {
  --radius: 0.75rem;
  --navy: #0d1f4b;
  --gold: #fbbf24;
}

h1 { font-weight: 800; letter-spacing: -0.02em }
.short-form { max-width: 26rem }

/* Signing in */
.doorway { display: grid; min-height: 100dvh; grid-template-rows: auto 1fr }
.doorway > aside { display: grid; gap: 1rem; align-content: center; padding: clamp(1.5rem, 6vw, 5rem); background: var(--navy); color: #dbe4ff }
.doorway .brand { display: flex; gap: 0.5rem; align-items: center; color: var(--gold); font-weight: 700 }
.doorway .slogan { color: white; font-size: clamp(1.6rem, 4vw, 3rem); font-weight: 800; line-height: 1.1; letter-spacing: -0.02em }
.doorway > main { width: min(100%, 27rem); margin: 0 auto; padding: 1.5rem }
@media (min-width: 52rem) {
  .doorway { grid-template: 1fr / 1fr 1fr }
  .doorway > main { margin: auto }
}
.sign-in { width: 100%; max-width: 24rem; margin-inline: auto }
.signed-out { visibility: hidden }
.sign-in-again { width: 26rem; border: 0; background: none; box-shadow: none }
.sign-in-again[open] { display: grid; gap: 1rem }
.sign-in-again > .row { order: -1 }
.sign-in-again::backdrop { background: var(--background) }
fieldset[name=code] { display: contents }

/* The manager's second row of links */
.office { display: flex; gap: 1.25rem; overflow-x: auto; border-bottom: 1px solid var(--border) }
.office a { padding-block: 0.6rem; border-bottom: 2px solid transparent; color: var(--muted-foreground); font-weight: 500; text-decoration: none }
.office a[aria-current] { border-color: var(--primary); color: var(--foreground) }

/* A number that matches a pin on the map */
.marker { display: grid; flex: none; place-items: center; width: 1.9rem; height: 1.9rem; border-radius: 50%; background: var(--primary); color: var(--primary-foreground); font-weight: 700 }
.marker.faint { background: var(--muted-foreground); color: var(--card) }

/* Products */
.picture { flex: none; width: 3.25rem; height: 3.25rem; border-radius: calc(var(--radius) * 0.75); background: light-dark(#e9eefa, #aab6d3) }
.picture-fields { display: grid; grid-template-columns: auto 1fr 1fr; gap: 0.75rem; align-items: end }
.picture-fields .picture { width: 4rem; height: 4rem }
.size-boxes { display: grid; grid-template-columns: repeat(auto-fill, minmax(5.75rem, 1fr)); gap: 0.5rem }

/* Counting stock */
.stock-form { display: flex; flex-flow: row wrap; gap: 0.75rem 1rem; align-items: center; max-width: none; padding-block: 0.75rem; border-bottom: 1px solid var(--border) }
.stock-title { display: flex; flex: 0 1 15rem; gap: 0.75rem; align-items: center }
.stock-title small { display: block; color: var(--muted-foreground) }
.counts { display: flex; flex: 1 1 18rem; flex-wrap: wrap; gap: 0.5rem }
.counts > div { width: 5rem }
.counts input { width: 100%; min-width: 0 }
