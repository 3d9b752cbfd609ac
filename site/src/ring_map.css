.ring-map { display: block; width: 100%; max-width: 28rem; margin-inline: auto; user-select: none }
text { text-anchor: middle; dominant-baseline: central }
.concourse { fill: none; stroke: var(--muted); stroke-width: 20 }
.pitch { fill: light-dark(#3f9a5a, #276b3c) }
.pitch > :not(:first-child) { fill: none; stroke: #ffffffb0; stroke-width: 0.7 }
.section path { fill: light-dark(#dbe4f7, #25314f); stroke: var(--card); stroke-width: 0.9 }
.section text { fill: var(--muted-foreground); font-size: 5px }
.seat path { fill: var(--gold) }
.seat text { fill: var(--navy); font-weight: 700 }
.pin circle { fill: var(--primary); stroke: var(--card); stroke-width: 1.5 }
.pin text { fill: var(--primary-foreground); font-size: 7.5px; font-weight: 700 }
.faint circle { fill: var(--muted-foreground) }
.faint text { fill: var(--card) }
.leg { fill: none; stroke: var(--gold); stroke-width: 4; stroke-linecap: round }
.leg.onward { stroke: var(--primary); stroke-width: 3; stroke-dasharray: 0.1 5 }
