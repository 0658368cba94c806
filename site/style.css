@import "stet/look";

@palette { color: #4338ca; gray: cool }

:root { --radius: 0.6rem; --font-size: 0.9375rem; --tint: color-mix(in oklab, var(--primary) 12%, var(--background)) }

.person { display: inline-flex; align-items: center; gap: 0.6rem; color: inherit; font-weight: 500; text-decoration: none }
.form-dialog { width: 30rem }
.columns { align-items: start }
.spread { justify-content: space-between }
.alert { max-width: none }
.card > .wait { margin-block: 0 }
main > section:not(.card) { border-top: 0 }

/* Signing in */
.lobby { max-width: 30rem; margin-inline: auto; padding-top: 10vh }
.lobby > .brand { display: flex; justify-content: center; align-items: center; gap: 0.6rem; color: var(--primary-text); font-size: 1.5rem; font-weight: 700; text-decoration: none }
.sign-in { width: 100%; max-width: 24rem; margin-inline: auto }
.sign-in button { width: 100% }
.signed-out { visibility: hidden }
.sign-in-again { width: 26rem; border: 0; background: none; box-shadow: none }
.sign-in-again[open] { display: grid; gap: 1rem }
.sign-in-again > .row { order: -1 }
.sign-in-again::backdrop { background: var(--background) }
fieldset[name=code] { display: contents }

/* Prices */
.figure { font-size: 2.25rem; font-weight: 700; letter-spacing: -0.03em; line-height: 1.1; font-variant-numeric: tabular-nums }
.offers, .steps { display: grid; gap: 1rem; padding: 0; list-style: none }
.offers { grid-template-columns: repeat(auto-fit, minmax(9.5rem, 1fr)) }
.offers > li { display: grid; gap: 0.4rem; place-content: start; justify-items: start; margin: 0 }
.offers h2 { font-size: 1rem; color: var(--primary-text) }
.steps { grid-template-columns: repeat(auto-fit, minmax(15rem, 1fr)); gap: 1.5rem; margin-top: 1rem; counter-reset: step }
.steps > li { position: relative; margin: 0; padding-inline-start: 2.75rem; color: var(--muted-foreground); counter-increment: step }
.steps > li::before { content: counter(step); position: absolute; inset-inline-start: 0; display: grid; place-content: center; width: 2rem; height: 2rem; border-radius: 50%; background: var(--tint); color: var(--primary-text); font-weight: 700 }
.steps > .done::before { content: "✓"; background: #d9f99d; color: #1a2e05 }
.steps strong { display: block; color: var(--foreground) }
.price-form { max-width: 36rem }
.pair { display: grid; grid-template-columns: 1fr 1fr; gap: 1rem; align-items: start }
.pack-row { display: grid; grid-template-columns: 1fr 1.2fr 5.5rem auto; gap: 0.75rem; align-items: start }
.pack-row > :is(output, button) { margin-top: 1.6rem; line-height: 2rem; white-space: nowrap }

/* A pack's two figures, drawn as a gym's punch card. Its colors are the same in dark mode. */
.standing { display: flex; flex-wrap: wrap; align-items: center; justify-content: space-between; gap: 1.25rem 3rem; padding: clamp(1rem, 3vw, 1.75rem); border-radius: 1rem; background: linear-gradient(120deg, #1e1b4b, #4338ca); color: #e0e7ff; print-color-adjust: exact }
.standing.closed { background: linear-gradient(120deg, #1e293b, #475569) }
.standing dl { display: flex; flex-wrap: wrap; gap: 1rem clamp(1.5rem, 6vw, 4.5rem); margin: 0 }
.standing dt { color: inherit; font-weight: 500 }
.standing dd { margin: 0 }
.standing strong { margin-inline-end: 0.15rem; color: #fff; font-size: clamp(2.25rem, 6vw, 3.5rem); font-weight: 700; letter-spacing: -0.03em; line-height: 1.1 }
.standing dl > :last-child strong { color: #d9f99d }
.punch-card { display: grid; flex: 0 1 29rem; grid-template-columns: repeat(10, minmax(0, 1fr)); gap: clamp(0.25rem, 0.8vw, 0.5rem) }
.punch-card span { display: grid; place-content: center; aspect-ratio: 1; border: 1.5px dashed #ffffff70; border-radius: 50%; font-size: 0.8rem; font-weight: 600; line-height: 1 }
.punch-card .punched { border: 0; background: #d9f99d; color: #1a2e05 }
.punch-card .pending { border: 2px solid #fde68a; color: #fde68a }
.punch-card small { grid-column: 1 / -1; color: #fde68a }
.punch-card .doubted { border: 0; background: #fda4af; color: #4c0519 }
:is(h1, h2) > :is(.stage, .settlement) { margin-inline-start: 0.6rem; vertical-align: middle; letter-spacing: 0 }

.refunds .figure { color: var(--foreground) }
.closed-packs > li { flex-wrap: wrap }
.closed-packs > li > div { flex-basis: 18rem }
.card > .turn { margin-block: 0 }
.refunds > .which-pack { max-width: none; margin-block: 0; padding-top: 0.8rem; border-top: 1px solid var(--border) }
.refunds .entry:first-child { padding-top: 0; border-top: 0 }

/* A pack's screen */
.pack-columns { display: grid; grid-template-columns: minmax(0, 1fr); gap: 1rem; align-items: start }
@media (min-width: 56rem) { .pack-columns { grid-template-columns: minmax(0, 4fr) minmax(0, 3fr) } }
.receipt { display: grid; grid-template-columns: 1fr; gap: 0.5rem; margin: 0 }
.receipt > div { display: flex; justify-content: space-between; gap: 1rem }
.receipt dt { color: inherit; font-size: inherit }
.receipt dd { margin: 0; white-space: nowrap; font-variant-numeric: tabular-nums }
.receipt .total { padding-top: 0.6rem; border-top: 1.5px dashed var(--border) }
.receipt .total > * { font-size: 1.15rem; font-weight: 700 }
.locked-prices { display: flex; flex-wrap: wrap; gap: 0.4rem }
.locked-prices small { width: 100% }

/* Recording a purchase */
.form-dialog [role=combobox] { width: 100% }
.choices { display: grid; gap: 0.4rem }
.choices > label { width: auto; margin: 0; padding: 0.6rem 0.8rem; border: 1px solid var(--border); border-radius: var(--radius) }
.choices > label:has(:checked) { border-color: var(--primary); background: var(--tint) }
.from-refunds { --gap: 0.6rem; padding: 0.8rem; border-radius: var(--radius); background: var(--tint) }
.from-refunds p { margin: 0 }

/* Sessions and payments */
.entries { margin: 0; padding: 0; list-style: none }
.entry { display: grid; grid-template-columns: minmax(0, 1fr) auto; gap: 0.6rem; align-items: center; margin: 0; padding-block: 0.8rem; border-top: 1px solid var(--border); overflow-wrap: anywhere }
.entry:last-child { padding-bottom: 0 }
.entry > :is(.message, form) { grid-column: 1 / -1 }
.entry-heading { display: flex; flex-wrap: wrap; gap: 0.1rem 0.75rem }
.entry-heading > * { margin: 0 }
.entry-heading > :is(.status, .moved) { width: 100%; color: var(--muted-foreground) }
.entry.removed .entry-heading p { color: var(--muted-foreground); text-decoration: line-through }
.entry-buttons { gap: 0.35rem }
@media (max-width: 30rem) { .questioned > .entry-buttons { justify-content: end; max-width: 9.5rem } }
.message { justify-self: start; max-width: 40rem; padding: 0.5rem 0.8rem; border-radius: 0.8rem; background: var(--muted); white-space: pre-line }
.message.own { background: var(--tint) }

/* Moving a session */
.move { --gap: 0.6rem; overflow-wrap: anywhere }
.move [role=listbox] { max-height: 16rem }
.move [role=option] { padding-block: 0.4rem; white-space: normal }
.move [role=option] small { display: block }
.move .address { color: inherit }
.move [aria-checked=true] { background: var(--tint); box-shadow: inset 0 0 0 1px var(--primary) }

/* The refund after each session */
.chart { display: flex; height: 7.5rem; margin-block: 0.75rem 1rem }
.chart > div { position: relative; display: flex; flex: 1; align-items: end; justify-content: center; min-width: 0 }
.chart .bar { position: relative; width: 80%; min-height: 2px; border-radius: 4px 4px 0 0; background: color-mix(in oklab, var(--primary) 35%, var(--card)); print-color-adjust: exact }
.chart .past .bar { background: var(--border) }
.chart .shown .bar { background: var(--primary-text) }
.chart .today .bar { background: #84cc16 }
.chart .today .bar::before { content: "Today"; position: absolute; bottom: 100%; left: 0; font-size: 0.7rem; font-weight: 600; white-space: nowrap }
.chart small { position: absolute; top: 100%; color: var(--muted-foreground); white-space: nowrap }

/* The trainer's first screen */
.totals ~ .stack { margin-top: 2rem }
.to-do { display: grid; grid-template-columns: repeat(auto-fill, minmax(17rem, 1fr)); gap: 0.75rem; padding: 0; list-style: none }
.to-do > li { display: grid; margin: 0 }
.to-do a { padding: 0.8rem 1rem; font-weight: 400 }
.to-do a:hover { background: var(--tint) }
.to-do .questioned { border-color: #fb7185 }
.to-do .stopping { border-color: #f59e0b }
