@import "stet/look";

@palette { color: #4338ca; gray: cool }

:root { --radius: 0.75rem; --tint: color-mix(in oklab, var(--primary) 12%, var(--background)) }

.person { display: inline-flex; align-items: center; gap: 0.6rem; color: inherit; font-weight: 500; text-decoration: none }
.form-dialog { width: 30rem }
.columns { align-items: start }

/* Signing in */
.lobby { max-width: 28rem; padding-top: 10vh }
.lobby > .brand { display: flex; justify-content: center; align-items: center; gap: 0.6rem; color: var(--primary-text); font-size: 1.5rem; font-weight: 700; text-decoration: none }
.sign-in { width: 100%; max-width: 24rem; margin-inline: auto }
.signed-out { visibility: hidden }
.sign-in-again { width: 26rem; border: 0; background: none; box-shadow: none }
.sign-in-again[open] { display: grid; gap: 1rem }
.sign-in-again > .row { order: -1 }
.sign-in-again::backdrop { background: var(--background) }
fieldset[name=code] { display: contents }

/* Prices */
.figure { font-size: 2.25rem; font-weight: 700; letter-spacing: -0.03em; line-height: 1.1; font-variant-numeric: tabular-nums }
.offers, .steps { display: grid; gap: 1rem; padding: 0; list-style: none }
.offers { grid-template-columns: repeat(auto-fit, minmax(9.5rem, 1fr)) }
.offers > li { display: grid; gap: 0.4rem; place-content: start; justify-items: start; margin: 0 }
.offers h2 { font-size: 1rem; color: var(--primary-text) }
.steps { grid-template-columns: repeat(auto-fit, minmax(15rem, 1fr)); gap: 1.5rem; counter-reset: step }
.steps > li { position: relative; margin: 0; padding-inline-start: 2.75rem; color: var(--muted-foreground); counter-increment: step }
.steps > li::before { content: counter(step); position: absolute; inset-inline-start: 0; display: grid; place-content: center; width: 2rem; height: 2rem; border-radius: 50%; background: var(--tint); color: var(--primary-text); font-weight: 700 }
.steps strong { display: block; color: var(--foreground) }
.price-form { max-width: 36rem }
.pair { display: grid; grid-template-columns: 1fr 1fr; gap: 1rem; align-items: start }
.pack-row { display: grid; grid-template-columns: 1fr 1.2fr 5.5rem auto; gap: 0.75rem; align-items: start }
.pack-row > :is(output, button) { margin-top: 1.6rem; line-height: 2.25rem; white-space: nowrap }
