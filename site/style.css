@import "stet/look";

@palette { color: #4338ca; gray: cool }

:root { --radius: 0.75rem }

.person { display: inline-flex; align-items: center; gap: 0.6rem; color: inherit; font-weight: 500; text-decoration: none }
.form-dialog { width: 30rem }
.columns { align-items: start }

/* Signing in */
.lobby { max-width: 28rem; padding-top: 10vh }
.lobby > .brand { display: flex; justify-content: center; align-items: center; gap: 0.6rem; color: var(--primary-text); font-size: 1.5rem; font-weight: 700; text-decoration: none }
.sign-in { width: 100%; max-width: 24rem; margin-inline: auto }
.signed-out { visibility: hidden }
.sign-in-again { width: 26rem; border: 0; background: none; box-shadow: none }
.sign-in-again[open] { display: grid; gap: 1rem }
.sign-in-again > .row { order: -1 }
.sign-in-again::backdrop { background: var(--background) }
fieldset[name=code] { display: contents }
