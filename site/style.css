@import "stet/look";

/* The build works out the page's colors from this one. `stet doc PAGE-PARTS.look` has the other settings, and the classes. */
@palette { color: #1d5fa8 }

/* Signing in */
.doorway { padding-top: 12vh }
.sign-in { width: 100%; max-width: 24rem; margin-inline: auto }
.signed-out { visibility: hidden }
.sign-in-again { width: 26rem; border: 0; background: none; box-shadow: none }
.sign-in-again[open] { display: grid; gap: 1rem }
.sign-in-again > .row { order: -1 }
.sign-in-again::backdrop { background: var(--background) }
fieldset[name=code] { display: contents }

/* The frame */
.me { flex-wrap: nowrap; justify-content: space-between }
.me a { display: flex; align-items: center; gap: .6rem; min-width: 0; color: inherit; text-decoration: none; line-height: 1.25 }
.me small { display: block }
.short-form { max-width: 28rem }
.with-aside { display: grid; grid-template-columns: minmax(0, 1fr); gap: 1.5rem 2rem; align-items: start }
@media (min-width: 72rem) { .with-aside { grid-template-columns: minmax(0, 1fr) 20rem } }

/* Tables */
.titled small { display: block; color: var(--muted-foreground); font-weight: 400 }
td.gauge-cell { width: 36%; min-width: 12rem }
.spread { justify-content: space-between }
