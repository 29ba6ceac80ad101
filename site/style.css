@import "stet/look";

/* The build works out the page's colors from this one. `stet doc PAGE-PARTS.look` has the other settings, and the classes. */
@palette { color: #1d5fa8 }

/* A name or a note may have no space to break at. In a table, give its column the class `wrap`. */
body, td.wrap { overflow-wrap: anywhere }

/* Signing in */
.doorway { width: 100%; max-width: 30rem; margin-inline: auto; padding: 10vh 1rem 2rem }
.sign-in { width: 100%; max-width: 24rem; margin-inline: auto }
.signed-out { visibility: hidden }
.sign-in-again { width: 26rem; border: 0; background: none; box-shadow: none }
.sign-in-again[open] { display: grid; gap: 1rem }
.sign-in-again > .row { order: -1 }
.sign-in-again::backdrop { background: var(--background) }
.sketch { width: 100%; height: auto; fill: none; stroke-linecap: round; stroke-linejoin: round }
.sketch .glass { fill: var(--selected); stroke: var(--primary-text); stroke-width: 1.5 }
.sketch .sweep { fill: var(--card); stroke: var(--primary-text); stroke-dasharray: 3 4 }
.sketch .arm { stroke: var(--foreground); stroke-width: 3 }
.sketch .blade { stroke: var(--foreground); stroke-width: 5 }
.sketch circle { fill: var(--foreground) }
.sketch .gap { stroke: var(--destructive); stroke-width: 2 }

/* The frame */
.me { flex-wrap: nowrap; justify-content: space-between }
.me a { display: flex; align-items: center; gap: .6rem; min-width: 0; color: inherit; text-decoration: none; line-height: 1.25; white-space: normal }
.me small { display: block }
.people li { column-gap: .75rem }
.short-form { max-width: 28rem }
.with-aside { display: grid; grid-template-columns: minmax(0, 1fr); gap: 1.5rem 2rem; align-items: start }
@media (min-width: 72rem) { .with-aside { grid-template-columns: minmax(0, 1fr) 20rem } }

/* Tables */
td.wrap { min-width: 6rem }
.titled small { display: block; color: var(--muted-foreground); font-weight: 400 }
td.gauge-cell { width: 36%; min-width: 12rem; padding-block: .6rem .2rem }
.spread { justify-content: space-between }
tr:has(.total) td { --row-background: var(--muted); font-weight: 600 }
.exception-link { white-space: nowrap }

/* Figures with their names above them */
main { font-variant-numeric: tabular-nums }
.figures { display: flex; flex-wrap: wrap; gap: .75rem 2rem; margin: 0 }
.figures > div { display: block }
.figures dt { color: var(--muted-foreground); font-size: .8125rem }
.figures dd { margin: 0 }
.figures .main dd, output { font-weight: 600 }

/* Forms */
.pair { display: grid; grid-template-columns: repeat(2, minmax(0, 1fr)); gap: 1rem }
.with-preview { display: grid; grid-template-columns: minmax(0, 1fr); gap: 1.5rem 2.5rem; align-items: start }
@media (min-width: 64rem) { .with-preview { grid-template-columns: repeat(2, minmax(0, 1fr)) } }
form:has(> .with-preview) { max-width: none }
.with-preview [role=combobox] { width: 100% }
.chain-fields:not(:has(li)) { display: none }
.chain-link { display: grid; flex: 1; grid-template-columns: auto minmax(0, 1fr) auto; gap: .6rem; align-items: center }

/* An exception */
.exception-row { position: relative }
.exception-row small { white-space: normal }
.exception-row .footnote { color: inherit }
.exception-row a { color: inherit; font-weight: 500; text-decoration: none }
.exception-row a::after { content: ""; position: absolute; inset: 0 }
.exception-row:hover a { color: var(--primary-text); text-decoration: underline }
.facts { column-gap: 1.5rem }
.facts dd, .counts dd { font-size: 1.0625rem }
.record { max-width: none }
@media (min-width: 48rem) { .author small { white-space: nowrap } }
.badges { display: inline-flex; flex-wrap: wrap; gap: .25rem }
.verdict { display: grid; gap: .25rem }
.effect { --gap: .6rem; break-inside: avoid }
.effect.fails { border-color: var(--destructive) }
.effect h3 a { color: inherit; text-decoration: none }
.effect h3 a:hover { text-decoration: underline }
.history { margin: 0; padding: 0; list-style: none }
.history li { position: relative; display: grid; margin: 0 0 0 .3rem; padding: 0 0 1.1rem 1.1rem; border-left: 2px solid var(--border) }
.history li:last-child { border-color: transparent }
.history li::before { content: ""; position: absolute; top: .35rem; left: -6px; width: 10px; height: 10px; border-radius: 50%; background: var(--primary) }
.history p { margin-top: .3rem; white-space: pre-wrap }

/* Granting several at once. A tick box is above its row's link, and has room for a thumb. */
#waiting > form { display: block; max-width: none }
#outcomes { scroll-margin-top: 6rem }
#outcomes:empty { display: none }
.tick { position: relative; z-index: 1; flex: none; align-self: stretch; width: 2.75rem; margin: -.6rem -.75rem; padding: .6rem .75rem }
.tick-bar { padding-block: .75rem }
dialog.selection { width: 56rem }
dialog.selection form { max-width: none }
@media (min-width: 48rem) { dialog.selection td.margin { width: 30% } }

/* An earlier drawing */
.earlier-row small { white-space: normal }
.earlier-row > div > a { font-weight: 500 }
.earlier-row > div > p { margin-top: .3rem; white-space: pre-wrap }

/* The history of the drawings */
tr:has(.differences) td { vertical-align: top; flex-basis: 100% }
@media (min-width: 48rem) {
  tr:has(.differences) td { padding-block: .6rem }
  td:has(> .differences) { width: 55% }
}
.deed small { white-space: nowrap }
.differences { display: grid; grid-template-columns: 7.5rem minmax(0, 1fr); gap: .15rem .5rem; align-items: baseline; margin: 0 }
.differences > div { display: contents }
.differences dt { color: var(--muted-foreground) }
.differences dd { margin: 0; white-space: pre-wrap }
.differences .in-lines span { display: block }
