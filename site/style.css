@import "stet/look";

@palette { color: #6b3fa0; gray: warm }

:root {
  --font-heading: "Iowan Old Style", "Palatino Linotype", Palatino, Charter, Georgia, serif;
  --radius: 10px;
}

/* Any text may be someone's typing, with nowhere to break. */
body { overflow-wrap: anywhere }
[role=menuitem], [role=option] { white-space: normal }

.brand, .wordmark, h2 { font-family: var(--font-heading); font-weight: 700 }
h2 { font-size: 1.25rem }
.shell > main > .stack { --gap: .6rem; margin-top: 2rem }
.shell > main > form { max-width: none }
.account-link { display: flex; align-items: center; gap: .5rem; color: inherit; text-decoration: none }

/* The top bar has room for only one line. */
.shell > header { overflow-wrap: normal }
.shell > header > nav { flex-shrink: 0 }
.account-link > .wide-only { max-width: calc(50vw - 20rem); overflow: hidden; text-overflow: ellipsis }

/* Fields that sit side by side while there's room. */
.fields { display: grid; grid-template-columns: repeat(auto-fit, minmax(12rem, 1fr)); gap: 1rem; align-items: start }
.remarks { white-space: pre-line; max-width: 70ch }
dialog p { white-space: pre-line }
.columns.top { align-items: start }

/* Rows of ranges under a keyboard. On a phone, each label goes above its bars. */
.chart p { margin: 0 }
.chart-title { margin-bottom: 1rem }
.chart-row { display: grid; grid-template-columns: 19rem 1fr; column-gap: 1rem; align-items: center }
.chart > .chart-row { margin-bottom: .4rem }
.chart-label { display: flex; align-items: center; gap: .35rem; min-height: 2rem }
.chart-label > :is(button, .badge) { flex: none }
.chart-group { padding-block: .35rem; break-inside: avoid }
.chart-group + .chart-group { border-top: 1px solid var(--border) }
.candidates { min-width: 19rem }
.singer-label { padding-inline-start: .75rem }
@media (max-width: 52rem) {
  .chart-row { grid-template-columns: 1fr }
  .chart > .chart-row { row-gap: .5rem }
}

.lobby { max-width: 28rem; padding-top: 10vh }
.lobby > hgroup { text-align: center }
.lobby .wordmark { display: grid; justify-items: center; gap: .5rem; font-size: 2rem; color: var(--foreground) }
.wordmark svg { width: 2.5rem; height: 2.5rem; color: var(--primary-text) }

.sign-in { width: 100%; max-width: 24rem; margin-inline: auto }
.signed-out { visibility: hidden }
.sign-in-again { width: 26rem; border: 0; background: none; box-shadow: none }
.sign-in-again[open] { display: grid; gap: 1rem }
.sign-in-again > .row { order: -1 }
.sign-in-again::backdrop { background: var(--background) }
fieldset[name=code] { display: contents }
