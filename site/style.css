@import "stet/look";

@palette { color: #6b3fa0; gray: warm }

:root {
  --font-heading: "Iowan Old Style", "Palatino Linotype", Palatino, Charter, Georgia, serif;
  --radius: 10px;
}

.brand, .wordmark { font-family: var(--font-heading); font-weight: 700 }
.brand svg, .wordmark svg { color: var(--primary-text) }
.account-link { display: flex; align-items: center; gap: .5rem; color: inherit; text-decoration: none }

/* Fields that sit side by side while there's room. */
.fields { display: grid; grid-template-columns: repeat(auto-fit, minmax(12rem, 1fr)); gap: 1rem; align-items: start }
.remarks { white-space: pre-line; overflow-wrap: anywhere; max-width: 70ch }
.columns.top { align-items: start }

.lobby { max-width: 28rem; padding-top: 10vh }
.lobby > hgroup { text-align: center }
.lobby .wordmark { display: grid; justify-items: center; gap: .5rem; font-size: 2rem; color: var(--foreground) }
.wordmark svg { width: 2.5rem; height: 2.5rem }

.sign-in { width: 100%; max-width: 24rem; margin-inline: auto }
.signed-out { visibility: hidden }
.sign-in-again { width: 26rem; border: 0; background: none; box-shadow: none }
.sign-in-again[open] { display: grid; gap: 1rem }
.sign-in-again > .row { order: -1 }
.sign-in-again::backdrop { background: var(--background) }
fieldset[name=code] { display: contents }
