/* It hangs from the top, so that the choices hold still while the cast below them changes. */
.proposal { width: 46rem; margin-top: 1rem; padding-bottom: 0 }
.proposal[open] { display: grid; grid-template-columns: minmax(0, 1fr); gap: 1rem }
.proposal > * { margin: 0 }
.choices, .left-out { display: grid; grid-template-columns: minmax(0, 1fr); gap: .75rem }
.choices .row { gap: .5rem 1.5rem }
hgroup:focus { outline: 0 }
.left-out { gap: .35rem }
.left-out :global(.chip) { max-width: 100%; height: auto; white-space: normal }

/* The buttons, and any refusal, stay in view while a long cast scrolls. */
footer { position: sticky; bottom: 0; display: flex; flex-wrap: wrap; justify-content: end; gap: .5rem; padding-block: .75rem; border-top: 1px solid var(--border); background: inherit }
footer .alert { width: 100%; max-width: none; margin: 0 }
