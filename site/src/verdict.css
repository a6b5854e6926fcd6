.verdict { display: grid; justify-items: start; gap: .6rem; padding: clamp(1rem, 3vw, 1.5rem); border-radius: 1rem; background: var(--warning-soft) }
.verdict[data-status=ready] { background: var(--success-soft) }
.verdict[data-status=no_key] { background: var(--destructive-soft) }
.verdict :global(.badge) { background: var(--card) }
.row { gap: .4rem }
h2, p { max-width: none; margin: 0 }
h2 { font-size: clamp(1.4rem, 4vw, 1.9rem) }

.pulls { display: grid; grid-template-columns: repeat(auto-fit, minmax(min(17rem, 100%), 1fr)); gap: .75rem; width: 100%; margin: .25rem 0; padding: 0; list-style: none }
.pulls li { padding: .8rem 1rem; border-radius: var(--radius); background: var(--card) }
.pulls h3 { display: flex; align-items: center; gap: .4rem; margin-bottom: .25rem; font-size: 1.1rem }
.pulls :global(svg) { color: var(--destructive) }
