p, dl, dd, h3, ul, [role=status], .parts, .absent { margin: 0 }
ul { display: grid; gap: .25rem; padding: 0; list-style: none }
li .badge, .standings :global(.badge) { white-space: normal }
h3 { margin-bottom: .35rem; font-size: 1rem }
.headline { font-weight: 600 }

.standings { display: grid; grid-template-columns: 1fr 1fr; gap: .75rem }
.standings > div { display: grid; align-content: start; gap: .3rem; padding: .6rem .8rem; border: 1px solid var(--border); border-radius: var(--radius) }
.standings dt { color: var(--muted-foreground) }
.parts { display: grid; grid-template-columns: repeat(auto-fill, minmax(9rem, 1fr)); gap: 1rem }
.absent { padding-top: .75rem; border-top: 1px solid var(--border) }
