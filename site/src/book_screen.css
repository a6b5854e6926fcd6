.entry { display: grid; justify-items: start; gap: .1rem; padding-block: .3rem }
.row-link { font: 700 1.1rem var(--font-heading) }

/* On a phone, the songs get most of the first screen. */
@media (max-width: 40rem) {
  .stats { grid-template-columns: 1fr 1fr; gap: 0 1.5rem; margin-block: .5rem 0 }
  .stats > div { display: flex; flex-direction: row; align-items: center; justify-content: space-between; padding: 0; border: 0 }
  .stats dd { margin: 0; font-size: 1rem }
  header { margin-bottom: 0 }
  :global(.shell) > :global(main) > .songs { --gap: 0; margin-top: .5rem }
  .controls { flex-wrap: nowrap }
  .controls > :global(:first-child) { flex: 1; min-width: 0 }
}
