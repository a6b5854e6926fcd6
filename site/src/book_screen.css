.entry { display: grid; justify-items: start; gap: .1rem; padding-block: .3rem; overflow-wrap: anywhere }
.row-link { font: 700 1.1rem var(--font-heading) }
