form { grid-template-columns: minmax(0, 1fr) }
.big-piano { --keyboard-height: 8.5rem; overflow-x: auto }
.big-piano :global(.keyboard) { min-width: 54rem }
.big-piano :global(.piano-key) { padding-bottom: .4rem; font-size: .75rem }
.trying { min-height: 2.25rem }
.ends { display: grid; grid-template-columns: repeat(2, minmax(0, 12rem)); gap: 1rem }
.my-part { padding-block: .25rem }
.my-part a { font: 700 1.05rem var(--font-heading) }
.my-part .status { white-space: normal }
