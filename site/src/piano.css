.keyboard { position: relative; height: var(--keyboard-height, 3.25rem); border-top: 3px solid var(--primary); direction: ltr; isolation: isolate }
.piano-key { position: absolute; top: 0; display: flex; align-items: end; justify-content: center; height: 100%; min-width: 0; min-height: 0; padding: 0 0 1px; border: 1px solid #b9b2a8; border-top: 0; border-radius: 0 0 4px 4px; background: #fffdf8; color: #4d4740; font-size: clamp(.45rem, 1.2vw, .68rem); white-space: nowrap }
.piano-key.black { z-index: 1; height: 60%; border-color: #26222b; background: #26222b }
.piano-key.marked { background: #dcc9f5 }
.piano-key.black.marked { background: #5b3191 }
.piano-key:focus-visible { outline: 3px solid #c97a00; outline-offset: -3px }
.keyboard .piano-key:is(:active, .black:active) { background: #f0b95c }

.track { position: relative; align-self: stretch; min-height: 1.4rem; background-image: linear-gradient(to right, var(--border) 1px, transparent 1px); print-color-adjust: exact }
.bar { position: absolute; top: 50%; height: .4rem; translate: 0 -50%; border-radius: 1rem }
.bar:global(.voice) { height: 1.1rem; border-radius: .3rem; background: color-mix(in oklab, var(--chart-1) 36%, var(--card)) }
.bar:global(.part) { background: var(--chart-1) }
.bar:global(.strain) { height: .7rem; border-radius: .15rem; background: var(--destructive) }

@media (prefers-reduced-motion: no-preference) {
  .bar { transition: left .2s, width .2s }
}
