.shifts { display: grid; grid-template-columns: repeat(auto-fit, minmax(2.8rem, 1fr)); gap: .35rem }
.shift { position: relative; display: grid; justify-items: center; gap: .1rem; padding: .5rem 0; border: 1px solid var(--border); border-radius: var(--radius); background: var(--muted); color: var(--muted-foreground); justify-content: center }
.shift span { font: 700 1.1rem var(--font-heading) }
.shift small { display: flex; align-items: center; height: 1.1rem; font-size: .72rem; color: inherit }
.shift.fits { border-color: var(--success-mark); background: var(--success-soft); color: var(--success) }
.shift.fits.so-far { border-style: dashed; background: none }
.shift:hover { border-color: var(--ring) }
.shift[aria-pressed=true] { box-shadow: 0 0 0 2px var(--background), 0 0 0 4px var(--ring) }
.shift.suggested::after { content: "★"; position: absolute; inset: 0 .2rem auto auto; font-size: .7rem }
