form { max-width: none }
.part-row { display: grid; grid-template-columns: 2fr 1fr 1fr auto; gap: .75rem; align-items: start }
.part-buttons { display: flex; padding-top: 1.6rem }

@media (max-width: 40rem) {
  .part-row { grid-template-columns: 1fr 1fr; padding-top: .75rem; border-top: 1px solid var(--border) }
  .part-buttons { grid-area: 1 / 2; justify-content: end }
}
