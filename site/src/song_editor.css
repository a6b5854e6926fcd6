.part-row { flex: 1; min-width: 0; padding-block: .35rem .5rem; display: grid; grid-template-columns: 2fr 1fr 1fr auto; gap: .75rem; align-items: start }
.part-row > button { margin-top: 1.6rem }

@media (max-width: 40rem) {
  .part-row { grid-template-columns: 1fr 1fr }
  .part-row > button { grid-area: 1 / 2; justify-self: end }
}
