ul { display: grid; gap: .3rem; margin: 0; padding: 0 }
li { display: grid; grid-template-columns: 2.1rem 1fr auto 6.9rem; align-items: center; gap: .45rem; margin: 0 }
svg { overflow: visible; fill: none; stroke-linecap: round }
svg :global(.noise) { display: none }
.note, .slider span { color: var(--dust); font-size: .9rem; text-align: end }

select { width: 100%; min-width: 0; border-color: #66736f; background-color: #243030 }
input { accent-color: var(--yolk); min-width: 0 }

.tuning { display: grid; grid-template-columns: 1fr 4.4rem; gap: .7rem .45rem }
.slider { grid-column: 1 / -1; grid-template-columns: 3.6rem 1fr 1.7rem; align-items: center }
.slider > * { grid-column: auto }
