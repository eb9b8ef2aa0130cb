ul { display: grid; gap: .5rem; margin: 0; padding: 0 }
li {
  display: grid;
  grid-template-columns: 2.1rem 3.5rem repeat(2, minmax(1.5rem, 2.5rem)) minmax(6.9rem, 1fr);
  align-items: center;
  gap: .25rem;
  margin: 0;
}
svg { overflow: visible; fill: none; stroke-linecap: round }
svg :global(.noise) { display: none }
.note, .amount span { color: var(--dust); font-size: .9rem }
.amount span { text-align: end }
.name { display: grid; line-height: 1 }

/* A quick second tap is another nudge, and mustn't zoom the page. */
.nudge { width: 100%; min-width: 0; padding: 0; border: 1px solid var(--graphite); background: none; color: inherit; touch-action: manipulation }

select { width: 100%; min-width: 0; border-color: var(--graphite); background-color: var(--pale-slate) }
li select { width: 6.9rem; justify-self: end }
.range { accent-color: var(--yolk); min-width: 0 }

.tuning { display: grid; grid-template-columns: 1fr 4.4rem; gap: .7rem .45rem }
.amount { grid-column: 1 / -1; grid-template-columns: 3.6rem 1fr 1.7rem; align-items: center }
.amount > * { grid-column: auto }

@media (forced-colors: active) {
  /* The browser draws its own arrow, so it needs no room for ours. */
  select { padding-inline: .5rem 0 }

  /* Each line gets a backing, which would cut into the one above. */
  .name { line-height: 1.15 }
}
