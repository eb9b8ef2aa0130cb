.forecast { display: grid; grid-template-columns: 1fr auto; grid-column: 1 / -1; align-items: baseline }
svg { grid-column: 1 / -1; overflow: visible }

.soon { fill: #2b3837 }
.clash { fill: #6b1d18; stroke: #ff6b5e }
.call-rest { fill: var(--graphite) }
.call-growl { fill: #3d0d0a; stroke: var(--ember); stroke-width: 2.5 }

.key { grid-column: 1 / -1; display: flex; gap: 1rem; margin-top: .3rem; color: var(--dust); font-size: .9rem }
.key span { display: flex; align-items: center; gap: .35rem }
.key i { width: .7rem; height: .7rem; border-radius: 1rem }
.key .dot { background: var(--chalk) }
.key .ring { border: 2.5px solid var(--ember); background: #3d0d0a }
.key .bar { width: .6rem; height: 1.15rem; border: 1px solid #ff6b5e; background: #6b1d18 }

/* Each sign keeps its colors, on a bit of slate, as it is in the picture. */
@media (forced-colors: active) {
  .key span {
    forced-color-adjust: none;
    gap: .65rem;
    padding-left: .35rem;
    background: linear-gradient(to right, var(--slate) 1.4rem, transparent 0);
    color: CanvasText;
  }
}
