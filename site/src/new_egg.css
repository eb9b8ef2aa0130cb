.opener { height: auto; border: 1px solid var(--graphite); background: none }
.chooser { background: var(--pale-slate); color: var(--chalk) }
h2 { font-size: 1.5rem; color: var(--chalk) }

.tunes { display: grid; grid-template-columns: 1fr 1fr; gap: .6rem; margin: 1rem 0 }
.tunes button {
  display: grid;
  justify-items: center;
  justify-content: stretch;
  align-content: start;
  gap: .2rem;
  padding: .8rem .5rem;
  border: 2px solid #55625f;
  text-align: center;
}
.tunes button:hover { border-color: var(--yolk) }
small { color: var(--dust) }
svg { width: 4.5rem; height: auto }
.rim { fill: var(--slate); stroke: var(--chalk); stroke-width: 16 }
