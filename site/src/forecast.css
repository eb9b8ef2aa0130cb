.forecast { display: grid; grid-template-columns: 1fr auto; grid-column: 1 / -1; align-items: baseline }
svg { grid-column: 1 / -1; overflow: visible }

.soon { fill: #2b3837 }
.clash { fill: #6b1d18; stroke: #ff6b5e }
.call-rest { fill: #66736f }
.call-growl { fill: #3d0d0a; stroke: var(--ember); stroke-width: 2.5 }
