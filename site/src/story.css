/* It has room for its longest text, so that nothing moves under the pointer when that changes. */
.narration { min-height: var(--narration-height, 5.4em); margin: 0; line-height: 1.35 }

.gauge { display: grid; grid-template-columns: 1fr auto; align-items: baseline; align-content: start }
svg, .tube { grid-column: 1 / -1 }

path { fill: none; stroke: #55625f; stroke-width: 2; stroke-linecap: round }
path.made { stroke: var(--ember); stroke-width: 3 }

.tube { padding: 2px; border: 2px solid #66736f; border-radius: 1rem }
.tube div { height: .55rem; border-radius: 1rem; background: var(--yolk); transition: width .3s, background .6s }
.cool b { color: var(--frost) }
.cool .tube div { background: var(--frost) }
