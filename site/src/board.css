/* Only the cells take the pointer, so that a hen is never in the way of the chalk. */
.board {
  display: block;
  width: 100%;
  max-height: max(100dvh - var(--above-board, 1rem), 32rem);
  overflow: visible;
  fill: none;
  stroke-linecap: round;
  stroke-linejoin: round;
  pointer-events: none;
  touch-action: manipulation;
  -webkit-user-select: none;
  user-select: none;
}

#glow stop { stop-color: var(--ember); transition: stop-color 1.5s }
#glow.cold stop { stop-color: var(--frost) }
.snowflake { stroke: var(--frost); stroke-width: 3; animation: settle .8s }
@keyframes settle { from { opacity: 0 } }

.eggshell { fill: #2b3837; fill-rule: evenodd }
.eggshell.thin { fill: #2a1712; fill-opacity: .16; transition: fill 2s, fill-opacity 2s }
.rim { stroke: var(--chalk); stroke-width: 6 }
.sketch { stroke: var(--chalk); stroke-width: 2; stroke-dasharray: 420 40 180 90; opacity: .45 }

.nest { stroke: #dfbd6b; stroke-width: 3.5 }
.nest path:nth-child(3n) { stroke: #a9854a }
.nest path:nth-child(4n) { stroke: #f5e3a6; stroke-width: 2 }

.fissures { stroke: #ffc58a; stroke-width: 2.2; stroke-linejoin: miter; opacity: .8 }
.thin ~ .fissures { opacity: .3; transition: opacity 2s }

.shard { fill: var(--chalk); opacity: 0; animation: scatter var(--beat) ease-out }
@keyframes scatter { from, 60% { opacity: 1 } to { translate: 120px 0; rotate: 200deg } }
