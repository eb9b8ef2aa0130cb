.body { fill: #fffdf5; stroke: var(--slate); stroke-width: 6; paint-order: stroke }
.wing { fill: currentColor; stroke: var(--slate); stroke-width: 2; transform-origin: 9px -24px }
.comb, .wattle { fill: #ff6b5e }
.beak { fill: #ffb73d }
.eye { fill: #111 }
.legs { stroke: #ffb73d; stroke-width: 3 }
.noise { stroke: currentColor; stroke-width: 4; animation: fade .5s forwards }

.pose-cluck .bird { translate: 0 9px; animation: plop .25s ease-out }
.pose-cluck .legs { display: none }

.pose-squawk .bird { animation: startle .35s ease-out }
.pose-squawk .noise { stroke: #ff6b5e; stroke-width: 6 }

/* She won't sit on the dragon, so she flaps over it. */
.pose-growl { translate: 0 -22px }
.pose-squawk .wing, .pose-growl .wing { animation: flap .09s infinite alternate }

@keyframes fade { 50% { opacity: 1 } to { opacity: 0 } }
@keyframes plop { from { scale: 1.25 .8 } }
@keyframes startle { from { scale: 1.6; rotate: -18deg } }
@keyframes flap { to { rotate: 75deg; scale: 1.3 } }
