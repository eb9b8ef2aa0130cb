.part { transition: scale .5s cubic-bezier(.3, 1.8, .6, 1), rotate .35s ease-out; animation: sprout .5s ease-out }
.roaring .part:not([data-part="horn"]) { rotate: -6deg }
@keyframes sprout { from { scale: 0 } }

.web { fill: #6b1d18; stroke: var(--ember); stroke-width: 4 }
.skin { fill: #a83220; stroke: var(--ember); stroke-width: 5 }
.rib { stroke: var(--ember); stroke-width: 5 }
.bone { stroke: var(--ember); stroke-width: 12 }
.ivory { fill: #f6dfae }
.ridge { stroke: #a9854a; stroke-width: 3 }

.hide { fill: #561310 }
.scale { stroke: #a83220; stroke-width: 2.5 }

.eye { scale: 1 .025; rotate: -4deg }
.eye.open { scale: 1; animation: wake 3s ease-in-out, blink 7s 3s infinite }
.lids { fill: #170404; stroke: var(--ember); stroke-width: 7 }
.pupil { fill: #120303; transition: translate .3s ease-out }
.glint { fill: white }

@keyframes wake { from, 15% { scale: 1 .025 } 45% { scale: 1 .35 } 60% { scale: 1 .15 } }
@keyframes blink { 94% { scale: 1 } 97% { scale: 1 .05 } }
