.cell { pointer-events: auto; cursor: pointer; outline: none; -webkit-tap-highlight-color: transparent }
.cell[aria-readonly="true"] { cursor: not-allowed }
.area { fill: transparent }
.marks { pointer-events: none; transform-box: fill-box; transform-origin: center }

.border { stroke: currentColor; stroke-width: 2; stroke-opacity: .5; fill: currentColor; fill-opacity: .04 }

/* Once it has hatched, an edge is bright on a dark band, which shows on both the scales and the eye. */
.casing { stroke: #170404; stroke-width: 6.5; stroke-opacity: .8 }
.casing + .border { stroke-width: 2.5; stroke-opacity: 1 }

.cell[aria-checked="true"] .border { stroke-opacity: 1; fill-opacity: .2 }
.cell:focus-visible .area { stroke: white; stroke-width: 5 }
@media (hover: hover) {
  .cell:hover .border { stroke-width: 4; stroke-opacity: 1 }
}

.scribble { stroke: currentColor; stroke-width: 8; stroke-dasharray: 1; animation: draw .14s linear }
@keyframes draw { from { stroke-dashoffset: .8 } }

/* Dashes set faint chalk apart even where a hen is standing on it. */
.cell:is(.faint, .firming) .scribble { stroke-width: 4; stroke-opacity: .5 }
.cell:is(.faint, .firming) .border { stroke-width: 4; stroke-dasharray: 7 11; fill-opacity: .04 }
.cell.firming .scribble { animation: draw .14s linear, firm-up var(--beat) forwards }
.cell.firming .border { animation: close-up var(--beat) forwards }
@keyframes firm-up { 45% { stroke-width: 4; stroke-opacity: .5 } 80%, to { stroke-width: 8; stroke-opacity: 1 } }
@keyframes close-up { 45% { stroke-dasharray: 7 11 } 80%, to { stroke-dasharray: 18 0; stroke-width: 2; fill-opacity: .2 } }

.smudge { stroke: currentColor; stroke-width: 14; stroke-opacity: .25 }
.cell.fading .marks .border { stroke-width: 6; stroke-dasharray: 0 14; stroke-opacity: 1; fill-opacity: .15 }

.cell.cracked { color: var(--ember) }
.cell.cracked .border { stroke: #ffd9ad; stroke-opacity: 1; stroke-linejoin: miter; fill-opacity: 0 }

/* The chalk draws back to let the dragon show, and its shadow sets it off against the eye. */
.chalk { transform-box: fill-box; transform-origin: center; transition: scale 1s }
.cracked .chalk { scale: .78 }
.cell .chalk.shrunk { scale: .5 }
.shadow { stroke: #2a0806; stroke-width: 22 }

.cell.sounding .border { fill: currentColor; fill-opacity: .75; stroke: white; stroke-width: 5 }

.cell.trembling .marks { animation: tremble .13s linear infinite }
.cell:is(.trembling, .too-late) .border { stroke: #ff6b5e; stroke-width: 7 }
@keyframes tremble {
  25% { transform: translateX(-2.5px) rotate(-3deg) }
  75% { transform: translateX(2.5px) rotate(3deg) }
}

.countdown circle { fill: #b3231a; stroke: var(--slate); stroke-width: 3 }
.countdown text { fill: white; font: 700 29px system-ui, sans-serif; text-anchor: middle }
