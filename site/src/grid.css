.cell { cursor: pointer; outline: none; -webkit-tap-highlight-color: transparent }
.area { pointer-events: fill }

.border { stroke: currentColor; stroke-width: 2; stroke-opacity: .5; fill: currentColor; fill-opacity: .04 }
.cell[aria-checked="true"] .border { stroke-opacity: 1; fill-opacity: .2 }
.cell:focus-visible .area { stroke: white; stroke-width: 5 }
@media (hover: hover) {
  .cell:hover .border { stroke-width: 4; stroke-opacity: 1 }
}

.scribble { stroke: currentColor; stroke-width: 8; stroke-dasharray: 1; animation: draw .14s linear }
@keyframes draw { from { stroke-dashoffset: .8 } }
