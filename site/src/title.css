h1 { margin: 0 }
svg { display: block; width: 100%; fill: none; stroke: var(--chalk); stroke-width: 4; stroke-linecap: round; stroke-linejoin: round }
.yolk { stroke: var(--yolk) }

@media (forced-colors: active) {
  svg, .yolk { stroke: CanvasText }
}
