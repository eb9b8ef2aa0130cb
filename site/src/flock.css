.hopping { animation: hop var(--beat) linear forwards }
.hopping.returning { animation-name: fly-back }

@keyframes hop {
  55% { transform: none }
  78% { transform: translate(calc(var(--right) / 2), calc(var(--down) / 2 - 11px)) rotate(7deg) }
  to { transform: translate(var(--right), var(--down)) }
}

@keyframes fly-back {
  35% { transform: translate(0, 0) scaleX(1) }
  42% { transform: translate(0, -8px) scaleX(-1) }
  68% { transform: translate(calc(var(--right) / 2), -20px) scaleX(-1); opacity: .35 }
  94% { transform: translate(var(--right), -6px) scaleX(-1) }
  to { transform: translate(var(--right), var(--down)) scaleX(1) }
  35%, to { opacity: 1 }
}

.flame { fill: #6fd8ff; stroke: #0b2230; stroke-width: 5; paint-order: stroke }
.flame.singing { scale: 1.6 }
.heart { fill: white; stroke: none }

.listener { animation: flutter-down 1.2s ease-out }
@keyframes flutter-down { from { translate: 0 -320px; rotate: -360deg; opacity: 0 } }
