.shade { stop-color: var(--metal-shade) }
.shine { stop-color: var(--metal-shine) }
.body { stop-color: var(--metal) }

.tube { cursor: pointer }
.mouth { fill: #221d1b; stroke: var(--metal-shine) }
.glow { fill: #fff3cf99; stroke: #fff3cf55; stroke-width: 7; stroke-linejoin: round }
.ripple { fill: none; stroke: #fff7df; stroke-width: 1.25 }
.cord { fill: none; stroke: #f3e6d0; stroke-width: 1.1 }
.glow, .ripple, .cord { pointer-events: none }
.hook { fill: none; stroke: var(--metal); stroke-width: 2.5 }
.wood { fill: var(--wood) }
.edge { fill: var(--dark-wood) }
.grain { fill: none; stroke: var(--dark-wood); opacity: 0.45 }
