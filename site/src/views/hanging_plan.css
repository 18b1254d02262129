.drawings { display: grid; grid-template-columns: 5fr 7fr; gap: 1.5rem; align-items: end }

@container (width < 33rem) {
  .drawings { grid-template-columns: 1fr }
}

svg { display: block; width: 100% }
figcaption, dt { color: var(--muted-foreground); font-size: 0.8rem }
figcaption { margin-top: 0.5rem; text-align: center }

dl {
  display: grid;
  grid-template-columns: repeat(auto-fill, minmax(9rem, 1fr));
  gap: 0.75rem;
  margin: 0;
}

dd { margin: 0; font: 500 1.2rem var(--font-heading) }

text { fill: currentColor; font-size: 12px; text-anchor: middle; dominant-baseline: central }
.note { font-size: 14px; font-weight: 600 }
.level { fill: var(--muted-foreground); text-anchor: end }
.legend { text-anchor: end }
.cord-length, .legend { fill: var(--primary-text) }
.tube-length { fill: #1d1712; text-anchor: start }
.on-wood { fill: #fff }

.disc { fill: color-mix(in srgb, var(--wood) 30%, transparent); stroke: var(--wood) }
.striker { fill: var(--dark-wood) }
.guide { fill: none; stroke: var(--muted-foreground); stroke-width: 0.75; stroke-dasharray: 4 3 }

.tube {
  fill: color-mix(in srgb, var(--metal), var(--metal-shine));
  stroke: var(--metal-shade);
  stroke-width: 1.5;
}

.cord { stroke: var(--primary); stroke-width: 1.25 }
.hole { fill: #1d1712 }
