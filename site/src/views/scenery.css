/* It has its own layer, so that it isn't painted again as the chime moves. */
.landscape { position: absolute; width: 100%; height: 100%; will-change: transform }

stop, .stars, .sun, .hill, .leaf, .bough { transition: 1.2s }

.high { stop-color: var(--sky-high) }
.middle { stop-color: var(--sky-middle) }
.low { stop-color: var(--sky-low) }
.light { stop-color: var(--sun) }
.stars { fill: #fff; opacity: var(--stars) }
.sun { fill: var(--sun); translate: 0 var(--sun-drop) }

.far { fill: color-mix(in srgb, var(--land) 25%, var(--sky-middle)) }
.between { fill: color-mix(in srgb, var(--land) 62%, var(--sky-middle)) }
.near, .leaf { fill: var(--land) }
.leaf.pale { fill: color-mix(in srgb, var(--land) 68%, var(--sky-middle)) }
.bough { stroke: var(--land); stroke-linecap: round }

.mote {
  position: absolute;
  left: -1rem;
  width: 3px;
  height: 3px;
  border-radius: 50%;
  background: var(--sun);
  box-shadow: 0 0 6px 1px var(--sun);
}

@media (prefers-reduced-motion: no-preference) {
  .mote { animation: drift linear infinite }
}

@keyframes drift {
  30% { translate: 30vw -1.5rem }
  60% { translate: 60vw 0.5rem }
  to { translate: 105vw -2rem }
}
