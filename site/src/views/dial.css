.dial {
  position: relative;
  display: grid;
  justify-items: center;
  align-content: start;
  text-align: center;
}

label {
  margin-bottom: 0.25rem;
  color: var(--muted-foreground);
  font-size: 0.72rem;
  font-weight: 600;
  letter-spacing: 0.12em;
  text-transform: uppercase;
}

svg {
  width: min(100%, 7.5rem);
  border-radius: 50%;
  cursor: grab;
  touch-action: none;
  user-select: none;
}

svg:active { cursor: grabbing }
.locked svg { opacity: 0.45; cursor: not-allowed; touch-action: auto }
input:focus-visible + svg { outline: 2px solid var(--primary) }
strong { font: 500 clamp(1rem, 4vw, 1.25rem) / 1.3 var(--font-heading) }
small { color: var(--muted-foreground); line-height: 1.25 }

/* On a phone some hints take two lines, which would move everything below them. */
@container (width < 33rem) {
  small { min-height: 2lh }
}

.tick { stroke: #8886; stroke-width: 1.8; stroke-linecap: round }
.tick.lit { stroke: var(--primary-text) }
.rim { fill: #3a2f29; filter: drop-shadow(0 2px 2px #0006) }
.knurl { fill: none; stroke: #7d6b5e; stroke-width: 4; stroke-dasharray: 1 }
.cap { fill: #cf8a55; stroke: #eebd8f; stroke-width: 1.5 }
.needle { stroke: #2b1a10; stroke-width: 4; stroke-linecap: round }

@media (prefers-reduced-motion: no-preference) {
  .knob { transition: rotate 120ms ease-out }
}
