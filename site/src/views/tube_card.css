li { display: grid; align-content: start; gap: 0.4rem; padding: 0.75rem 1rem 1rem; outline: none; break-inside: avoid }
h3 { font: 500 1.25rem var(--font-heading) }
.state { color: var(--muted-foreground) }
.advice { font-size: 1.1rem; font-weight: 600 }

.entries { display: grid; gap: 0.6rem; margin-top: 0.4rem }

form {
  display: grid;
  grid-template-columns: minmax(0, 1fr) 6.5rem;
  gap: 0.5rem;
  align-items: end;
}

form > :global(*) { margin: 0 }
form button { place-self: end stretch }
.whole { grid-column: 1 / -1 }
.scrap { justify-self: start }
