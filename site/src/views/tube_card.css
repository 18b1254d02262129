li { display: grid; align-content: start; gap: 0.4rem; padding: 0.75rem 1rem 1rem; outline: none; break-inside: avoid }
h3 { font: 500 1.25rem var(--font-heading) }
.state { color: var(--muted-foreground) }
.advice { font-size: 1.1rem; font-weight: 600 }
