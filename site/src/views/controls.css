.dials { display: grid; grid-auto-flow: column; grid-auto-columns: minmax(0, 1fr); gap: 0.5rem }
.scales { display: grid; grid-template-columns: repeat(4, minmax(0, 1fr)); gap: 0.4rem }
.scales button { padding-inline: 0; border-radius: 2rem }

.scales [aria-pressed="true"] {
  border-color: var(--primary);
  background: var(--primary);
  color: var(--primary-foreground);
}

@container (width < 33rem) {
  .scales { grid-template-columns: 1fr 1fr }
}
