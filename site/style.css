@import "stet/look";

@palette { color: #b0572a; gray: warm }

:root {
  --font-heading: "Iowan Old Style", "Palatino Linotype", Palatino, Georgia, "Liberation Serif", serif;
  --background: light-dark(#fbf7f0, #1b1816);
  --wood: #b98652;
  --dark-wood: #7c5230;
}

.metal-aluminum { --metal: #b9c2cb; --metal-shine: #fbfdff; --metal-shade: #636e7b }
.metal-copper { --metal: #d98a5a; --metal-shine: #ffe0c4; --metal-shade: #7c3b1e }
.metal-brass { --metal: #d3ae55; --metal-shine: #fff5c8; --metal-shade: #7a5c1b }
.metal-steel { --metal: #969ca1; --metal-shine: #e2e7ea; --metal-shade: #41474d }

body { margin: 0 }
h1, h2, h3, p, figure { margin: 0 }
h1 { font-size: clamp(1.8rem, 3.2vw, 2.6rem); font-weight: 500 }
h2 { font: 500 1.6rem / 1.2 var(--font-heading) }
h3 { font-size: 0.95rem }

main { display: grid; grid-template-columns: minmax(0, 1fr) min(56%, 54rem) }

@media (width < 56rem) {
  main { display: block }
}

.workshop { container-type: inline-size; min-width: 0; padding: 0 clamp(1rem, 3vw, 3rem) }
.workshop > header {
  display: flex;
  flex-wrap: wrap;
  align-items: center;
  justify-content: space-between;
  gap: 0.5rem;
  padding-top: clamp(1rem, 3vw, 2rem);
}

.workshop > section {
  display: grid;
  grid-template-columns: minmax(0, 1fr);
  gap: 1rem;
  padding-block: 1.5rem;
}

.workshop > section + section { border-top: 1px solid var(--border) }

/* A phone has no room for the table's last column, the tuning. */
@container (width < 30rem) {
  .tubes :is(th, td) { padding-inline: 0.2rem; font-size: 0.8rem }
  .tubes td:not(:first-child) { white-space: normal }
  .tubes :is(th, td):last-child { display: none }
}

@media screen {
  .print-only { display: none }
}

@media print {
  :root { --background: #fff }
  main { display: block }
  .screen-only { display: none !important }
  .workshop { padding: 0 }
  .workshop > header { padding-block: 0 1rem }
  .workshop > section { break-inside: avoid }
}
