.entries { display: grid; gap: 0.6rem; margin-top: 0.4rem }

form {
  display: grid;
  grid-template-columns: minmax(0, 1fr) 6.5rem;
  gap: 0.5rem;
  align-items: end;
}

form > :global(*) { margin: 0 }
form button { place-self: end stretch }
.whole { grid-column: 1 / -1 }
.scrap { justify-self: start }
