.player {
  position: absolute;
  inset: auto 0 0;
  display: grid;
  justify-items: center;
  gap: 0.75rem;
  padding-bottom: min(3vh, 1.5rem);
}

small { color: #fffb }
.keys { display: flex; gap: 0.3rem }

.keys button {
  width: min(2.75rem, 10.5vw);
  aspect-ratio: 1;
  padding: 0;
  border: 1px solid #fff5;
  border-radius: 50%;
  background: #0008;
  color: #fff;
  font-size: 0.85rem;
  text-align: center;
  transition: background 0.9s, color 0.3s, box-shadow 0.9s;
}

.keys button:hover { border-color: #fff }

.keys .ringing {
  background: #fff0c8;
  box-shadow: 0 0 1.25rem #ffe7a8;
  color: #2b1a10;
  transition: none;
}

button:focus-visible { outline: 2px solid #fff; outline-offset: 2px }

.listen {
  min-width: 15rem;
  min-height: 2.9rem;
  border: 1px solid #fff5;
  border-radius: 2rem;
  background: #fff4dc;
  color: #2b1a10;
  font-size: 1.05rem;
  font-weight: 600;
}

.listen.is-on { background: #0005; color: #fff }

@media (width < 56rem) {
  small { display: none }
}
