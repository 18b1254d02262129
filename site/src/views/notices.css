.notice { display: flex; align-items: center; gap: 1rem; margin: 0.5rem }
p { flex: 1 }

/* They lie over the sky, since a dial mustn't move from under the pointer when one goes. */
@media screen and (width >= 56rem) {
  .notices { position: fixed; z-index: 1; width: min(44%, 36rem) }
}
