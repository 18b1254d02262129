ol { display: grid; gap: 0.9rem; margin: 0; padding: 0; list-style: none }
li { break-inside: avoid }

.sums {
  display: flex;
  flex-wrap: wrap;
  gap: 0 0.75rem;
  margin: 0 0 0.3rem;
  font-variant-numeric: tabular-nums;
}

.sums span { color: var(--muted-foreground) }

/* What the tubes don't cover is the offcut. */
.bar {
  display: flex;
  height: 1.75rem;
  border-radius: 3px;
  background: repeating-linear-gradient(135deg, #8885 0 1px, #8881 1px 7px);
  box-shadow: 0 0 0 1px #8886;
  print-color-adjust: exact;
}

.bar span { flex: none }

.cut {
  container-type: inline-size;
  background: linear-gradient(var(--metal), var(--metal-shine) 30%, var(--metal) 70%, var(--metal-shade));
  color: #1d1712;
  font-size: 0.8rem;
  font-weight: 600;
  line-height: 1.75rem;
  text-align: center;
}

/* This part of the piece is gone. */
.sawn { background: #4a423c; color: #fff; text-decoration: line-through }

/* A name is left out where it wouldn't fit its tube. These widths allow for a wide font. */
@container (width < 1.7em) {
  .name { display: none }
}

@container (width < 2.35em) {
  .name.sharp { display: none }
}

.kerf { z-index: 1; background: #1d1712; box-shadow: 0 0 0 0.75px #1d1712 }
