.group { display: grid; gap: 0.5rem }

.fields {
  display: grid;
  grid-template-columns: repeat(auto-fill, minmax(10.25rem, 1fr));
  gap: 0.75rem;
  align-items: end;
  outline: none;
}

.fields input { min-width: 0; width: 100% }
.piece b { padding-left: 0.6rem; color: var(--primary-text) }
.another { border-style: dashed; background: none }
