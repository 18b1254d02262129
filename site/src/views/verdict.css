/* It has room for two lines, so that the form below doesn't jump as the verdict changes. */
.verdict {
  --tone: #3f8f62;
  display: grid;
  align-content: center;
  min-height: 4rem;
  padding: 0.5rem 1rem;
  border-left: 4px solid var(--tone);
  border-radius: var(--radius);
  background: color-mix(in srgb, var(--tone) 12%, transparent);
}

.changed { --tone: #d8921f }
