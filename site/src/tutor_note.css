.note {
  display: flex;
  align-items: center;
  gap: 0.75rem;
  padding: 0.75rem 1.25rem;
  border-radius: var(--radius);
  background: var(--highlight);
}

.note p { max-width: none; margin: 0; white-space: pre-line }
form { max-width: none; gap: 0.6rem }
textarea { min-height: 3.5rem }
button { justify-self: end }
