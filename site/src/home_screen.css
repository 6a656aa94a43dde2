.den { display: grid; grid-template-columns: 5fr 7fr; gap: 1.25rem }

@media (max-width: 52rem) {
  .den { grid-template-columns: minmax(0, 1fr); gap: 0.75rem }
}
