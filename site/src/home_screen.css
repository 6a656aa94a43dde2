.den { display: grid; grid-template-columns: 5fr 7fr; gap: 1.25rem }
.homework { --gap: 0.75rem; margin-top: 0.75rem }

@media (max-width: 52rem) {
  .den { grid-template-columns: minmax(0, 1fr); gap: 0.75rem }
}
