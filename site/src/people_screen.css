.people {
  display: grid;
  grid-template-columns: minmax(0, 1fr) 21rem;
  align-items: start;
  gap: 2rem;
}

@media (max-width: 60rem) {
  .people { grid-template-columns: minmax(0, 1fr) }
}
