main {
  display: grid;
  grid-template-columns: minmax(0, 1fr);
  gap: 1.25rem 1.5rem;
  max-width: 104rem;
  margin-inline: auto;
  padding: 1rem var(--page-margin) calc(var(--clock-bar) + 0.5rem);
}

.count { display: grid; grid-template-columns: minmax(0, 1fr); align-content: start; gap: 1.25rem; container-type: inline-size }

@media (width >= 64rem) {
  main { grid-template-columns: 20rem minmax(0, 1fr) }
}
