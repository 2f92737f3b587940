header {
  display: flex;
  flex-wrap: wrap;
  align-items: center;
  justify-content: space-between;
  gap: 0.6rem 1.5rem;
  padding: 0.7rem var(--page-margin);
  background: #12312f;
  color: var(--foreground);
  --secondary: #264a47;
  --accent: #325a56;
}

.title, .controls { display: flex; align-items: center; gap: 0.5rem }
.controls { flex-wrap: wrap }
.title :global(svg) { flex: none; width: 2.1rem; height: 2.1rem; color: var(--gold) }
h1 { font-size: 1.3rem; line-height: 1.15 }
hgroup p { margin: 0; font-size: 0.8rem; color: #b3cdc8 }

.clock { display: grid; width: 6.6rem; line-height: 1.15 }
.clock time { font-size: 1.3rem; font-weight: 700; font-variant-numeric: tabular-nums; white-space: nowrap }
.clock small { color: #b3cdc8 }

/* It keeps its place, so that the second click of a double click lands where the first did. */
.unoffered { visibility: hidden }

.play { min-width: 6.4rem; background: var(--gold); color: #241a02 }
.play:hover:enabled { filter: brightness(1.08) }

@media (width < 75rem) {
  .commands { margin-inline-start: auto }
}

@media (width >= 40rem) {
  header { position: sticky; top: 0; z-index: 10 }
}

/* On a phone the page is long, so the clock stays within reach at the bottom. */
@media (width < 40rem) {
  .transport { position: fixed; inset: auto 0 0; z-index: 10; justify-content: space-between; padding: 0.5rem var(--page-margin); background: inherit }
}

@media (width < 30rem) {
  .clock { width: 5.4rem }
  .clock time { font-size: 1.05rem }
  .segmented button { padding-inline: 0.4rem }
}
