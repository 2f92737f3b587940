.seats { display: grid; grid-template-columns: repeat(4, minmax(0, 1fr)); gap: 0.75rem }
.seat { display: flex; flex-direction: column; gap: 0.5rem; transition: border-color 0.5s }
.seat header { display: flex; align-items: center; justify-content: space-between; gap: 0.5rem }
.seat h3 { font-size: 1.05rem }
.settled { border-color: var(--success-mark); box-shadow: inset 0 3px var(--success-mark) }
.settled .badge { animation: stamp 0.45s ease-out }

.runners { display: grid; gap: 0.35rem }
.runners li { display: grid; grid-template-columns: minmax(0, 1fr) 2.6rem minmax(2.3rem, auto); align-items: center; line-height: 1.3 }
.filled { margin-top: -0.5rem; font-size: 0.78rem; color: var(--muted-foreground) }
.fate { text-align: end; white-space: nowrap; font-size: 0.7rem; font-weight: 700; color: var(--warning) }
.winner .fate { color: var(--success) }
.beaten .fate, .withdrawn .fate { color: inherit }
.votes, .ceiling { text-align: end; white-space: nowrap; font-variant-numeric: tabular-nums }
.ceiling { grid-column: span 2; font-size: 0.7rem; color: var(--muted-foreground) }
.winner { font-weight: 700 }
.winner .ceiling { font-weight: 400 }
.beaten, .withdrawn { --counted: var(--input); color: var(--muted-foreground) }
/* The word is wider than its column, so it takes room from the name and leaves the bar to scale. */
.withdrawn .name { padding-inline-end: 1.4rem }
.withdrawn .fate { justify-self: end }
.withdrawn .ceiling { min-height: 1lh }

.bar { position: relative; height: 0.65rem; background: var(--secondary) }
.bar i { position: absolute; inset-block: 0; transition: width 0.5s, left 0.5s }
.bar .goal { inset-block: -3px }
.won { background: var(--counted) }
.reach { background: repeating-linear-gradient(135deg, var(--counted) 0 1.5px, transparent 0 4px); opacity: 0.5 }
.goal { width: 2px; background: var(--foreground) }
.key .goal { width: 2px }

.verdict {
  min-height: 3.9rem;
  margin-top: auto;
  padding-top: 0.5rem;
  border-top: 1px solid var(--border);
  font-size: 0.8rem;
  line-height: 1.35;
}

@keyframes stamp {
  from { opacity: 0; transform: scale(2.2) rotate(-12deg) }
}

@container (54rem <= width < 62rem) {
  .seat h3 { font-size: 0.95rem }
  .badge :global(svg) { display: none }
}

@container (width < 54rem) {
  .seats { grid-template-columns: 1fr 1fr }
  .verdict { min-height: 2.8rem }
}

@container (width < 28rem) {
  .seats { grid-template-columns: 1fr }
}
