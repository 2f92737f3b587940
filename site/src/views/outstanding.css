.piles { display: flex; height: 0.9rem; overflow: hidden; border-radius: 0.45rem }
.piles i { transition: flex-grow 0.4s }

.pile-counted { background: var(--counted) }
.pile-rejected { background: var(--foreground) }
.pile-at_tables { background: var(--gold) }
.pile-halted { background: var(--halted) }
.pile-challenged { background: var(--challenged) }
.pile-to_come { background: light-dark(#cfc8b8, #4c4a44) }
