aside { display: grid; align-content: start; gap: 0.6rem; outline: 0; font-size: 0.85rem; line-height: 1.4 }
.section-head { margin: 0 }
aside :global(section) { display: grid; gap: 0.5rem }
aside :global(h3) { display: flex; align-items: center; gap: 0.4rem; font-size: 0.95rem }

.welcome { border-color: var(--gold); background: var(--warning-soft) }
.holdup, .unreadable { display: flex; align-items: center; gap: 0.6rem; border-color: var(--warning-mark); background: var(--warning-soft) }
.unreadable { border-color: var(--halted); background: var(--destructive-soft) }
.standing { padding: 0.5rem 0.85rem }
