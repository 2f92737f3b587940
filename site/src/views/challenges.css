section { outline: 0; --ruling: var(--challenged) }
[data-ruling="accept"] { --ruling: var(--success) }
[data-ruling="reject"] { --ruling: var(--muted-foreground) }
.badge { margin-inline-start: auto; background: var(--challenged); color: var(--card) }

.picker { display: grid; grid-template-columns: repeat(10, 1fr); gap: 0.25rem }
.picker button { height: 1.5rem; border: 1px solid var(--ruling); border-radius: 0.2rem; color: var(--ruling); font-size: 0.75rem; font-weight: 700; text-align: center }
.picker button:not([data-ruling]) { background: var(--ruling); color: var(--card) }
.picker [data-ruling="reject"] { text-decoration: line-through }
.picker [aria-pressed="true"] { box-shadow: 0 2px var(--card), 0 5px var(--foreground) }

.envelope {
  margin-top: 0.2rem;
  padding: 0.5rem 0.7rem;
  border: 5px solid;
  border-image: repeating-linear-gradient(135deg, var(--challenged) 0 8px, transparent 0 16px) 5;
  background: light-dark(#fdf8ea, #2b2822);
}

.envelope small { color: var(--muted-foreground) }
.envelope p { font: 1rem/1.25 var(--font-heading) }
.outcome { display: flex; align-items: center; gap: 0.7rem; min-height: 2.25rem }
.stamp { padding: 0.1rem 0.4rem; border: 2px solid; border-radius: 0.25rem; color: var(--ruling); font-weight: 700; text-transform: uppercase; rotate: -4deg }
.next { justify-self: end }
.waiting { font-size: 0.78rem }
.waiting + .waiting { margin-top: -0.4rem }
