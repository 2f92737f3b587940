.kind[aria-pressed="true"] { background: var(--selected); box-shadow: inset 0 0 0 1.5px var(--counted) }
.remedies { display: grid; grid-template-columns: auto auto; gap: 0.4rem }

.halt { border-color: var(--halted); background: var(--destructive-soft) }
.halt h3 { color: var(--destructive) }
.halt button { background: var(--card); box-shadow: inset 0 0 0 1px var(--halted) }
