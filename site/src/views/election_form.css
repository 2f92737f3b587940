.election, fieldset, .race { display: grid; grid-template-columns: minmax(0, 1fr); gap: 0.5rem; min-width: 0; outline: 0 }
.election { gap: 1.5rem }
legend { font-weight: 700 }
.race legend, .race p { font-size: 0.85rem }
.add { justify-self: start }

.line { position: relative; display: flex; flex-wrap: wrap; align-items: start; gap: 0.4rem 0.5rem; padding-inline-end: 2.5rem; outline: 0 }
.line.panel { padding-inline-end: 3.1rem }
.line > .field-error { flex-basis: 100% }
.remove { position: absolute; top: 1.3rem; right: 0 }
.panel.line > .remove { top: 2.1rem; right: 0.5rem }

label { flex: 1 1 5.5rem; gap: 0.15rem; min-width: 0; margin: 0 }
label > span { font-size: 0.78rem; color: var(--muted-foreground) }
[data-part="name"] { flex: 4 1 8rem }
[data-part="district"] { flex: 2 1 7rem }
[data-part="kind"] { flex-basis: 6.5rem }
input, select { width: 100%; min-width: 0 }
