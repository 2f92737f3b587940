form { max-width: none }
fieldset { display: grid; gap: 0.6rem }
legend { font-weight: 700 }
.scenario { width: 100%; padding: 0.55rem 0.7rem; border: 1px solid var(--border); border-radius: 0.5rem }
.scenario:has(:checked) { border-color: var(--counted); background: var(--selected) }
.scenario span { display: grid }
.scenario small { color: var(--muted-foreground) }
#begin { scroll-margin-block: 1.5rem }
