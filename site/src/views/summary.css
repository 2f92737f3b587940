#summary { gap: 0.7rem; border-color: var(--gold); box-shadow: inset 0 3px var(--gold) }
.results li { display: grid; padding-block: 0.4rem; border-bottom: 1px solid var(--border) }
.results b { font: 700 1.2rem var(--font-heading) }
.results small { color: var(--muted-foreground) }
