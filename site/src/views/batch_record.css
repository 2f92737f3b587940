.heading { display: block; font-weight: 700; color: var(--muted-foreground) }
.mismatch { color: var(--destructive); font-weight: 700 }

.chain { margin: 0; padding: 0; font-size: 0.85rem; line-height: 1.35 }
.chain li { display: grid; grid-template-columns: 4.4rem 1fr }
.chain time { color: var(--muted-foreground); font-variant-numeric: tabular-nums }
.chain p { position: relative; padding: 0 0 0.5rem 0.8rem; border-left: 2px solid var(--border) }
.chain p::before { content: ""; position: absolute; top: 5px; left: -5px; width: 8px; height: 8px; border-radius: 50%; background: currentColor }
