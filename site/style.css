@import "stet/look";

@palette { color: #17726a; gray: warm }

:root {
  --font-sans: -apple-system, "Segoe UI", Roboto, "Liberation Sans", sans-serif;
  --font-heading: "Iowan Old Style", Georgia, "Liberation Serif", serif;
  --page-margin: clamp(0.75rem, 2vw, 1.5rem);
  --clock-bar: 4.5rem;
  --paper: light-dark(#f5f1e8, #131514);
  --gold: #e9b949;
  --counted: light-dark(#17726a, #4fb8ab);
  --halted: light-dark(#c8372d, #f0776c);
  --challenged: light-dark(#7450b8, #b79cf0);
}

html { scroll-padding-block: 5rem }
html, body { background: var(--paper) }
h1, h2, h3, p { margin: 0 }
/* A board's own names may be long, with nowhere to break. */
h1, h2, h3, p, li, small, td.wrap, .toast { overflow-wrap: anywhere }
h2 { font-family: var(--font-heading) }
:where(main) :is(ul, ol) { margin: 0; padding: 0; list-style: none }

.pair { display: grid; grid-template-columns: 1fr 1fr; gap: 0.4rem }
.target { display: grid; grid-template-columns: minmax(0, 1fr) auto; gap: 0.4rem }
.panel { padding: 0.8rem; border: 1px solid var(--border); border-radius: 0.6rem; background: var(--card) }

.section-head {
  display: flex;
  flex-wrap: wrap;
  align-items: baseline;
  justify-content: space-between;
  gap: 0.1rem 1rem;
  margin-bottom: 0.5rem;
}

.section-head h2 { font-size: 1.3rem }
.section-head p, .key { font-size: 0.78rem; color: var(--muted-foreground) }
.key { display: flex; flex-wrap: wrap; gap: 0.1rem 0.9rem; font-variant-numeric: tabular-nums }
.key li { display: flex; align-items: center; gap: 0.35rem }
.key i { width: 0.7rem; height: 0.7rem; border-radius: 2px }

@media (prefers-reduced-motion: reduce) {
  * { animation: none !important; transition: none !important }
}

dialog.roomy { width: min(52rem, 100vw - 1.5rem); max-width: none }
.dialog-head { display: flex; flex-wrap: nowrap; align-items: start; justify-content: space-between }
.dialog-head h2 { font-size: 1.5rem }
.halves { display: grid; grid-template-columns: repeat(auto-fit, minmax(min(19rem, 100%), 1fr)); align-items: start; gap: 1.5rem 2rem }

.figures { display: flex; flex-wrap: wrap; gap: 0.5rem 1.6rem; margin: 0 }
.figures dt { font-size: 0.78rem; color: var(--muted-foreground) }
.figures dd { margin: 0; font-size: 1.4rem; font-weight: 700; line-height: 1.2 }

/* Eight races may be called at once, and mustn't push the notice of a dropped press out of sight. */
.toasts { max-height: 50dvh !important; overflow-y: auto }
.toast[data-kind="error"] { position: sticky; inset-block: 0; z-index: 1 }

/* That notice is the only toast that shows with a dialog, and it goes above it. */
:root:has(dialog) .toasts { --toasts-inset: 0 0.75rem auto auto }
:root:has(.toast[data-kind="error"]) dialog { top: 5rem; max-height: calc(100dvh - 7rem) }

@media (width < 40rem) {
  .toasts { --toasts-inset: auto 0.75rem var(--clock-bar) auto }
}

/* The clock's bar, which is at the bottom on a phone, takes two rows on a narrow one. */
@media (width < 24rem) {
  :root { --clock-bar: 7rem }
}
