.floor { display: grid; grid-template: minmax(19.5rem, auto) 1fr / repeat(6, minmax(0, 1fr)); gap: 0.6rem }
.zone { display: flex; flex-direction: column; gap: 0.5rem; padding: 0.5rem; border: 1px dashed var(--input); border-radius: 0.6rem }
.zone h3 { display: flex; align-items: center; gap: 0.4rem; font-size: 0.9rem }
.note { padding: 0 0.2rem; font-size: 0.78rem; line-height: 1.35; opacity: 0.75 }
.batches { display: grid; grid-template-columns: repeat(auto-fill, minmax(min(8.5rem, 100%), 1fr)); gap: 0.35rem }

#to-come { grid-area: 1 / 1 / 3 }
#totals { grid-area: 1 / 6 / 3; border: 1px solid var(--counted); background: var(--selected) }
#bench, #halted { grid-column: span 2; min-height: 5.6rem }
#halted.occupied { border: 1px solid var(--halted); background: var(--destructive-soft) }
.occupied h3 { color: var(--destructive) }

.work-table {
  border: 0;
  background: light-dark(#ead5ac, #3d3122);
  box-shadow: inset 0 -5px light-dark(#cfb27b, #2b2217);
  padding-bottom: 0.8rem;
}

.ordinal {
  display: grid;
  place-items: center;
  width: 1.2rem;
  height: 1.2rem;
  border: 1.5px solid;
  border-radius: 50%;
  font-size: 0.7rem;
}

.roster { display: flex; flex-wrap: wrap; gap: 0.25rem; min-height: 2.5rem; padding: 0.25rem; border-radius: 1.25rem; background: light-dark(#0000000f, #ffffff12) }
.roster:not(:has(:global(li)))::before { content: "No team"; margin: auto; font-size: 0.78rem; opacity: 0.7 }
.roster :global(li) { gap: 0; padding: 0 0.75rem 0 0.1rem; border: 0; border-radius: 1rem; background: #1c5550; color: white }
.roster :global(button) { color: inherit }
.team { font-size: 0.82rem; font-weight: 600 }

@container (width < 63rem) {
  .floor { grid-template: none / repeat(4, minmax(0, 1fr)) }
  .work-table { min-height: 11rem }
  #to-come, #totals { grid-area: auto / 1 / auto / -1 }
}

@container (width < 38rem) {
  .floor { grid-template-columns: repeat(2, minmax(0, 1fr)) }
}
