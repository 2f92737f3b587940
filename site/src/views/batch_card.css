.batch {
  position: relative;
  display: grid;
  grid-template: "tag place" "ballots custody" / auto minmax(0, 1fr);
  align-items: center;
  gap: 0 0.45rem;
  width: 100%;
  padding: 0.25rem 0.35rem;
  overflow: hidden;
  border-radius: 0.3rem;
  background: var(--popover);
  box-shadow: 0 0 0 1px var(--border), 0 2px 2px #0002;
  font-size: 0.8rem;
  line-height: 1.2;
  text-align: start;
  animation: slide-in 0.4s ease-out;
}

.batch:hover { box-shadow: 0 0 0 1.5px var(--counted) }
.halted { box-shadow: 0 0 0 1.5px var(--halted) }
.place { font-weight: 600 }
.ballots, .custody { font-size: 0.72rem; color: var(--muted-foreground) }
.ballots { text-align: center }
.progress { position: absolute; inset: auto auto 0 0; height: 3px; background: var(--counted); transition: width 0.3s linear }

.tag { padding: 0.05rem 0.3rem; border-radius: 0.2rem; font: 700 0.72rem var(--font-sans) }
.district-0 { background: light-dark(#d9e9fb, #1d3a5a); color: light-dark(#17477d, #bcd9fa) }
.district-1 { background: light-dark(#fbe0d3, #572d1a); color: light-dark(#86340e, #fac9b2) }
.district-2 { background: light-dark(#e2eec8, #33431a); color: light-dark(#3f560e, #d3e8a8) }
.district-3 { background: light-dark(#ebdffa, #40285e); color: light-dark(#55298c, #dcc6f8) }
.district-4 { background: light-dark(#fbeebc, #4d3d0c); color: light-dark(#654d00, #f4df97) }
.district-5 { background: light-dark(#fadbe9, #591f3a); color: light-dark(#8a1c50, #f8c1db) }

@keyframes slide-in {
  from { opacity: 0; transform: translateX(-60%) }
}
