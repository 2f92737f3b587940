# Ballot Count Rehearsal

A practice count for the election board of the Tamarack Narrows Nation, which is fictional, as are
its people and its rules. You're the clerk. There are four council seats, and 610 local and absentee
ballots to get through check-in, review and two independent tallies.

It's a web page with no server, written in Stet. Stet's pages are experimental, and this one has
been tried only in Chromium.

    stet run --watch    # serves it at http://127.0.0.1:8080
    stet prove          # proves the claims
    stet test           # runs the tests, which need Chromium

## Using it

- **Start** runs the evening. The clock waits whenever only you can move things on.
- **Assign a team** by dragging it to a table. Or press Space on its handle, then Up or Down, and
  Space again. A team that's moved leaves its batch for the next team to start over.
- **Inject a miscount**, and the batch halts after its second tally. A recount mends a team's slip.
  A mislaid or stray ballot takes a search. Either way, the batch is rushed through two new tallies.
- **Rule on each challenged envelope.** You can go against the board's rule, and the report will say
  so. Once a district's last one is decided, those that were accepted become a batch of their own.
- **Open a batch** to see its tally sheets and its chain of custody, or to rush it.
- **Set up** picks one of four evenings, and sets the board's rules on deadlines, witnesses, missing
  signatures, recounts and ties. In the first evening, those rules decide who wins the River seat.
- **Rewind** goes back to just before your last decision. The evening is saved in your browser.

Each seat has one winner. Every ballot has the chair on it, and its own district's seat.

## The rules that it keeps

These are **proved**, of the code in site/src/count:

- A batch is counted only if two different teams' sheets are the same, and their ballots, with the
  envelopes that were set aside, come to the intake count. It's counted whenever that's so, unless a
  sheet is impossible. No table can be skipped, and a halted batch needs two new tallies.
- A batch joins the totals once. They grow by just its sheet, at the step that counts it, and it
  takes no step after that. Challenging an envelope or ruling on one changes no total.
- A seat is settled exactly when no rival could pass or tie the leader, even with every uncounted and
  challenged ballot that has the seat on it. Halted batches and those still to come are uncounted.
- No later step, challenge or ruling can unsettle a seat.
- The ballots in the batches, with those that are challenged or rejected, add up to the number that
  were cast. An envelope is ruled on only once.

These are **only tested**:

- That the simulated room gives the ledger the right batches and sheets, that each miscount halts
  its batch, and that the final totals equal a plain count of the paper whatever the clerk does.
- What the board's rules say about each envelope, and which teams may do a recount.
- All that's drawn and worded, along with the clock, saving and Rewind.

## What the brief left open

- Every intake count is known from the poll books and the mail log when the polls close, and can't
  be amended. If unlisted ballots could turn up, no seat could safely be called.
- A seat that ends level is shown as tied, and never as settled.
- A batch takes one miscount at a time. Two teams who misread a vote in the same way would agree,
  and these rules couldn't catch that.
- When a recount needs two fresh teams, only the two that made the batch's latest halted tallies are
  barred. So after a second halt, the first two are fresh again. There are just five teams, and
  barring all four would leave too few to finish the count.
- A batch of accepted envelopes may be so small that it shows how they voted. A real board would
  need a rule to keep those votes secret.

## The code

In site/src, count/ has the rules, room/ simulates the evening, and views/ draws it. rehearsal.stet
saves only the setup, the time and the clerk's decisions, and replays them to get everything else.

The page uses Stet's look, icons, sortable board, data tables, dialogs, tabs, toasts and tooltips.
It leaves out extra/undo, since dropping the last saved decision does the job and outlasts a reload.
It has no use for widgets/menus, since its choices fit plain selects, or for widgets/shortcuts.
