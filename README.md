# Ballot Count Rehearsal

This page lets an election board practice a count, with you as its clerk. Batches of ballots pass
through check-in, review and two independent tallies. A batch that doesn't reconcile halts, and a
seat is called once the outstanding ballots can't change it. You can rehearse your own election, or
that of the fictional Tamarack Narrows Nation, which has four seats and 610 ballots.

It's written in Stet, and has no server.

    stet run --watch    # serves it at http://127.0.0.1:8080
    stet prove          # proves the claims
    stet test           # runs the tests, which need Chromium

## Rehearse an evening

A first visit opens "Down to the envelopes" at 8:00 pm, with the opening rules and teams.

1. Press **Start**, and just watch. After about 50 seconds the clock says 10:29 pm and "Waiting for
   you". Every seat is settled but River's, and ten challenged envelopes are on your desk.
2. Press **Pause**. "Waiting for you" isn't a pause: the clock runs on as soon as a ruling gives the
   teams work, so a slow clerk's count closes later. Only the button changes, to Resume.
3. Read envelope 1 and the board's rule below it. Press **Accept**, and then **Next envelope**. Take
   your time over the rest, rejecting the even numbers and accepting the odd ones.
4. Press **Resume**. In about ten seconds the count closes at 10:55 pm, with 605 ballots counted, 5
   rejected and 10 of 10 rulings by the book. Wes Garneau takes the River seat by 100 to 99.
5. Press **Download the report**. You get rehearsal-report.txt, which begins:

       Tamarack Narrows Nation: a practice count, and not a real result

       Council Chair: Marlene Arden wins by 93 votes.
         Marlene Arden: 292, elected at 10:29 pm
         Tom Belcourt: 199
         Joy Corbin: 105

Next, press **Set up** and try other rules, since they decide who wins the River seat.

## The rules

### The count

- The clock waits whenever only you can move things on.
- A batch joins the totals once, and only after two teams' tallies agree and its ballots match the
  intake count, less any that were set aside or held back.
- The record has the log and each race's returns, on tabs that all show from a width of 320 pixels.
- To assign a team, drag it to a table. Or press Space on its handle, then Up or Down, and Space
  again. A team that's moved leaves its batch for the next team to start over.
- Open a batch to see its tally sheets and chain of custody, or to rush it to the front of each
  line. Your rushing it, or taking the rush off, goes in the log, that chain and the report.
- A miscount that you inject halts its batch after the second tally. A recount mends a double count
  or a misread, which moves a mark in the batch's first race or adds one to a blank. A mislaid or
  stray ballot takes a search. Either way the batch gets two new tallies, with a rush that isn't
  logged. If a recount needs fresh teams, only the two from the latest halt are barred.
- You may rule on an envelope against the board's rule, and the report will say so.
- When an absentee batch's review ends, its top ten unchallenged ballots are held back, unread, in
  its district's tray. Accepted envelopes join them, so that no sheet shows one person's vote.
- A tray is "to come" until its district's last ruling, and the desk says how many ballots wait in
  it. Then it goes to check-in, even if nothing was accepted. If nothing was challenged, it goes at
  once. Its intake count is ten plus those that were accepted, and a miscount never falls on one of
  those envelopes.

### Calling a race

In a race for N seats, a ballot marks up to N different candidates. With several seats, the returns
give unused votes in place of blank ballots. A race's outstanding ballots are its uncounted and
challenged ones, and a candidate's "at most" adds them all.

- A candidate is **Elected** when fewer than N rivals could pass or tie them, each given every
  outstanding ballot, and **Out** when N or more already exceed their "at most".
- A race is **Settled** once N are elected. Until then its card says how many seats are filled.
- With nothing outstanding, those who are level across the last seat are **Tied**, and the race
  isn't settled. The card names them, the seats that are left and the board's tiebreak. Those above
  them stay elected.
- Each winner is logged once, when elected, and a race's winners who are elected together share a
  line. The summary and the report give every winner with that time, and every tie.
- A toast announces each halt, winner and tie once, and goes as soon as that's no longer so. It
  waits for any dialog to close.

### Withdrawals

You can record a withdrawal from 8:00 pm on, even after the close, by picking the candidate and
confirming. It's a decision like any other, which takes effect at once and takes no time. A new
count has everyone running.

- Their votes are still tallied and shown, and no ballot, sheet, total or time at the tables
  changes. The card and the report mark them **Withdrawn**, with no "at most". The log and the
  report say who withdrew, from which race and when.
- They never get a seat or a place in a tie, and are nobody's rival. The calls, the lead and the
  line on the bars go by those who are still running. If only as many are running as there are
  seats, they're elected, unopposed.
- A tie that's narrowed or ended is shown as it now stands. The log keeps the old tie, and adds a
  narrowed one.

A withdrawal never takes back a call, even though a refused candidate may then win. It's refused,
with nothing changed and the reason on the desk, just when:

- the candidate has already withdrawn,
- it would leave fewer running than the race has seats,
- the candidate is already elected, or
- someone else who is out would no longer be. Someone who is out may withdraw themselves.

### Set up, and your own election

Set up picks one of five evenings, and the board's rules on deadlines, witnesses, missing
signatures, recounts and ties. It asks before it replaces a count, even a finished one.

"Our own election" is a form. It opens with the last own election that was begun, even after a
reload or another evening, or else with Tamarack Narrows. It takes a title for the page and the
report, and these:

- There are 1 to 6 districts, each with a name and a capital letter, from any alphabet, for its
  batch codes. Each needs a box and a race to vote in, and has at most one absentee box. Removing
  one leaves its races and boxes to be given another.
- There are 1 to 8 races, each for the nation or one district. A race fills 1 to 5 seats, and has
  more candidates than seats, up to 12.
- There are 1 to 20 boxes, each with a place, a district and an arrival from 8:01 to 11:59 pm. A
  local box has 10 to 300 ballots. An absentee box has 20 to 300 unchallenged ballots, and 0 to 20
  challenged envelopes besides.
- A race has every candidate's votes on the unchallenged ballots, or nobody's, and then they're
  drawn. Nobody has more votes than there are such ballots, and together they have at most that many
  for each seat. Only votes may have commas, between groups of three digits.
- Names, the title and places have 1 to 40 characters, counting a letter with its accents as one. No
  two districts, letters, races or candidates in one race are alike, ignoring case and outer spaces.
  Places may be alike.
- An arrival is typed as "8:30 pm", "8:30", "20:30" or "9 pm", with "pm" in either case and the
  space optional. An hour alone needs "pm", and "21 pm" is refused.

A form that breaks a rule begins nothing, says what's wrong beside the entry, and keeps what was
typed. Cancel and Escape drop that, but a click outside doesn't close the form.

The evening runs by the same rules and times as the others. A district's boxes are numbered as
they're listed, and then its tray. The votes are dealt among them at random, and each envelope's
ground and marks are drawn. Rewind, reloads and other tabs get the same ballots.

### Rewind, saving and tabs

- **Rewind** goes back to just before your last decision, which its tip names. **Undo rewind** puts
  back the evening and its clock, paused, one Rewind at a time. It's offered in the tab that
  rewound, until that's reloaded or any tab changes the evening in another way.
- The evening is saved in your browser, and its tabs share it. If the save can't be read, you get a
  fresh evening, and the desk says so until it's replaced.
- Opening Set up or a withdrawal's question pauses every tab until someone presses Start or Resume.
  Next event still works in a tab with no dialog open. The question goes away if another tab begins
  a new count.
- In a tab that has missed another's changes, the first press only brings it up to date. If that was
  a decision, Rewind, Undo rewind or "Begin a new count", a notice above any dialog says that it
  wasn't recorded. It stays until one of those takes effect there, or it's dismissed.
- Before Set up replaces an own election that another tab has begun, it names it and asks, even if
  that count hasn't started. It doesn't if the form opened with that election or now holds it, or if
  another evening is picked. The one question covers the count too, and is asked again if yet
  another is begun meanwhile. Declining keeps that election, its count and what's typed.
- A count that was saved before ballots were held back is played again with them. Each decision is
  made as near to its old time as it can be.

## The limits

**The count is simpler than a real one.**

- Every intake count is known when the polls close, and can't be amended. If unlisted ballots could
  turn up, no seat could safely be called.
- A batch takes one miscount at a time, so every miscount is caught. A real board would miss the
  same misread by both teams, or a mislaid ballot with a stray one in its place.

**An envelope's vote isn't always secret.**

- If a batch's voters all chose alike, its returns show how each voted. They also show that nobody
  in it chose a candidate who got no votes there.
- Where nearly all chose alike, even with drawn votes, the returns can suggest it. A candidate may
  be on every ballot elsewhere, and on only 10 of a tray's 11.
- Comparing two runs shows it, if it's accepted in one and rejected in the other. Rewind makes that
  easy.
- Set up shows an own election's given votes to anyone. Taking them from the totals leaves the
  accepted envelopes' votes, and there may be only one.
- If a ballot is mislaid from a tray, the halted sheets have only nine others with the envelopes.

**Work can be lost.**

- If two tabs save within a few milliseconds, one change may be lost with no notice. A running clock
  saves each minute, so decisions are safest in the tab that runs it.
- While the browser's storage is full or blocked, tabs can't hear each other.
- A reload drops what's typed in the form, and a save that can't be read takes the last own election
  with it.
- A save from before ballots were held back loses any decision that can no longer be made. Its
  rulings go by number, so they'd fall on other envelopes if the new times reordered two absentee
  batches at review.

**The page has rough edges.**

- Stet's pages are experimental, and this one has been tried only in Chromium.
- The log and the toast for a one-seat tie don't name the candidates.
- Names that differ only in their inner spaces are both accepted.
- A touch screen doesn't show Rewind's tip.
- Wide returns scroll sideways on a phone.

## What is proved, checked and tested

The *ledger* is the board's record of batches, envelopes and withdrawals. The *room* plays out the
evening, and carries out the clerk's decisions.

### Proved

These hold of the ledger, for any districts, races and boxes:

- It starts with just the batches that it's given, and adds only trays. A batch's district, kind and
  intake count never change, except that a tray grows until it goes to check-in.
- A district has at most one tray. That always has ten unchallenged ballots from an absentee batch
  of the district, and one for each of its accepted envelopes. None is accepted without a tray.
- No ballot gives a candidate two votes, a race more votes than it has seats, or any vote to a race
  that its district doesn't vote in. A sheet that would need such a ballot is refused, and so is a
  second tally by the team that made the first.
- Any other work on a batch is recorded as it's reported, just when the batch is at that table. No
  table can be skipped, and a halted batch needs two new tallies.
- A batch or a tray is counted just when its two sheets are the same, and their ballots come to the
  intake count, less any that were set aside or held back. The totals grow once, by just its sheet,
  and nothing more is done to it. No challenge, ruling or holding back changes a total.
- The calls are exactly as "Calling a race" defines them, among those who are running. A race never
  has more winners than seats, and is never left open with nothing outstanding.
- However the count goes on, someone who is elected keeps a seat outright, someone who is out never
  even ties for one, and a settled race stays settled.
- Everyone is running at the start, and a withdrawal is refused in just the four cases above, and
  then changes nothing. One that's recorded changes no batch, envelope or total. Someone who has
  withdrawn stays so, and is never elected or tied. A race never has fewer running than seats, and
  when it has just as many, they're elected.
- A race's card is given each candidate's total and "at most", and nobody's total ever passes that.
- A challenged envelope names its batch, has that batch's district and is ruled on only once. If
  it's accepted, it can't be challenged again.
- The ballots in the batches, with those that are challenged or rejected, add up to the number that
  were cast, which never changes. So do the six piles in the bar of outstanding ballots.

These hold of the room:

- No minute and no decision takes back who is elected or out, unsettles a race or changes the
  board's rules.
- The candidate whom the clerk names withdraws whenever they may, and nobody withdraws in any other
  way. That changes only who has withdrawn and the log.
- An undecided envelope gets the ruling that the clerk gives, and nothing else decides one.
- Every decision that's carried out adds to the log. When the log notes a winner, or a race as
  settled or tied, the ledger bears that out.
- An absentee batch's review always ends with ten of its ballots held back.
- Whatever the miscount, a sheet has every vote from the accepted envelopes in its box, just once.

These hold of the page, if Stet's experimental model of pages is right:

- A new count is begun only if the clerk has said yes, or the evening was found to be untouched.
- A new withdrawal is made only after the clerk has said yes.

The proofs take the races, the list of batches and the teams' sheets as given. They begin once a
decision reaches the room, and end at the totals, piles and calls that the page is handed. They
cover one run of an evening, so Rewind and Set up can reopen a seat or put a candidate back in the
running. They say nothing of an action that a panic cuts short.

### Checked at run time

These cause a panic if they fail, and are tested too:

- The room never asks the ledger for anything that it refuses, or names a batch or an envelope that
  isn't there.
- No practice ballot is dealt more marks than a race has seats, or another district's race.
- An election from the form keeps Set up's rules. A saved one that doesn't can't be read.

### Only tested

- The form accepts every election that keeps the rules, and the given votes are dealt.
- A press reaches the room as the right decision, and a withdrawal's question names the right
  candidate.
- The room gives the ledger the right races, batches and sheets, and each miscount halts its batch.
- The top ten ballots are the ones held back, each accepted envelope goes in its tray's box, and the
  tray leaves at its district's last ruling.
- In any election, under any rules and whatever the clerk does, the count can finish, its totals
  equal a plain count of the paper, and each batch is in one team's hands at a time. The elections
  that are drawn for this are small, and the largest is counted one way.
- The tables keep the same times after a withdrawal, and each winner is logged once and at once.
- The board's rules give the right answer on each envelope, and on which teams may do a recount.
- Everything under "Rewind, saving and tabs" is only tested, as are the clock and finding that an
  evening is untouched.
- So is all that's drawn and worded, including the log's lines, the reason for a refusal, the size
  of a lead, the line on the bars, a tie's total, and the blank and unused votes.

The pace was measured by hand, in Chromium on a desktop. At the largest size and 3×, 89 minutes
passed in 30 seconds. A reload took half a second, and a Rewind a quarter.

## The code

In site/src, count/ is the ledger, room/ is the room, and views/ draws them. rehearsal.stet saves
only the setup, the time and the decisions, and replays them to get everything else. Its `Outcome`
says what becomes of a press. The spec functions, `Plan`'s rules, room/audits.tests and the tests'
slow models repeat the code on purpose, so keep them apart from it.

The page uses Stet's look, icons, sortable board, data tables, dialogs, tabs, toasts and tooltips.
It leaves out extra/undo, since Rewind outlasts a reload and has no redo. Its choices are short
enough for plain selects, so it has no menus or combobox, and it needs no shortcuts. The form isn't
an `editing.Draft`, since most of its problems lie between rows.
