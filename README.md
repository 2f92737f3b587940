# Ballot Count Rehearsal

A practice count for the election board of the Tamarack Narrows Nation, which is fictional, as are
its people and its rules. You're the clerk. There are four council seats, and 610 local and absentee
ballots to get through check-in, review and two independent tallies. A board can also enter its own
election, and rehearse that.

It's a web page with no server, written in Stet. Stet's pages are experimental, and this one has
been tried only in Chromium.

    stet run --watch    # serves it at http://127.0.0.1:8080
    stet prove          # proves the claims
    stet test           # runs the tests, which need Chromium

## Using it

- **Start** runs the evening. The clock waits whenever only you can move things on.
- **Assign a team** by dragging it to a table. Or press Space on its handle, then Up or Down, and
  Space again. A team that's moved leaves its batch for the next team to start over.
- **Inject a miscount**, and the batch halts after its second tally. A recount mends a team's slip.
  A mislaid or stray ballot takes a search. Either way, the batch is rushed through two new tallies.
- **Rule on each challenged envelope.** You can go against the board's rule, and the report will say
  so. Those that you accept join the ballots that are held back in their district's tray.
- **Record a withdrawal** by picking the candidate and confirming, from 8:00 pm on, and after the
  count has closed too. The question goes away if another tab begins a new count.
- Opening that question or Set up pauses the clock in every tab, until someone presses Start or
  Resume. Next event still skips ahead in a tab that has no dialog open.
- **Open a batch** to see its tally sheets and its chain of custody, or to rush it. Your rushing
  it, or taking the rush off, goes in the log, that chain and the report. A recount's own doesn't.
- **The record** has the log, and a tab for each race's returns. The tabs take as many rows as they
  need, so all of them show at any width from 320 pixels.
- **Set up** picks one of five evenings, and sets the board's rules on deadlines, witnesses, missing
  signatures, recounts and ties. In the first evening, those rules decide who wins the River seat.
  It asks before it replaces a count, even a finished one.
- **Rewind** goes back to just before your last decision, which its tip names.
- **Undo rewind** puts the evening back as it was before the latest Rewind, clock included, and
  paused. Several are undone one by one. It's offered in the tab that rewound, until that's reloaded
  or the evening changes in any other way, in any tab.
- A toast announces each halt, winner and tie, and goes as soon as that's no longer so.
  While a dialog is open, those toasts wait for it to close.
- The evening is saved in your browser, and its tabs share it. If a tab has missed another's changes,
  the first press there only brings it up to date. Tabs hear of each other through the browser's
  storage, so while that's full or blocked, each goes its own way.
- If that press was a decision, Rewind, Undo rewind or "Begin a new count", that tab says, "That
  wasn't recorded, since another tab had changed the evening." The notice shows above any dialog, and
  stays until one of those presses takes effect there, or it's dismissed.
- If the saved count can't be read, you get a fresh evening, and the desk says so until it's replaced.
- A count that was saved before ballots were held back is played again with them. Each decision is
  made as near to its old time as it can be, and is left out if it no longer can be made at all.
  A ruling goes by its envelope's number, which would be another's if the new times reordered two
  absentee batches at review. That takes a long line there, and hasn't been seen.

## Our own election

The fifth evening in Set up is a form. It first has Tamarack Narrows' districts, races and boxes, and
afterwards the last own election that was begun, even after a reload or another evening.

- A title, which heads the page and the report.
- 1 to 6 districts, each with a name and a capital letter for its batch codes. Each needs a box and a
  race to vote in, and has at most one absentee box.
- 1 to 8 races, each for the whole nation or one district. A race fills 1 to 5 seats, and has more
  candidates than seats, and at most 12.
- 1 to 20 boxes, each with a place, a district and an arrival from 8:01 to 11:59 pm. A local box has
  10 to 300 ballots. An absentee box has 20 to 300 unchallenged ballots, and 0 to 20 challenged
  envelopes besides.
- For each race, every candidate's votes on the unchallenged ballots, or nobody's, and then they're
  drawn. Nobody has more votes than the race has such ballots, and together they have at most that
  many for each seat.
- Names have 1 to 40 characters. No two districts, letters, races or candidates in one race are
  alike, ignoring case and outer spaces.

A form that breaks a rule begins nothing. It says what's wrong beside the entry, and keeps what was
typed. Cancel, Escape and a reload drop what was typed, but a click outside the form doesn't close it.

- The title and a box's place are names too, though two places may be alike. A letter with its
  accents is one character, and a district's capital may be from any alphabet.
- An arrival is typed as "8:30 pm", "8:30", "20:30" or "9 pm". The "pm" may be in either case, with or
  without the space. An hour alone needs it, and "21 pm" is refused.
- Votes may have commas between groups of three digits, as in "1,200". No other number may.
- Removing a district leaves its races and boxes to be given another.
- The last own election is saved with the count, so it's lost if that can't be read.
- If another tab has begun an own election that differs from the one that the form opened with, Set up
  names it and asks before replacing it, whether or not its count has started. That one question
  covers the count too, and is asked afresh if yet another is begun meanwhile. Declining keeps that
  election, its count and what's typed. Nothing is replaced if what's typed is that very election,
  or if another evening is picked, so then Set up asks only about the count.

The evening runs by the same rules and times as the others. A district's boxes are numbered as they're
listed, and then its tray. The votes are dealt among the boxes at random, and each envelope's ground
and marks are drawn. Rewind, reloads and other tabs get the same ballots.

## Calling a race

In a race for N seats, a ballot marks up to N different candidates. The race's outstanding ballots
are its uncounted and challenged ones, and a candidate's "at most" adds them all.

- A candidate is **Elected** when fewer than N rivals could pass or tie them, each given every
  outstanding ballot, and **Out** when N or more already exceed their "at most".
- The race is settled once N are elected. Until then its card says how many seats are filled.
- With nothing outstanding, those who are level across the last seat are tied. The card names them,
  the seats that are left and the board's tiebreak. Those above them stay elected.
- Each winner is logged and announced once, when elected. The summary and the report give every
  winner with that time, and every tie. A race's winners who are elected together share a line.
- With several seats, the returns give the votes that weren't used, in place of blank ballots.
- A misread moves a mark in the batch's first race, or adds one if that was left blank.

## When a candidate withdraws

- Their votes are still tallied, and stay on the sheets, the returns, the card and the report. The
  card and the report mark them **Withdrawn**, with no "at most". No ballot, sheet, total or time at
  the tables changes.
- They're never given a seat or a place in a tie, and are nobody's rival. All of "Calling a race",
  the lead and the line on the bars go by those who are still running.
- When only as many are running as the race has seats, they're elected, and the card says that
  they're unopposed.
- It takes effect at once, and takes no time. The log and the report say who withdrew, from which
  race and when. Whoever it elects is logged and announced at that minute.
- A tie that it narrows or ends is shown as it now stands. The log keeps the old tie, and adds a
  narrowed one.
- It's a decision like any other, for saving, tabs and Rewind. A new count has everyone running.

A withdrawal is refused, with nothing changed and the reason on the desk, just when:

- the candidate has already withdrawn,
- it would leave fewer running than the race has seats,
- the candidate is already elected, or
- someone else who is out would no longer be. Someone who is out may withdraw themselves.

## Keeping an envelope's vote secret

- When an absentee batch's review ends, the top ten of its unchallenged ballots are held back, unread,
  in its district's tray. That's a batch called "Held back". The absentee batch goes on without them.
- The tray goes to check-in at the district's last ruling, even if no envelope was accepted, or at
  once if none was challenged. Its intake count is ten plus those that were accepted. Until then, its
  ballots are "to come", and the desk says how many are waiting.
- A miscount in that batch never falls on an accepted envelope, since the sheets before and after a
  recount would then show its vote. A mislaid ballot is one of the ten, so until the search, the
  halted sheets have just the other nine with the envelopes.

The secrecy has four limits:

- **If a batch's voters all chose alike,** its returns show how each of them voted. They likewise show
  that nobody in it chose a candidate who got no votes there.
- **Where nearly all voters chose alike,** the returns can suggest an envelope's vote, even with drawn
  votes. If a candidate is on every ballot elsewhere, and on 10 of a tray's 11, that points to the
  envelope.
- **Comparing two runs of an evening** shows an envelope's vote, if it's accepted in one and rejected
  in the other. Rewind makes that easy here. A real count is run only once.
- **Set up shows an own election's given votes to anyone,** who can take them from the final totals.
  That leaves the accepted envelopes' votes, and if only one was accepted, that's its vote.

## The rules that it keeps

The *ledger* is the board's record of the batches, envelopes and withdrawals. The *room* plays out the
evening, and carries out the clerk's decisions.

These are **proved** of the ledger, in site/src/count, for any districts, races and boxes:

- It starts with just the batches that it's given. A batch's district, kind and intake count never
  change, except that a tray grows until it goes to check-in. Trays are the only batches added.
- A tray is made by moving ten unchallenged ballots out of an absentee batch of its district, and a
  district has at most one. It always has those ten and one for each of the district's accepted
  envelopes. No envelope can be accepted without a tray to go in.
- No ballot gives a candidate more than one vote, a race more votes than it has seats, or any vote to
  a race that its own district doesn't vote in. A sheet that would need such a ballot is refused, and
  so is a second tally by the team that made the first.
- Any other work on a batch is recorded just as it's reported, whenever the batch is at that table
  and only then. No table can be skipped, and a halted batch needs two new tallies.
- A batch is counted just when its two recorded sheets are the same, and their ballots come to the
  intake count, less any that were set aside or held back. That goes for trays too.
- A batch joins the totals once. They grow by just its sheet, and nothing more is done to it. No
  challenge, ruling or holding back changes a total.
- Who is elected, out or tied, and whether a race is settled or tied, is exactly as "Calling a race"
  defines it, among those who are still running. Halted batches, trays and batches still to come are
  uncounted. A race never has more winners than seats, and is never left open with nothing
  outstanding.
- However the count goes on, someone who is elected keeps a seat outright, someone who is out never
  even ties for one, and a settled race stays settled. A withdrawal that would undo any of that is
  refused.
- Everyone is running at the start. A withdrawal is refused in just the four cases under "When a
  candidate withdraws", and then changes nothing. Which reason the desk gives is only tested. One
  that's recorded changes no batch, envelope or total.
- Someone who has withdrawn stays withdrawn, and is never elected or tied. A race never has fewer
  running than seats, and when it has just as many, they're elected.
- A race's card is given each of its candidates' totals, and an "at most" that adds every uncounted
  and challenged ballot. Nobody's total ever passes an "at most" that they were given.
- A challenged envelope names the batch that it came from, and has that batch's district. It's ruled
  on only once. If it's accepted, it goes in that district's tray, and can't be challenged again.
- The ballots in the batches, with those that are challenged or rejected, add up to the number that
  were cast, which never changes. The six piles in the bar of outstanding ballots add up to it too.

These are **proved** of the room, in site/src/room:

- No minute that passes, and no decision of the clerk's, can take back who is elected or out,
  unsettle a race or change the board's rules.
- The candidate whom the clerk names withdraws whenever they may, and nobody withdraws in any other
  way. That changes only who has withdrawn and the log, and not the clock, a box or a team. That the
  tables keep the same times afterwards is only tested.
- The ruling that the clerk gives an undecided envelope is the one that's recorded, and nothing else
  decides an envelope.
- Every decision that's carried out adds to the log. What its line says is only tested.
- An absentee batch's review always ends with ten of its ballots held back.
- Whatever the miscount, a sheet has every vote from the accepted envelopes in its box, just once.
- When the log notes a winner, or a race as settled or tied, the ledger bears that out. That each
  winner is noted once, and at once, is only tested.

These are **proved** of the page, if Stet's experimental model of pages is right:

- A new count is begun only if the clerk has said yes, or the evening was found to be untouched.
  Finding that is only tested.
- A new withdrawal is made only after the clerk has said yes. That the question named that candidate
  is only tested.

**Where the proofs stop.**

- They take the races, the list of batches and the teams' sheets as given.
- They begin once a decision reaches the room. That a press gets there, as the right decision about
  the right batch, envelope or candidate, is only tested.
- They end at the totals, piles and calls that the page is handed. The size of a lead, the line on the
  bars, the total given for a tie, and the returns' blank and unused votes are only tested.
- They cover one run of an evening. Rewind and Set up start another, so they can reopen a seat or put
  a candidate back in the running.
- They say nothing of an action that a panic cuts short.

These are **checked at run time**, with a panic if they fail, and are tested too:

- That the room never asks the ledger for a step, a challenge, a tray, a ruling or a withdrawal that
  it refuses, or names a batch or an envelope that isn't there.
- That no practice ballot is dealt more marks than a race has seats, or another district's race.
- That an election from the form keeps Set up's rules. A saved one that doesn't can't be read.

These are **only tested**:

- That the form accepts every election that keeps the rules, and that the given votes are dealt.
- That the simulated room gives the ledger the right races, batches and sheets, and that each
  miscount halts its batch.
- That the paper follows the ledger: the ten that are held back are the top ten, each accepted
  envelope goes in its tray's box, and the tray leaves at its district's last ruling.
- That in any election, under any of the board's rules, and whatever the clerk does, the count can
  finish, its totals equal a plain count of the paper, and each batch is in just one team's hands at
  a time. The elections that are drawn for this are small, and the largest is counted one way.
- What the board's rules say about each envelope, and which teams may do a recount.
- That no minute passes in any tab after a withdrawal's question or Set up opens, until someone moves
  the clock on.
- That a tab that's behind never overwrites a newer evening, and says so when it drops a decision.
- That Set up names an own election that its form hasn't shown, and gets a yes, before replacing it.
- All that's drawn and worded, along with the clock, saving, old saves, sharing between tabs, Rewind
  and its undoing.

The clock's pace was **measured by hand,** in Chromium on a desktop's processor. At the largest size
and 3×, 89 minutes passed in 30 seconds. A reload took half a second, and a Rewind a quarter.

## Rules and limits that the owner has settled

- Every intake count is known from the poll books and the mail log when the polls close, and can't
  be amended. If unlisted ballots could turn up, no seat could safely be called.
- A seat that ends level is shown as tied, and never as settled.
- When a recount needs fresh teams, only the two from the batch's latest halt are barred.
- A batch takes one miscount at a time, so here every miscount is caught. Two matching errors would
  get past a real board's two tallies: the same misread by both teams, or a mislaid ballot with a
  stray one in its place.
- A mislaid ballot may leave nine held-back ballots on a tray's halted sheets.
- The limits on carrying over an old save, which are given above, stand.
- So do the limits on secrecy where nearly all voters chose alike, and where Set up shows the given
  votes. The deal stays as it is.
- A withdrawal never takes back a call. Both refusals stand, of someone who is elected and of a
  withdrawal that would bring back someone who is out, even though a refused candidate may win.
- A reload drops what's typed in the form.
- A title and a box's place have 1 to 40 characters, and places may be alike.
- If two tabs save within a few milliseconds of each other, one change may be lost, with no notice,
  since a browser has no lock on its storage. A running clock saves each minute, so decisions are
  safest in the tab that runs it.

## The code

In site/src, count/ has the rules, room/ simulates the evening, and views/ draws it. rehearsal.stet
saves only the setup, the time and the clerk's decisions, and replays them to get everything else.
While the evening only goes forward, it plays on from the last minute. room/plan.stet has an election
and Set up's rules for it, room/form.stet reads one as it's typed, and room/dealing.stet deals it.
room/old_saves.stet carries over the saves from before ballots were held back.

The page uses Stet's look, icons, sortable board, data tables, dialogs, tabs, toasts and tooltips.
It leaves out extra/undo: Rewind drops the last saved decision, which outlasts a reload, and Undo
rewind is a plain list of scripts, with no redo and no limit.
It has no use for widgets/menus, since its choices fit plain selects, or for widgets/shortcuts.
A withdrawal's candidate is picked from a plain select too, and not from widgets/combobox, since
there are at most twelve under each race's name.
The own election's form isn't an `editing.Draft`, which follows a saved value as others change it and
reads each entry by its type. Here most problems lie between rows, and each is told beside one entry.
