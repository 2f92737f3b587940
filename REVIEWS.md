# Reviews

## 2027-01-08, of dd7194b

One small bug. No wrong total or call was found, and no panic.

### Bug: the withdrawal's question doesn't pause a clock that another tab is running

- **Input.** Pause "Down to the envelopes" at 10:00 pm, with the opening rules and teams, and open it
  in a second tab. Press Resume in the first tab, at 3×. In the second, pick Marlene Arden and press
  Record. Wait five seconds, and press "Confirm the withdrawal".
- **The right answer.** The clock waits at 10:00 pm, and Arden is marked Withdrawn at that minute.
  README.md says that the tabs share the evening, and that "the question pauses the clock".
- **What it did.** The second tab said "Paused", but its clock ran on to 10:15 pm behind the question.
  Corbin was out from 10:08 pm, so the confirmed withdrawal was refused, and Arden was elected at
  10:29 pm. With no decision made, there's nothing to Rewind to.

### For the owner to decide

1. **A candidate who wants to withdraw can be refused, and then win.** This is README.md's open
   question, and it comes up in the first evening, left alone. Arden may withdraw at 10:07 pm. At
   10:08 pm she's refused, though she isn't elected, because Corbin is out. At 10:29 pm she's elected,
   and is refused for that reason. So no winner can withdraw after the close. The ticket lists neither
   refusal, but an earlier one says that Elected and Out are never taken back.
2. **A tab that has missed another's change drops a confirmed withdrawal without a word.** The
   question closes, the tab catches up, and the candidate is still running. README.md allows this for
   any first press, but after a confirmation the clerk may well take it as done.
3. **A damaged save takes the board's own election with it,** as README.md says. With the save's last
   three characters cut off, Set up had Tamarack Narrows again. The notice mentions only the count.
4. **The log and the toast don't name those who are tied in a race for one seat.** With A, B and C
   tied, C's withdrawal gives "Chair: tied.", "Chair: C withdrew." and "Chair: tied." again. The card
   and the summary do name them.
5. **"Ann Lee" with one space and with two are accepted in one race,** and look the same on the card.
   The rule ignores only case and outer spaces.

### What was tried, all in Chromium

- Sixty own elections with many level votes, for 1 to 5 seats, under random withdrawals, rulings,
  reloads, Rewinds and their undoing. After each step, the card's calls matched a separate working of
  the rules, and at the close so did the number of results in the summary.
- Narrowing a three-way tie for one seat down to an unopposed winner, and reading the report.
- The largest election with all 20 boxes halted and searched, and half of its 120 envelopes accepted.
  It closed with 6,060 counted and 40 winners, and fitted a phone.
- Twelve saves in the build from before own elections and in this one. Their closing times, totals
  and first lines of returns were the same.
- The form with markup, emoji, Cherokee letters, huge numbers, odd times and a removed district, and
  Escape at its question.
- Double clicks with two batches halted, full storage, and the log's pages and search.

## 2027-01-08, of cc6b85f

A second review, which looked where the first didn't. No new bug, wrong total or panic was found.
The code hasn't changed since the first, so its bug and its five points still stand.

### For the owner to decide

1. **Drawn votes can give away part of an envelope's vote,** which isn't among README.md's three
   limits. Take a race for 5 seats with 6 candidates and drawn votes, two local boxes of 300, and an
   absentee box of 100 with one envelope. Accept it. In 40 of 60 deals, somebody was on every ballot
   in the other batches. In 14, such a candidate had 10 of the tray's 11, as with B's 300 of 300,
   300 of 300, 90 of 90 and 10 of 11. Any observer would conclude, rightly, that envelope 1's voter
   left B out. Also, where the votes were given, Set up shows them to anyone, and not just to
   "whoever gave" them.
2. **A press is often lost while another window runs the clock.** Each minute is a save, so the
   accepted limit on two saves at once doesn't take two people. Accept in the second window did
   nothing, or didn't last, in 17 of 170 tries at 10×, and in 3 of 50 at 3×. At least four times the
   envelope was stamped Accepted, and then went back to undecided. Those that I timed were up to
   14 ms from the clock's save.
3. **A typed election can be lost without a question.** Begin the own election "Spring", and open
   Set up in a second tab. In the first, enter "Fall" and begin it, but don't start the clock. Press
   "Begin a new count" in the second, and Spring replaces Fall for good, since Fall's evening counts
   as untouched. A reload also drops whatever is typed in the form, with no warning.
4. **The last races' returns can be out of a plain mouse's reach.** At 1366 by 800, with eight races
   named like "Gaming Commission" and "Enrollment Committee", The record's tabs end at "Enro", with no
   scroll bar and no sign of the eighth. Neither the wheel nor clicking that tab moves them. The
   arrow keys and sideways scrolling do.
5. **On a touch screen, Rewind doesn't name the decision that it will take back.** A long press shows
   no tip.
6. **Two of the form's refusals puzzle.** Votes of "1,200", as the page itself writes them, get "Enter
   a whole number, from 0 up." An arrival of "9 pm" gets "Enter a time from 8:01 to 11:59 pm."

### What was tried, all in Chromium

- 98 small own elections under random team moves, miscounts, recounts, searches, rushes, rulings,
  Rewinds and reloads, with and without fresh teams, and with boxes as late as 11:59 pm. They had 377
  halts, and all finished. At each step the bar matched the batches, and the desk explained any wait.
  A reload showed the same evening. The returns added up to the cards, which had the given votes and
  at most one more for each accepted envelope. In each report, every batch joined once, no team gave
  both of its tallies or a barred recount, and no miscount got through.
- Double clicks on the desk's and the dialogs' buttons at six window sizes, and on the form's Remove.
  A held Enter on Accept, Recount, Inject and Record. None made a second decision or answered a question.
- Moving a team by the keys while the clock ran, and by touch. Blocked storage, eight winners in one
  minute, and a Rewind from the log's last page.
- The largest election's pace late in the count, after 120 rulings: 44 minutes in 15 seconds at 3×,
  and 138 at 10×. Its returns and tally sheets at widths from 320 to 1366 pixels.
