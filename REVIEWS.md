# Reviews

## 2027-01-08, of dd7194b

One small bug. No wrong total or call was found, and no panic.

### Bug: the withdrawal's question doesn't pause a clock that another tab is running

- **Input.** Pause "Down to the envelopes" at 10:00 pm, with the opening rules and teams, and open it
  in a second tab. Press Resume in the first tab, at 3×. In the second, pick Marlene Arden and press
  Record. Wait five seconds, and press "Confirm the withdrawal".
- **The right answer.** The clock waits at 10:00 pm, and Arden is marked Withdrawn at that minute.
  README.md says that the tabs share the evening, and that "the question pauses the clock".
- **What it did.** The second tab said "Paused", but its clock ran on to 10:15 pm behind the question.
  Corbin was out from 10:08 pm, so the confirmed withdrawal was refused, and Arden was elected at
  10:29 pm. With no decision made, there's nothing to Rewind to.

### For the owner to decide

1. **A candidate who wants to withdraw can be refused, and then win.** This is README.md's open
   question, and it comes up in the first evening, left alone. Arden may withdraw at 10:07 pm. At
   10:08 pm she's refused, though she isn't elected, because Corbin is out. At 10:29 pm she's elected,
   and is refused for that reason. So no winner can withdraw after the close. The ticket lists neither
   refusal, but an earlier one says that Elected and Out are never taken back.
2. **A tab that has missed another's change drops a confirmed withdrawal without a word.** The
   question closes, the tab catches up, and the candidate is still running. README.md allows this for
   any first press, but after a confirmation the clerk may well take it as done.
3. **A damaged save takes the board's own election with it,** as README.md says. With the save's last
   three characters cut off, Set up had Tamarack Narrows again. The notice mentions only the count.
4. **The log and the toast don't name those who are tied in a race for one seat.** With A, B and C
   tied, C's withdrawal gives "Chair: tied.", "Chair: C withdrew." and "Chair: tied." again. The card
   and the summary do name them.
5. **"Ann Lee" with one space and with two are accepted in one race,** and look the same on the card.
   The rule ignores only case and outer spaces.

### What was tried, all in Chromium

- Sixty own elections with many level votes, for 1 to 5 seats, under random withdrawals, rulings,
  reloads, Rewinds and their undoing. After each step, the card's calls matched a separate working of
  the rules, and at the close so did the number of results in the summary.
- Narrowing a three-way tie for one seat down to an unopposed winner, and reading the report.
- The largest election with all 20 boxes halted and searched, and half of its 120 envelopes accepted.
  It closed with 6,060 counted and 40 winners, and fitted a phone.
- Twelve saves in the build from before own elections and in this one. Their closing times, totals
  and first lines of returns were the same.
- The form with markup, emoji, Cherokee letters, huge numbers, odd times and a removed district, and
  Escape at its question.
- Double clicks with two batches halted, full storage, and the log's pages and search.
