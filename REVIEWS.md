# Reviews
Each review describes the commit that it names. Since then, the hidden hours in item 2 and the wait
in item 8 have been fixed, and README.md warns of items 5, 9 and 11. The owner has decided that the
rest stay as they are.

## 2027-01-07, at 28a6246
**No bug found.** These were tried through built programs that import the package.
- The README's examples, the demos, the seven cases for a discretion, and changing a copied roster.
- 1,506 random rosters of 0 to 131,073 duties, against a separate model in Python, with and without
  AVX-512. All 2.1 million verdicts agreed, and so did every standby list and refusal of a line. They
  had many ties, figures at the ends of their ranges and discretions of 0 to 1,440. Between checks,
  duties were replaced, and lines were added and dissolved.
- The time of a check of 500,000 duties: all tied, in one line, in 250,000 lines, with 40,320
  different margins, and with a table of 1,440 bands and up to 40,320 columns. The slowest took
  140 ms, and a discretion of 120 or 1,440 slowed none of them.

### For the owner to decide
Each of these is what README.md or NOTES.md says, but could hurt a planner. The limits and duties are
those of the README's example and its duty 0, with only the changes given. Figures are in minutes.

1. **An empty standby list doesn't cover two late duties of one crew.** In the line [0, 1], give
   duty 1 a rest of 720. The list at 100 is empty. But once duty 0 is 100 late, duty 1 has a rest of
   620 and only 60 to spare, so the crew is illegal on a day when everything runs 100 late.
2. **A later duty that's worse off can take the earlier one off the list.** In the line [0, 1], duty
   0 has 0 to spare if duty 1's rest is 600, but 160 if it's 599 or unknown. Duty 1 is listed, but an
   unknown rest may be just a missing record, and it hides the hours that are known too. With 2,950
   of duty in 7 days for duty 1, duty 0 has 10 to spare, or 160 if duty 1's rest is unknown.
3. **A blank that comes in as 0 can pass an illegal duty.** With 3,000 of duty in 7 days, it's
   "illegal by 40 min (duty in 7 days)". With 0 there, it has "160 min spare (duty period)".
4. **A line in the wrong order is accepted.** If duty 1's rest is 690, the line [0, 1] gives duty 0
   90 to spare, and [1, 0] gives it 160.
5. **A discretion is lost when a delay is written into the flights.** This bears on the open question
   in NOTES.md. With a discretion of 120, duty 0 has 280 to spare. Supply it again with its last
   landing 200 later, as a planner would after a slip, and it's "illegal by 40 min (duty period)",
   where they might expect 80 to spare. A landing at 780 has 120 to spare, and one at 781 is illegal.
6. **A long leave can call out a standby crew for nothing,** as it counts as four weeks. In the line
   [0, 1], give duty 1 a rest of 40 days and 5,490 of flying in 28 days, for another operator. Duty 0
   has "10 min spare (flight time in 28 days of duty 1)", though it's outside that window.
7. **A rest below 0 panics,** as any number outside its range does. A planner could work one out
   when a slip makes two duties overlap. A rest of -30 ended the calling program.

## 2027-01-07, a second review, at 63caf14
**No bug found.** This looked where the first review didn't, again through built programs.
- 150 crews' real calendars of 60 legal duties each. Rests and hours were worked out from the dates,
  in both of the README's ways. Each duty was delayed by its margin, and the calendar was counted
  again. Every breach that this found comes from a stated rule, and they're items 8 to 10 below.
- `Duty` and `Table` on 21,402 good and bad inputs, with each refusal's text, and each good table's
  limits at every minute of the day. Seven ways for an importer to get around the constructors don't
  compile. Discretions of -1, 1,441 and 2^32 + 120 panic, as they should.
- 400 rosters, with figures around each power of two, and rests and delays of 2^56. They agreed with
  `Verdict.of`. With lines too, the answers were the same in plain, `--dev`, `--debug` and `--min`
  builds on 1, 3 and 4 cores, in an importer's release, and under valgrind.
- 48 callers at once, each changing and checking its own copy of one roster, by tasks, by cores and
  in a parallel loop. Another 27 were stopped partway by limits on time or memory, and did no harm.
- 600,000 lines dissolved and added again, and 1.2 million replacements, on one roster. It still
  agreed with a fresh one, and its first `Margins` were unchanged.
- 5 million duties, in lines of 1, 2, 20 and 5 million. The slowest check took 1.5 s, and dissolving
  every line at most 3.1 s. Checking 25,000 rosters of 20 took 58 ms, or 1.1 s with 1,440 bands.
- The README's sizes for rosters and margins hold. Lines of 20 added about 45 bytes of resident
  memory for each duty, where it says about 35.

### More for the owner to decide
These also follow from README.md and NOTES.md, and use the same limits and duty 0. In 8 to 10, the
line has 13 copies of that duty: duty 0 on day 0, and duties 1 to 12 on days 6, 8 and so on to 28.
Rests and hours come from those dates, with windows that end with each duty unless the item says so.

8. **A wait at the gate can break a later duty's flying limit, with no warning.** It adds no flying,
   but it moves a flight later, and so into a later duty's window. With `:at_the_gate`, every duty has
   160 to spare, and the standby list at 160 is empty. If duty 0's last flight then leaves 160 late,
   140 of its minutes fall in duty 12's 28 days. Supplied again, duty 12 is "illegal by 140 min
   (flight time in 28 days)". The rule that only a delay in the air adds to later flying hours is the
   owner's, but nothing mentions this effect. It never happened with `:in_the_air`.
9. **Windows that end at the duty's start can condemn a legal duty, and so raise earlier margins.**
   The README advises them for a limit over any consecutive days. Give duty 0 only its first flight.
   Duty 12 is legal over any 28 days, with 0 to spare, and so duties 1 to 11 have 0 too. Counted as
   advised, it's "illegal by 240 min (flight time in 28 days)". It then sets no limit, as in item 2,
   and they have 160. On the random calendars, which ran close to their limits, 413 of 9,000 legal
   duties were called illegal, and 547 margins were too long if the crew flew those anyway.
10. **Windows that end with the duty can pass an illegal one,** if the limit holds over any
    consecutive days, as the README warns. Give duty 12 flights from 60 to 460 and 520 to 620. It has
    "0 min spare (flight time in 28 days)", but at its first landing the crew has flown 6,060 in 28
    days. So neither way of counting is exact for such a limit.
11. **`replace` leaves the rest of the line as it was.** In the line [0, 1], with a rest of 690 for
    duty 1, duty 0 has 90 to spare. Replace it by one that lands 100 later, and it has "60 min spare
    (duty period)". The list at 60 is empty, though duty 1's real rest is now 590. The planner has to
    replace the later duties too, which the README's row for `replace` doesn't say.
12. **A rest that has to be as long as the duty before it isn't modeled,** and a discretion makes that
    matter more. In the line [0, 1], with a discretion of 120, duty 0 has 240 to spare. That's a
    period of 860, and then a rest of 600.
