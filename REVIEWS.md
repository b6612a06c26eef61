# Reviews

## 2027-01-07, at 28a6246
**No bug found.** These were tried through built programs that import the package.
- The README's examples, the demos, the seven cases for a discretion, and changing a copied roster.
- 1,506 random rosters of 0 to 131,073 duties, against a separate model in Python, with and without
  AVX-512. All 2.1 million verdicts agreed, and so did every standby list and refusal of a line. They
  had many ties, figures at the ends of their ranges and discretions of 0 to 1,440. Between checks,
  duties were replaced, and lines were added and dissolved.
- The time of a check of 500,000 duties: all tied, in one line, in 250,000 lines, with 40,320
  different margins, and with a table of 1,440 bands and up to 40,320 columns. The slowest took
  140 ms, and a discretion of 120 or 1,440 slowed none of them.

### For the owner to decide
Each of these is what README.md or NOTES.md says, but could hurt a planner. The limits and duties are
those of the README's example and its duty 0, with only the changes given. Figures are in minutes.

1. **An empty standby list doesn't cover two late duties of one crew.** In the line [0, 1], give
   duty 1 a rest of 720. The list at 100 is empty. But once duty 0 is 100 late, duty 1 has a rest of
   620 and only 60 to spare, so the crew is illegal on a day when everything runs 100 late.
2. **A later duty that's worse off can take the earlier one off the list.** In the line [0, 1], duty
   0 has 0 to spare if duty 1's rest is 600, but 160 if it's 599 or unknown. Duty 1 is listed, but an
   unknown rest may be just a missing record, and it hides the hours that are known too. With 2,950
   of duty in 7 days for duty 1, duty 0 has 10 to spare, or 160 if duty 1's rest is unknown.
3. **A blank that comes in as 0 can pass an illegal duty.** With 3,000 of duty in 7 days, it's
   "illegal by 40 min (duty in 7 days)". With 0 there, it has "160 min spare (duty period)".
4. **A line in the wrong order is accepted.** If duty 1's rest is 690, the line [0, 1] gives duty 0
   90 to spare, and [1, 0] gives it 160.
5. **A discretion is lost when a delay is written into the flights.** This bears on the open question
   in NOTES.md. With a discretion of 120, duty 0 has 280 to spare. Supply it again with its last
   landing 200 later, as a planner would after a slip, and it's "illegal by 40 min (duty period)",
   where they might expect 80 to spare. A landing at 780 has 120 to spare, and one at 781 is illegal.
6. **A long leave can call out a standby crew for nothing,** as it counts as four weeks. In the line
   [0, 1], give duty 1 a rest of 40 days and 5,490 of flying in 28 days, for another operator. Duty 0
   has "10 min spare (flight time in 28 days of duty 1)", though it's outside that window.
7. **A rest below 0 panics,** as any number outside its range does. A planner could work one out
   when a slip makes two duties overlap. A rest of -30 ended the calling program.
