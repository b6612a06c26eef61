# Notes

## Open questions
There are none.

## Rules that must always hold
1. A duty delayed by up to its reported margin breaks no limit of its own, and none that a later
   duty in its line sets. That includes the rolling limits of a later duty whose only fault is an
   unknown rest. One more minute breaks the reported rule of the reported duty.
2. A duty is never declared acceptable if its rest is unknown, or if it breaks a limit as planned.
3. The minutes and deciding rules of a whole roster match a plain version exactly.
4. The standby list has every duty whose delay would break it or a limit that a later duty in its
   line sets, once, and no other, worst first.
5. A limit is off only where the caller said `:no_limit`.
6. No duty can be made with more duty in 7 days than in 14, more in 14 than in 28, or more flying in
   28 days than in 365.
7. A later duty can only take minutes off a margin. Putting duties in a line never gives one a
   larger margin, or takes one off a standby list. No limit that an acceptable later duty sets is
   lifted by the hours of one whose rest is unknown, or by a wait that counts toward its flying.
8. A duty is in at most one line, once. A line that's refused changes nothing.
9. A discretion stretches no limit but the late duty's own duty period. It never makes a margin
   smaller, and never adds more than its own minutes to one.
10. In a line or not, waiting at the gate never leaves a smaller margin than a delay in the air.

## Other rules
- With a delay, the crew reports as planned, and the last flight lands that many minutes late. So
  the duty keeps its time of day and its rest. If a crew is told to report later, that's a changed
  duty, which has to be supplied again.
- Holding is flight time, and waiting at the gate isn't. The planner has to say which to assume.
- The limits are a minimum rest, a duty period and a flight time (both from tables), duty in 7, 14
  and 28 days, and flight time in 28 and 365 days.
- A rest that's short of a full one takes the shortfall off the duty period, minute for minute.
  Recent hours come off the rolling limits, and the work after the last landing comes off the
  rolling duty limits.
- A commander's discretion covers a delay, and never the plan. It's added to what a duty has left of
  its duty period after any shortfall, if that's 0 or more. So it never rescues a duty that's over
  its period as planned, and a breach keeps its size and its rank.
- A duty in no line is judged alone, by the rest and the recent hours that were supplied for it.
- In a line, one duty is late and the rest run as planned. Their supplied rest and hours are taken
  to count the earlier duties as planned, and times of day aren't compared.
- The next duty's rest shrinks by the delay, and a rest below 0 breaks even a minimum of 0. If that
  duty isn't acceptable as planned, the shorter rest doesn't pass on to the one after it.
- Every later duty's recent duty hours grow by the delay, and so do its flying hours if the delay is
  spent in the air. If the gap to it is longer than a window, that window grows by the delay less
  the difference, and never by less than 0.
- A wait at the gate grows a later duty's flying window in the same way if the span is longer than
  that window, and otherwise not at all. It never adds to the late duty's own flying.
- The gap to a later duty is all the rests after the late duty up to that one, plus the period and
  the work after landing of each duty between, acceptable or not. The span is the gap, plus the
  period and the work after landing of both duties.
- In following a delay, an unknown rest counts as 0, and one of over four weeks as four weeks.
- An acceptable later duty sets all of its limits on the duties before it.
- One whose rest is unknown sets its five rolling limits, if it would be acceptable after four
  weeks' rest. Its minimum rest and duty period set none, and its own verdict stays "rest unknown".
- Any other later duty sets no limit, but those after it still do.
- A line of no duties is accepted and does nothing. A line of one keeps its duty out of other lines.
- A limit may be reached exactly. It's broken a minute later.
- Each rolling window has one figure, so old hours don't drop out of it while its duty runs late.
- If a duty's rest is unknown, that's reported whatever else is wrong. Next comes a number of flights
  that a table forbids.
