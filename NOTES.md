# Notes

## Open questions
There are none.

## Rules that must always hold
1. A duty delayed by up to its reported margin breaks no limit of its own, and none that a later
   duty in its line sets. That includes the rolling limits of a later duty whose only fault is an
   unknown rest. One more minute breaks the reported rule of the reported duty.
2. A duty is never declared acceptable if its rest is unknown, or if it breaks a limit as planned.
3. The minutes and deciding rules of a whole roster match a plain version exactly.
4. The standby list has every duty whose delay would break it or a limit that a later duty in its
   line sets, once, and no other, worst first.
5. A limit is off only where the caller said `:no_limit`.
6. No duty can be made with more duty in 7 days than in 14, more in 14 than in 28, or more flying in
   28 days than in 365.
7. A later duty can only take minutes off a margin. Putting duties in a line never gives one a
   larger margin, or takes one off a standby list. No limit that an acceptable later duty sets is
   lifted by the hours of one whose rest is unknown, or by a wait that counts toward its flying.
8. A duty is in at most one line, once. A line that's refused changes nothing.
9. A discretion stretches no limit but the late duty's own duty period. It never makes a margin
   smaller, and never adds more than its own minutes to one.
10. In a line or not, waiting at the gate never leaves a smaller margin than a delay in the air.

## Other rules
- With a delay, the crew reports as planned, and the last flight lands that many minutes late. So
  the duty keeps its time of day and its rest. If a crew is told to report later, that's a changed
  duty, which has to be supplied again.
- A rest that's short of a full one shortens the duty period minute for minute. The work after the
  last landing counts toward the rolling duty limits, and no others.
- A limit may be reached exactly. It's broken a minute later.
- Each rolling window has one figure, so old hours don't drop out of it while its duty runs late.
- In a line, the next duty's rest shrinks by the delay, and a rest below 0 breaks even a minimum
  of 0. If that duty isn't acceptable, the shorter rest doesn't pass on to the one after it.
- Every later duty's recent duty hours grow by the delay, and so do its flying hours if the delay is
  spent in the air. If the gap to it is longer than a window, that window grows by the delay less
  the difference, and never by less than 0.
- The gap to a later duty is all the rests after the late duty up to that one, plus the period and
  the work after landing of each duty between, acceptable or not.
- A line of no duties is accepted and does nothing. A line of one keeps its duty out of other lines.
