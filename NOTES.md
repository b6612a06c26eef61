# Notes

## Open questions
None.

## Rules that must always hold
1. A duty delayed by exactly its reported margin still passes, and one more minute fails.
2. The rule that's reported is one that the extra minute breaks.
3. A duty with missing rest data is never declared acceptable.
4. A duty that breaks a limit as planned is never given a margin.
5. The minutes and deciding rules of a whole roster match a plain version exactly.
6. The standby list has every duty that the delay would break, once, and no other, worst first.
7. A limit is off only where the caller said `:no_limit`.
8. No duty can be made with more duty in 7 days than in 14, more in 14 than in 28, or more flying in
   28 days than in 365.

## Other rules
- With a delay, the crew reports as planned, and the last flight lands that many minutes late. So
  the duty keeps its time of day and its rest. If a crew is told to report later, that's a changed
  duty, which has to be supplied again.
- Holding is flight time, and waiting at the gate isn't. The planner has to say which to assume.
- The limits are a minimum rest, a duty period and a flight time (both from tables), duty in 7, 14
  and 28 days, and flight time in 28 and 365 days. Extensions for split duties, in-flight rest or a
  commander's discretion aren't modeled. Nor is a minimum rest that depends on the duty before, or
  the rest that the next duty will need.
- A rest that's short of a full one takes the shortfall off the duty period, minute for minute.
  Recent hours come off the rolling limits, and the work after the last landing comes off the
  rolling duty limits.
- Each duty is judged alone, by the rest and the recent hours that were supplied for it. So a
  standby list leaves out a duty whose rest the delay would cut short, until it's supplied again
  with that rest.
- A limit may be reached exactly. It's broken a minute later.
- Each rolling window has one figure, so old hours don't drop out of it while a duty runs late.
- If a duty's rest is unknown, that's reported whatever else is wrong. Next comes a number of flights
  that a table forbids.
