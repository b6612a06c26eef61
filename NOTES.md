# Notes

## Open questions
SPEC.md names no regulation, so these were decided here. An airline should check each against its
own scheme.

1. **What does a delay move?** The crew reports as planned, and the last flight lands that many
   minutes late. So the duty keeps its time of day and its rest. If a crew is told to report later,
   that's a changed duty, which has to be supplied again.
2. **Is a delay flight time?** Holding is, and waiting at the gate isn't. The planner has to say
   which to assume. Counting it as flight time never gives a larger margin.
3. **Which limits are there?** A minimum rest, a duty period and a flight time (both from tables),
   duty in 7, 14 and 28 days, and flight time in 28 and 365 days. Extensions for split duties,
   in-flight rest or a commander's discretion aren't modeled. Nor is a minimum rest that depends on
   the duty before, or the rest that the next duty will need.
4. **How is a limit adjusted?** A rest that's short of a full one takes the shortfall off the duty
   period, minute for minute. Recent hours come off the rolling limits, and the work after the last
   landing comes off the rolling duty limits.
5. **Does a late duty eat into the same crew's next one?** Not here. Each duty is judged alone, by
   the rest and the recent hours that were supplied for it. So a standby list leaves out a duty
   whose rest the delay would cut short, until it's supplied again with that rest.
6. **When does a rolling window end?** With the duty, and each has one figure. A limit on any 28
   consecutive days can also be broken at an earlier landing, if old flying drops out while the crew
   is on the ground. That isn't seen. A planner with such a rule should supply the hours in the
   windows that end at the duty's start, which can only make a margin smaller.

## Rules that must always hold
1. A duty delayed by exactly its reported margin still passes, and one more minute fails.
2. The rule that's reported is one that the extra minute breaks.
3. A duty with missing rest data is never declared acceptable.
4. A duty that breaks a limit as planned is never given a margin.
5. The minutes and deciding rules of a whole roster match a plain version exactly.
6. The standby list has every duty that the delay would break, once, and no other, worst first.
7. A limit is off only where the caller said `:no_limit`.
8. No duty can be made with more duty in 7 days than in 14, more in 14 than in 28, or more flying in
   28 days than in 365.

## Other rules
- A limit may be reached exactly. It's broken a minute later.
- Old hours don't drop out of a rolling window while a duty runs late.
- If a duty's rest is unknown, that's reported whatever else is wrong. Next comes a number of flights
  that a table forbids.
