// The rules of NOTES.md, stated of the calls that a planner makes, so that none rests on a key, a
// code or a rank. There are two parts, and each is in the order of the rules.
//
// Part 1 states them by the definitions in core/limits.stet, such as `passes` and `breaks_later`,
// which add up the work and compare it with each limit.
//
// Part 2 states them without `passes` or `breaks_later`, so it would catch a mistake that those
// shared with the code. Only the steps of its proofs may use them.
//
// Rule 6 is claimed on `Duty`, and the refusal in rule 8 on `Roster.add_line`.

import ./core/duties { Duty, Recent }
import ./core/limits {
  Limits, Rule, breaks_later, gap_between, keeps, keeps_after, passes, spares_later,
}
import ./core/rosters { Roster }
import ./core/verdicts { Verdict }

// =================================================================================================
// Part 1: claims that rest on `passes` and `breaks_later`
// =================================================================================================

// Whether a delay leaves the duty legal, and breaks no limit that a later one in its line sets.
spec fn survives(roster: Roster, at: Size, limits: Limits, delay: Int) -> Bool {
  require at < roster.size
  claim if roster.line(at).is_empty() { result == passes(roster.duty(at), limits, delay) }

  passes(roster.duty(at), limits, delay)
    and spares_later(roster.flown(at), roster.place(at), limits, delay)
}

proof fn absorbs_what_it_survives(
  roster: Roster,
  verdict: Verdict,
  at: Size,
  limits: Limits,
  delay: Size,
) {
  require at < roster.size, roster.calls_for(verdict, at, limits)
  claim verdict.absorbs(delay) == survives(roster, at, limits, delay)

  spec line = roster.flown(at)
  spec late = roster.place(at)
  prove verdict.is_right_in_line(
    Verdict.of(roster.duty(at), limits),
    roster.line(at),
    line,
    late,
    limits,
  )
  if verdict is :spare(minutes, _) | :knock_on(minutes, _, _) {
    prove every later in late + 1..line.size {
      every rule: Rule {
        if delay <= minutes {
          not breaks_later(rule, line, late, later, limits, delay)
        } else {
          breaks_later(rule, line, late, later, limits, delay)
            or not breaks_later(rule, line, late, later, limits, minutes + 1)
        }
      }
    }
  }
}

// Rule 1. Every delay up to the margin is survived, and no longer one is.
pub proof fn a_margin_covers_the_line(roster: Roster, limits: Limits, delay: Size) {
  claim if roster.check(limits) returns margins {
    every at in 0..roster.size {
      margins.verdict(at).absorbs(delay) == survives(roster, at, limits, delay)
    }
  }

  if roster.check(limits) returns margins {
    prove every at in 0..roster.size {
      margins.verdict(at).absorbs(delay) == survives(roster, at, limits, delay)
    } by {
      absorbs_what_it_survives(roster, margins.verdict(at), at, limits, delay)
    }
  }
}

// Rule 1, where the duty's own limits decide.
pub proof fn a_margin_is_exact(roster: Roster, limits: Limits, at: Size) {
  require at < roster.size
  claim if roster.check(limits) returns margins and margins.verdict(at) is :spare(minutes, rule) {
    passes(roster.duty(at), limits, minutes)
      and not keeps(rule, roster.duty(at), limits, minutes + 1)
  }
}

// Rule 1, where a later duty decides. Ties are claimed on `Roster.check`.
pub proof fn a_knock_on_is_exact(roster: Roster, limits: Limits, at: Size) {
  require at < roster.size

  spec line = roster.line(at)
  claim if roster.check(limits) returns margins
      and margins.verdict(at) is :knock_on(minutes, rule, position) {
    survives(roster, at, limits, minutes) and any later in roster.place(at) + 1..line.size {
      line[later] == position
        and breaks_later(rule, roster.flown(at), roster.place(at), later, limits, minutes + 1)
    }
  }
}

// Rule 2, and that every other duty does get a margin.
pub proof fn only_a_legal_duty_has_a_margin(roster: Roster, limits: Limits, at: Size) {
  require at < roster.size
  claim if roster.check(limits) returns margins {
    (margins.verdict(at) is :spare(_, _) | :knock_on(_, _, _)) == passes(roster.duty(at), limits, 0)
  }
}

// Rule 4. No crew is left to break a limit, and none is called out for nothing or called twice.
// The order is claimed on `Margins.standby`.
pub proof fn standby_has_the_duties_that_would_fail(roster: Roster, limits: Limits, delay: Size) {
  claim if roster.check(limits) returns margins and margins.standby(delay) returns list {
    (every at in list { at < roster.size })
      and (every at in 0..roster.size { list.has(at) != survives(roster, at, limits, delay) })
      and every j in 0..list.size {
        every i in 0..j { list[i] != list[j] }
      }
  }

  a_margin_covers_the_line(roster, limits, delay)
}

// Rule 7. A delay within the margin leaves an acceptable later duty within all of its limits,
// whatever the line's other duties are and wherever the delay is spent.
pub proof fn an_acceptable_later_duty_keeps_its_limits(
  roster: Roster,
  limits: Limits,
  at: Size,
  delay: Size,
  later: Size,
  rule: Rule,
) {
  spec line = roster.flown(at)
  spec late = roster.place(at)

  require at < roster.size, late < later < line.size, passes(line[later], limits, 0)

  spec gap = gap_between(line, late, later, limits)
  spec span = gap + line[late].period + line[later].period + 2 * limits.after_landing
  claim if roster.check(limits) returns margins and margins.verdict(at).absorbs(delay) {
    keeps_after(rule, line[later], limits, delay, gap, span, later == late + 1)
  }

  a_margin_covers_the_line(roster, limits, delay)
  prove if survives(roster, at, limits, delay) {
    not breaks_later(rule, line, late, later, limits, delay)
  }
}

// Rule 9, along a line. A delay breaks the same rules of the same later duties either way.
pub proof fn later_duties_get_no_discretion(line: [Duty], late: Int, limits: Limits, delay: Int) {
  require late >= 0

  spec strict = Limits { ..limits, discretion: 0 }
  claim every later in late + 1..line.size {
    every rule: Rule {
      breaks_later(rule, line, late, later, limits, delay)
        == breaks_later(rule, line, late, later, strict, delay)
    }
  }
}

// Rule 10, along a line. A delay in the air breaks whatever a wait at the gate would.
proof fn holding_breaks_as_much(line: [Duty], late: Int, limits: Limits, delay: Int) {
  require late >= 0, delay >= 0

  spec holding = Limits { ..limits, delay_spent: :in_the_air }
  claim every later in late + 1..line.size {
    every rule: Rule {
      if breaks_later(rule, line, late, later, limits, delay) {
        breaks_later(rule, line, late, later, holding, delay)
      }
    }
  }
}

// =================================================================================================
// Part 2: claims that rest on neither `passes` nor `breaks_later`
// =================================================================================================

// Rule 1. A crew that's left off a standby list still gets its minimum rest before an acceptable
// next duty.
pub proof fn the_next_rest_is_kept(roster: Roster, limits: Limits, at: Size, delay: Size) {
  spec line = roster.flown(at)
  spec next = roster.place(at) + 1

  require at < roster.size, next < line.size, Verdict.of(line[next], limits).absorbs(0)

  claim if roster.check(limits) returns margins and margins.standby(delay) returns list {
    list.has(at) or (line[next].rest is some(rest) and rest - delay >= limits.minimum_rest)
  }

  a_margin_covers_the_line(roster, limits, delay)
  prove if survives(roster, at, limits, delay) {
    not breaks_later(:minimum_rest, line, next - 1, next, limits, delay)
  }
}

// Rule 1. If the delay happens, and the planner supplies a later duty of the same week again with
// the rest and the hours that it then has, that duty is still acceptable.
pub proof fn a_later_duty_stays_acceptable(
  roster: Roster,
  limits: Limits,
  at: Size,
  delay: Size,
  later: Size,
  again: Duty,
) {
  spec line = roster.flown(at)
  spec late = roster.place(at)

  require at < roster.size, late < later < line.size, Verdict.of(line[later], limits).absorbs(0)
  require gap_between(line, late, later, limits) <= 7 * 24 * 60
  require is_after_delay(again, line[later], limits, delay, later == late + 1)

  claim if roster.check(limits) returns margins and margins.verdict(at).absorbs(delay) {
    Verdict.of(again, limits).absorbs(0)
  }

  a_margin_covers_the_line(roster, limits, delay)
  prove if survives(roster, at, limits, delay) {
    every rule: Rule { keeps(rule, again, limits, 0) }
  } by {
    prove every rule: Rule { not breaks_later(rule, line, late, later, limits, delay) }
    prove every rule: Rule { keeps(rule, again, limits, 0) } by {
      prove not breaks_later(rule, line, late, later, limits, delay)
    }
  }
}

spec fn is_after_delay(
  again: Duty,
  planned: Duty,
  limits: Limits,
  delay: Int,
  is_next: Bool,
) -> Bool {
  held = if limits.delay_spent is :in_the_air { delay } else { 0 }

  (again.start, again.flight_count, again.period, again.flying)
      == (planned.start, planned.flight_count, planned.period, planned.flying)
    and (again.rest is some(left)
      and planned.rest is some(rest)
      and left == rest - if is_next { delay } else { 0 })
    and again.recent.duty_7_days == planned.recent.duty_7_days + delay
    and again.recent.duty_14_days == planned.recent.duty_14_days + delay
    and again.recent.duty_28_days == planned.recent.duty_28_days + delay
    and again.recent.flying_28_days == planned.recent.flying_28_days + held
    and again.recent.flying_365_days == planned.recent.flying_365_days + held
}

// Rule 1. If a later duty turns out to be legal, its hours have room for any delay within the
// margin, whether or not its rest was on record.
pub proof fn an_unknown_rest_hides_no_hours(
  roster: Roster,
  limits: Limits,
  at: Size,
  delay: Size,
  later: Size,
  real: Duty,
) {
  spec line = roster.flown(at)
  spec late = roster.place(at)

  require at < roster.size, late < later < line.size
  require could_really_be(line[later], real), Verdict.of(real, limits).absorbs(0)

  claim if roster.check(limits) returns margins and margins.verdict(at).absorbs(delay) {
    has_room_for(real, limits, delay, gap_between(line, late, later, limits))
  }

  a_margin_covers_the_line(roster, limits, delay)
  prove if survives(roster, at, limits, delay) {
    every rule: Rule { not breaks_later(rule, line, late, later, limits, delay) }
  }
}

// Whether the two are the same duty, but for a rest that's missing from the one that was supplied.
spec fn could_really_be(supplied: Duty, real: Duty) -> Bool {
  (supplied.start, supplied.flight_count, supplied.period, supplied.flying, supplied.recent)
      == (real.start, real.flight_count, real.period, real.flying, real.recent)
    and (supplied.rest is none or supplied.rest == real.rest)
}

// Whether a duty's rolling limits can take the late minutes of one that's `gap` minutes before it.
spec fn has_room_for(duty: Duty, limits: Limits, delay: Int, gap: Int) -> Bool {
  recent = duty.recent
  worked = duty.period + limits.after_landing
  held = if limits.delay_spent is :in_the_air { delay } else { 0 }
  duty_7_days = recent.duty_7_days + worked + still_within(7, delay, gap)
  duty_14_days = recent.duty_14_days + worked + still_within(14, delay, gap)
  duty_28_days = recent.duty_28_days + worked + still_within(28, delay, gap)
  flying_28_days = recent.flying_28_days + duty.flying + still_within(28, held, gap)
  flying_365_days = recent.flying_365_days + duty.flying + still_within(365, held, gap)

  (if limits.duty_7_days is :at_most(most) { duty_7_days <= most })
    and (if limits.duty_14_days is :at_most(most) { duty_14_days <= most })
    and (if limits.duty_28_days is :at_most(most) { duty_28_days <= most })
    and (if limits.flying_28_days is :at_most(most) { flying_28_days <= most })
    and if limits.flying_365_days is :at_most(most) { flying_365_days <= most }
}

// How many of the late minutes fall in that many days before the gap's end.
spec fn still_within(days: Int, late: Int, gap: Int) -> Int {
  late - min(max(gap - days * 24 * 60, 0), late)
}

// Rule 1. However a duty's flights lie, and whichever of them wait, a wait within the margin
// doesn't move enough flying into a later duty's window to break it. That window may end at any
// minute of the later duty, so this covers both ways of counting recent hours.
pub proof fn a_wait_moves_no_flying_past_a_limit(
  roster: Roster,
  limits: Limits,
  at: Size,
  wait: Size,
  later: Size,
  real: Duty,
  minute: Size,
) {
  spec line = roster.flown(at)
  spec late = roster.place(at)

  require at < roster.size, late < later < line.size
  require could_really_be(line[later], real), Verdict.of(real, limits).absorbs(0)
  require minute <= real.period + limits.after_landing

  spec period = line[late].period
  spec ends = period + limits.after_landing + gap_between(line, late, later, limits) + minute
  spec in_28_days = real.recent.flying_28_days + real.flying + moved_into(28, ends, period, wait)
  spec in_365_days = real.recent.flying_365_days + real.flying + moved_into(365, ends, period, wait)
  claim if roster.check(limits) returns margins and margins.verdict(at).absorbs(wait) {
    (if limits.flying_28_days is :at_most(most) { in_28_days <= most })
      and if limits.flying_365_days is :at_most(most) { in_365_days <= most }
  }

  a_margin_covers_the_line(roster, limits, wait)
  prove if survives(roster, at, limits, wait) {
    not breaks_later(:flying_28_days, line, late, later, limits, wait)
      and not breaks_later(:flying_365_days, line, late, later, limits, wait)
  }
}

// How many minutes of a period lie before a window of that many days, but would be in it after the
// wait. The window's end is timed from the period's start.
spec fn moved_into(days: Int, ends: Int, period: Int, wait: Int) -> Int {
  begins = ends - days * 24 * 60
  max(min(begins, period) - max(begins - wait, 0), 0)
}

// Rule 1. A crew is never allowed more delay for having rested less or worked more.
pub proof fn a_tired_crew_gains_nothing(tired: Duty, fresh: Duty, limits: Limits, delay: Size) {
  require tired.start == fresh.start, tired.flight_count == fresh.flight_count
  require tired.period >= fresh.period, tired.flying >= fresh.flying
  require fresh.rest is some(longer) and (tired.rest else 0) <= longer
  require has_worked_as_much(tired.recent, fresh.recent)
  claim if Verdict.of(tired, limits).absorbs(delay) { Verdict.of(fresh, limits).absorbs(delay) }
}

spec fn has_worked_as_much(tired: Recent, fresh: Recent) -> Bool {
  tired.duty_7_days >= fresh.duty_7_days
    and tired.duty_14_days >= fresh.duty_14_days
    and tired.duty_28_days >= fresh.duty_28_days
    and tired.flying_28_days >= fresh.flying_28_days
    and tired.flying_365_days >= fresh.flying_365_days
}

// Rule 2, for an unknown rest. No delay keeps such a duty off the standby list.
pub proof fn unknown_rest_is_never_acceptable(
  roster: Roster,
  limits: Limits,
  at: Size,
  delay: Size,
) {
  require at < roster.size, roster.duty(at).rest is none
  claim if roster.check(limits) returns margins { margins.verdict(at) is :rest_unknown }
  claim if roster.check(limits) returns margins and margins.standby(delay) returns list {
    list.has(at)
  }
}

// Rules 2, 5 and 9, for the minimum rest and the duty period. The plan has to fit with no
// discretion, and a delay takes the period past its limit by the discretion at most.
pub proof fn a_discretion_only_covers_a_delay(
  roster: Roster,
  limits: Limits,
  at: Size,
  delay: Size,
) {
  require at < roster.size

  spec duty = roster.duty(at)
  claim if roster.check(limits) returns margins and margins.verdict(at).absorbs(delay) {
    duty.rest is some(rest)
      and rest >= limits.minimum_rest
      and limits.duty_period.limit(duty.start, duty.flight_count) is some(most)
      and duty.period <= most - max(limits.full_rest - rest, 0)
      and duty.period + delay <= most - max(limits.full_rest - rest, 0) + limits.discretion
  }
}

// Rule 3, from the planner's own list.
pub proof fn a_roster_agrees_with_single_verdicts(duties: [Duty], limits: Limits, at: Size) {
  require at < duties.size
  claim if Roster.of(duties) returns roster and roster.check(limits) returns margins {
    margins.verdict(at) == Verdict.of(duties[at], limits)
  }
}

// Rule 5. A crew that's left off a standby list stays within every limit that was given as
// `:at_most`.
pub proof fn no_given_limit_is_ignored(roster: Roster, limits: Limits, at: Size, delay: Size) {
  require at < roster.size
  claim if roster.check(limits) returns margins and margins.standby(delay) returns list {
    list.has(at) or is_within_given_limits(roster.duty(at), limits, delay)
  }
}

// This matches each limit itself, since `passes` shares `Limit.most` with the code.
spec fn is_within_given_limits(duty: Duty, limits: Limits, delay: Int) -> Bool {
  recent = duty.recent
  worked = duty.period + delay + limits.after_landing
  flown = duty.flying + if limits.delay_spent is :in_the_air { delay } else { 0 }

  (if limits.duty_7_days is :at_most(most) { recent.duty_7_days + worked <= most })
    and (if limits.duty_14_days is :at_most(most) { recent.duty_14_days + worked <= most })
    and (if limits.duty_28_days is :at_most(most) { recent.duty_28_days + worked <= most })
    and (if limits.flying_28_days is :at_most(most) { recent.flying_28_days + flown <= most })
    and (if limits.flying_365_days is :at_most(most) { recent.flying_365_days + flown <= most })
    and if limits.flight_time is :at_most(hours) {
      hours.limit(duty.start, duty.flight_count) is some(most) and flown <= most
    }
}

// Rule 7. Adding a line lengthens no margin, and shortens no standby list.
pub proof fn a_line_gains_nothing(
  roster: Roster,
  positions: [Size],
  limits: Limits,
  at: Size,
  delay: Size,
) {
  require at < roster.size
  claim if with_line(roster, positions) returns lined
      and roster.check(limits) returns before
      and lined.check(limits) returns after {
    (if after.verdict(at).absorbs(delay) { before.verdict(at).absorbs(delay) })
      and if before.standby(delay) returns shorter and after.standby(delay) returns longer {
        if shorter.has(at) { longer.has(at) }
      }
  }

  if with_line(roster, positions) returns lined {
    // Both rosters' margins come down to what the duty survives.
    a_margin_covers_the_line(roster, limits, delay)
    a_margin_covers_the_line(lined, limits, delay)

    // A line that was already there is left alone, so the duty can only gain later ones.
    prove roster.line(at).is_empty()
      or (lined.line(at) == roster.line(at) and lined.flown(at) == roster.flown(at))
    prove if survives(lined, at, limits, delay) { survives(roster, at, limits, delay) }
  }
}

fn with_line(take roster: Roster, positions: [Size]) -> Roster {
  roster.add_line(positions)
  roster
}

// Rule 8. Each duty of a line has that line and no other.
pub proof fn lines_never_overlap(roster: Roster, at: Size) {
  spec line = roster.line(at)
  claim every position in line { position < roster.size and roster.line(position) == line }
  claim every j in 0..line.size {
    every i in 0..j { line[i] != line[j] }
  }
}

// Rule 9. A discretion adds from none to all of its minutes to a margin.
pub proof fn a_discretion_adds_at_most_itself(
  roster: Roster,
  limits: Limits,
  at: Size,
  delay: Size,
) {
  require at < roster.size

  spec strict = Limits { ..limits, discretion: 0 }
  claim if roster.check(strict) returns before and roster.check(limits) returns after {
    (if before.verdict(at).absorbs(delay) { after.verdict(at).absorbs(delay) })
      and if after.verdict(at).absorbs(delay) {
        before.verdict(at).absorbs(max(delay - limits.discretion, 0))
      }
  }

  spec shorter = max(delay - limits.discretion, 0)
  a_margin_covers_the_line(roster, limits, delay)
  a_margin_covers_the_line(roster, limits, shorter)
  a_margin_covers_the_line(roster, strict, delay)
  a_margin_covers_the_line(roster, strict, shorter)
  later_duties_get_no_discretion(roster.flown(at), roster.place(at), limits, delay)
  later_duties_get_no_discretion(roster.flown(at), roster.place(at), limits, shorter)
}

// Rule 9. Only a margin that the duty period decided can change.
pub proof fn a_discretion_leaves_other_verdicts_alone(duty: Duty, limits: Limits) {
  spec before = Verdict.of(duty, Limits { ..limits, discretion: 0 })
  claim before is :spare(_, :duty_period) or Verdict.of(duty, limits) == before
}

// Rule 10. A planner who doesn't know where a delay will be spent can safely say `in_the_air`.
pub proof fn holding_is_the_safer_guess(roster: Roster, limits: Limits, at: Size, delay: Size) {
  require at < roster.size

  spec holding = Limits { ..limits, delay_spent: :in_the_air }
  claim if roster.check(holding) returns in_the_air and roster.check(limits) returns margins {
    if in_the_air.verdict(at).absorbs(delay) { margins.verdict(at).absorbs(delay) }
  }

  a_margin_covers_the_line(roster, holding, delay)
  a_margin_covers_the_line(roster, limits, delay)
  holding_breaks_as_much(roster.flown(at), roster.place(at), limits, delay)
}
