// Follows a delay along one line, to find the later duty that it would break first.

import ./duties { Duty, YearMinutes, minutes_per_day }
import ./limits { DelaySpent, Limits, Rule, breaks_later, gap_between, longest_extended_period }
import ./links { Link, Margin }
import ./lookouts { Candidate, Lookout, Time }
import ./verdicts { Verdict }

must only panic explicitly

// A delay of more minutes than this would break a rule of the duty at index `later` in the line.
pub data Bound { minutes: Margin, later: Size, rule: Rule }

// A rule with no window can only be reached through the next duty's rest.
table window_days(rule: Rule) -> Size? {
  :minimum_rest or :duty_period or :flight_time => none
  :duty_7_days                                  => 7
  :duty_14_days                                 => 14
  :duty_28_days or :flying_28_days              => 28
  :flying_365_days                              => 365
}

// The links of one line in the order flown, and where a delay along it is taken to be spent.
pub data Chain { links: List<Link>, spent: DelaySpent }

// The shortest span, from a late duty's start to the end of a later one's work, at which the delay
// counts toward a rule's window. A wait at the gate can only move flying in from before the window.
fn Chain.least_span(self, rule: Rule, window: YearMinutes) -> Size {
  if @spent is :at_the_gate and rule is :flying_28_days | :flying_365_days { window + 1 } else { 0 }
}

// The longest delay of the duty at `late` that leaves the one at `later` within a rule, or none if
// no delay could break it.
pub spec fn Chain.longest_delay(self, late: Int, later: Int, rule: Rule) -> Int? {
  require 0 <= late < later < @links.size

  room = try @links[later].room(rule)
  days = window_days(rule) else return if later == late + 1 { room } else { none }
  window = days * minutes_per_day
  gap = time_before(@links, later) + @links[later].rest - time_before(@links, late + 1)
  if @links[late].worked + gap + @links[later].worked < @least_span(rule, window) { return none }
  room + max(gap - window, 0)
}

// The minutes that the first `count` duties and their rests take.
pub spec fn time_before(links: [Link], count: Int) -> Int {
  opaque

  require 0 <= count <= links.size

  links[..count].sum(link => link.rest + link.worked)
}

// Whether a later duty does set the bound, and it leaves less than the duty's own margin.
pub spec fn Chain.is_real(self, bound: Bound?, late: Int) -> Bool {
  require 0 <= late < @links.size

  if bound is some(Bound { minutes, later, rule }) {
    late < later < @links.size
      and @longest_delay(late, later, rule) == minutes
      and minutes < @links[late].margin
  }
}

// Whether no later duty sets a tighter bound by that rule.
pub spec fn Chain.is_tightest(self, bound: Bound?, late: Int, rule: Rule) -> Bool {
  require 0 <= late < @links.size

  every later in late + 1..@links.size {
    if @longest_delay(late, later, rule) is some(minutes) {
      minutes >= @links[late].margin or comes_first(bound, minutes, later, rule)
    }
  }
}

spec fn comes_first(bound: Bound?, minutes: Int, later: Int, rule: Rule) -> Bool {
  bound is some(known)
    and (known.minutes, known.later, Int(known.rule)) <= (minutes, later, Int(rule))
}

// Whether a duty's bound is right for the first `count` rules.
spec fn Chain.is_right_so_far(self, bound: Bound?, late: Int, count: Int) -> Bool {
  require 0 <= late < @links.size

  @is_real(bound, late)
    and (if bound is some(known) { Int(known.rule) < count })
    and every rule: Rule {
      if Int(rule) < count { @is_tightest(bound, late, rule) }
    }
}

// Returns the tightest bound on each duty's delay, or none where its own limits decide.
pub fn Chain.tightest_bounds(self) -> List<Bound?> {
  claim result.size == @links.size
  claim every late, bound in result {
    @is_real(bound, late) and every rule: Rule { @is_tightest(bound, late, rule) }
  }

  var bounds: List<Bound?> = List.filled(@links.size, none)
  ends = timeline(@links)
  for at, rule in Rule.all {
    invariant bounds.size == @links.size
      and every late, bound in bounds { @is_right_so_far(bound, late, at) }

    if window_days(rule) is some(days) {
      @follow_window(ends, rule, days, edit bounds)
    } else {
      @follow_rest(rule, edit bounds)
    }
  }

  bounds
}

fn Chain.follow_rest(self, rule: Rule, edit bounds: [Bound?]) {
  proved require bounds.size == @links.size and window_days(rule) is none
  proved require every late, bound in bounds { @is_right_so_far(bound, late, Int(rule)) }
  claim every late, bound in bounds { @is_right_so_far(bound, late, Int(rule) + 1) }

  for late in 0..@links.size {
    if @links.get(late + 1) is some(next) and next.room(rule) is some(room) {
      @tighten(edit bounds[late], late, room, late + 1, rule)
    }
  }
}

// When a duty's work ends. A window's length is added to it, so it stays well short of Time's top.
type End = Time where it < 1 << 79

spec fn is_timeline(ends: [End], links: [Link]) -> Bool {
  ends.size == links.size and every j, end in ends {
    end == time_before(links, j + 1)
      and end == time_before(links, j) + links[j].rest + links[j].worked
      and end >= links[j].worked
      and every i in 0..j { ends[i] <= end - links[j].worked }
  }
}

// Returns when each duty's work ends.
fn timeline(links: [Link]) -> List<End> {
  claim is_timeline(result, links)

  var ends = List<End>(), now: End = 0
  ends.reserve_exact(links.size)
  for link in links {
    now += link.rest + link.worked
    ends.push(now)
  }

  ends
}

// Whether these are the candidates of the duties from `from` on.
spec fn are_candidates(
  seen: [Candidate],
  links: [Link],
  ends: [End],
  rule: Rule,
  from: Int,
) -> Bool {
  require ends.size == links.size, from >= 0

  (every candidate in seen {
    from <= candidate.later < links.size
      and links[candidate.later].room(rule) == candidate.room
      and candidate.starts == ends[candidate.later] - links[candidate.later].worked
  })
    and every later in from..links.size {
      links[later].room(rule) is none or any candidate in seen { candidate.later == later }
    }
}

// Walks the line backward, so that the lookout has seen just the duties that each one's delay
// reaches. Spans only grow on the way, so a duty that's been reached stays so.
fn Chain.follow_window(self, ends: [End], rule: Rule, days: Size, edit bounds: [Bound?]) {
  proved require bounds.size == @links.size
    and window_days(rule) == days
    and is_timeline(ends, @links)
  proved require every late, bound in bounds { @is_right_so_far(bound, late, Int(rule)) }
  claim every late, bound in bounds { @is_right_so_far(bound, late, Int(rule) + 1) }

  window = days * minutes_per_day
  span = @least_span(rule, window)
  var lookout = Lookout(), reached = @links.size
  for late, link in reverse @links {
    invariant every at, bound in bounds { @is_right_so_far(bound, at, Int(rule) + Int(at >= late)) }

    invariant late <= reached <= @links.size
      and are_candidates(lookout.seen, @links, ends, rule, reached)
    invariant every later in reached..@links.size {
      late < later and ends[later] >= ends[late] - @links[late].worked + span
    }

    earliest_end = ends[late] - link.worked + span
    reached = reach_back(@links, ends, rule, late, earliest_end, reached, edit lookout)

    edge = ends[late] + window
    if lookout.tightest(edge) is some(best) {
      @tighten(edit bounds[late], late, best.room_at(edge), best.later, rule)
    }
  }
}

// Shows the lookout each duty after `late` whose work ends no sooner than `earliest_end`, and
// returns the first of them. It has already seen those from `seen_from` on.
inline fn reach_back(
  links: [Link],
  ends: [End],
  rule: Rule,
  late: Size,
  earliest_end: i128,
  seen_from: Size,
  edit lookout: Lookout,
) -> Size {
  proved require is_timeline(ends, links) and late < seen_from <= links.size
  proved require are_candidates(lookout.seen, links, ends, rule, seen_from)
  proved require every later in seen_from..links.size { ends[later] >= earliest_end }
  claim late < result <= seen_from and are_candidates(lookout.seen, links, ends, rule, result)
  claim every later in late + 1..links.size { (later >= result) == (ends[later] >= earliest_end) }
  claim lookout.edge == old lookout.edge

  var first = seen_from
  while first > late + 1 and ends[first - 1] >= earliest_end {
    first -= 1
    if links[first].room(rule) is some(room) {
      lookout.add(Candidate { later: first, room, starts: ends[first] - links[first].worked })
    }
  }

  first
}

// Takes the tightest bound by one more rule. In a tie the duty's own margin decides, then the
// earliest duty, and then the first rule.
inline fn Chain.tighten(
  self,
  edit bound: Bound?,
  late: Size,
  minutes: i128,
  later: Size,
  rule: Rule,
) {
  proved require late < later < @links.size
    and @longest_delay(late, later, rule) is some(least)
    and least == minutes
  proved require every other in late + 1..@links.size {
    if @longest_delay(late, other, rule) is some(more) { (minutes, later) <= (more, other) }
  }

  proved require @is_right_so_far(bound, late, Int(rule))
  claim @is_right_so_far(bound, late, Int(rule) + 1)

  if minutes >= @links[late].margin { return }
  if bound is some(known) and (known.minutes, known.later) <= (Int(minutes), later) { return }
  bound = Bound { minutes: Int(minutes), later, rule }
}

// Whether it's the chain of that line, under those limits.
pub spec fn Chain.stands_for(self, line: [Duty], limits: Limits) -> Bool {
  @spent == limits.delay_spent
    and @links.size == line.size
    and every at, link in @links { link.describes(line[at], limits) }
}

// A duty's tightest bound is the verdict that the limits call for.
pub proof fn bound_is_right(
  bound: Bound?,
  chain: Chain,
  positions: [Size],
  line: [Duty],
  late: Size,
  limits: Limits,
) {
  require chain.stands_for(line, limits), positions.size == line.size, late < line.size
  require chain.is_real(bound, late), every rule: Rule { chain.is_tightest(bound, late, rule) }

  spec alone = Verdict.of(line[late], limits)
  claim if bound is some(Bound { minutes, later, rule }) {
    Verdict.knock_on(minutes, rule, positions[later])
      .is_right_in_line(alone, positions, line, late, limits)
  } else {
    alone.is_right_in_line(alone, positions, line, late, limits)
  }

  spec margin = bound?.minutes else chain.links[late].margin
  prove every later in late + 1..line.size {
    every rule: Rule {
      every delay in margin..=margin + 1 {
        breaks_later(rule, line, late, later, limits, delay)
          == (chain.longest_delay(late, later, rule) is some(most) and delay > most)
      }
    }
  } by {
    longest_delay_is_exact(chain, line, late, later, rule, limits, delay)
  }
}

proof fn longest_delay_is_exact(
  chain: Chain,
  line: [Duty],
  late: Int,
  later: Int,
  rule: Rule,
  limits: Limits,
  delay: Int,
) {
  require chain.stands_for(line, limits), 0 <= late < later < line.size
  require 0 <= delay <= longest_extended_period
  claim breaks_later(rule, line, late, later, limits, delay)
    == (chain.longest_delay(late, later, rule) is some(most) and delay > most)

  gap_is_exact(chain, line, late, later, limits)
  prove chain.links[later].describes(line[later], limits)
}

proof fn gap_is_exact(chain: Chain, line: [Duty], late: Int, later: Int, limits: Limits) {
  require chain.stands_for(line, limits), 0 <= late < later < line.size
  decreases later
  claim gap_between(line, late, later, limits)
    == time_before(chain.links, later)
      + chain.links[later].rest
      - time_before(chain.links, late + 1)

  if later > late + 1 { gap_is_exact(chain, line, late, later - 1, limits) }
}
