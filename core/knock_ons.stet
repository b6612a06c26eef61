// Follows a delay along one line, to find the later duty that it would break first.

import ./duties { YearMinutes, minutes_per_day }
import ./limits { Rule }
import ./links { Link, Margin }

must only panic explicitly

// A delay of more minutes than this would break a rule of the duty at index `later` in the line.
pub data Bound { minutes: Margin, later: Size, rule: Rule }

// Returns the tightest bound on each duty's delay, or none where its own limits decide.
pub fn tightest_bounds(links: [Link]) -> List<Bound?> {
  var bounds: List<Bound?> = List.filled(links.size, none)
  spans = timeline(links)
  for rule in Rule.all {
    if window_days(rule) is some(days) {
      follow_window(links, spans, rule, days * minutes_per_day, edit bounds)
    } else {
      follow_rest(links, rule, edit bounds)
    }
  }

  bounds
}

// A rule with no window can only be reached through the next duty's rest.
table window_days(rule: Rule) -> Size? {
  :minimum_rest or :duty_period or :flight_time => none
  :duty_7_days                                  => 7
  :duty_14_days                                 => 14
  :duty_28_days or :flying_28_days              => 28
  :flying_365_days                              => 365
}

fn follow_rest(links: [Link], rule: Rule, edit bounds: [Bound?]) {
  for next in 1..links.size {
    if links[next].room(rule) is some(room) {
      tighten(edit bounds[next - 1], links[next - 1].margin, room, next, rule)
    }
  }
}

// When a duty starts and its work ends, in minutes from the line's beginning. A line may have any
// length, so these needn't fit in an Int.
data Span { starts: i128, ends: i128 }

fn timeline(links: [Link]) -> List<Span> {
  var spans = List<Span>(), now: i128 = 0
  spans.reserve_exact(links.size)
  for link in links {
    starts = now + link.rest
    now = starts + link.worked
    spans.push(Span { starts, ends: now })
  }

  spans
}

// A later duty that may set a bound by one rolling limit.
data Candidate { later: Size, room: YearMinutes, starts: i128 }

// Walks the line backward with a sliding minimum, so the time is in proportion to the line's length
// however many duties fit in a window.
fn follow_window(links: [Link], spans: [Span], rule: Rule, window: Size, edit bounds: [Bound?]) {
  // `near` has the duties within the window that have less room than any before them, latest first.
  // So the first is the tightest. Past the window, each gains a minute for every minute of the gap,
  // so their order never changes and `far` is just the tightest.
  var near = Deque<Candidate>(), far: Candidate? = none
  for late in reverse 0..links.size {
    edge = spans[late].ends + window
    while near.first() is some(leaving) and leaving.starts > edge {
      if far is not some(known) or leaving.room + leaving.starts <= known.room + known.starts {
        far = leaving
      }

      near.pop_front()
    }

    margin = links[late].margin
    if near.first() is some(best) {
      tighten(edit bounds[late], margin, best.room, best.later, rule)
    }

    if far is some(best) {
      tighten(edit bounds[late], margin, best.room + best.starts - edge, best.later, rule)
    }

    if links[late].room(rule) is some(room) {
      while near.last() is some(last) and last.room >= room { near.pop_back() }
      near.push_back(Candidate { later: late, room, starts: spans[late].starts })
    }
  }
}

// In a tie the duty's own margin decides, then the earliest duty, and then the first rule.
inline fn tighten(edit tightest: Bound?, margin: Margin, minutes: i128, later: Size, rule: Rule) {
  if minutes >= margin { return }
  bound = Bound { minutes: Int(minutes), later, rule }
  if tightest is some(known) and known.rank() <= bound.rank() { return }
  tightest = bound
}

inline fn Bound.rank(self) -> (Int, Int, Int) { (@minutes, @later, Int(@rule)) }
