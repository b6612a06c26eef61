// What a line needs to know of each of its duties.

import ./blocks { Packed }
import ./duties { Minutes, YearMinutes }
import ./kernel { Rulebook }
import ./limits { Limits, Rule }

must only panic explicitly

pub data Link {
  // For each rule, how many of an earlier duty's late minutes it can take before it breaks. It's
  // none if they can't break it, or if the duty isn't acceptable as planned.
  rooms: [YearMinutes?; Rule.all.size] = [none; Rule.all.size],
}

pub fn Link.room(self, rule: Rule) -> YearMinutes? { @rooms[Int(rule)] }

internal inline fn Link.of(
  packed: Packed,
  is_acceptable: Bool,
  book: Rulebook,
  limits: Limits,
) -> Link {
  rest: Minutes = max(packed.get(:rest_plus_one) - 1, 0)
  period = packed.get(:flying) + packed.get(:on_the_ground)
  var link = Link {}
  if not is_acceptable { return link }

  longest = book.longest_period(packed.get(:start), packed.get(:flight_count))
  link.rooms[Int(Rule.minimum_rest)] = rest - limits.minimum_rest
  link.rooms[Int(Rule.duty_period)] = longest - period + rest - limits.full_rest
  link
}
