import crew_margins { BadLine, Roster, Rule }
import random
import ./plain { Plan, Scheme, plain_gap, plain_span, plain_standby, plain_verdicts }
import ./worlds { Scale, World, duty_of, limits_of }

// Two lines and some duties in none, shuffled through a roster.
data Crews { scheme: Scheme, plans: List<Plan>, lines: List<List<Size>> }

fn draw_crews(seed: u32, scale: Scale, longest: Size) -> Crews {
  var world = World(seed, scale), rng = random.new(seed)
  scheme = world.scheme()
  (first, second) = (rng.between(0, longest), rng.below(4))
  flown = world.line(first, scheme) + world.line(second, scheme) + world.line(2, scheme)
  var positions: List<Size> = List.filled_by(flown.size, at => at), plans = copy flown
  rng.shuffle(edit positions)
  for at, position in positions { plans[position] = flown[at] }
  Crews { scheme, plans, lines: [copy positions[..first], copy positions[first..first + second]] }
}

fn roster_of(crews: Crews) -> Roster {
  var roster = Roster.of(crews.plans.map(plan => duty_of(plan)))
  for line in crews.lines { roster.add_line(line) }
  roster
}

fn compare(roster: Roster, crews: Crews) {
  verdicts = plain_verdicts(crews.plans, crews.lines, crews.scheme)
  margins = roster.check(limits_of(crews.scheme))
  expect List.filled_by(margins.size(), at => margins.verdict(at)) == verdicts
  for delay in [0, 1, 5, 75, 240, 241, 5000] {
    expect margins.standby(delay) == plain_standby(verdicts, delay)
  }
}

// The plain version takes a step for each minute of a margin, so a huge world's lines are shorter.
test "verdicts and standby lists in lines are the plain version's" (seed: u32, scale: Scale) {
  crews = draw_crews(seed, scale, if scale is :huge { 5 } else { 30 })
  compare(roster_of(crews), crews)
}

const rolling_duty_rules: List<Rule> = [:duty_7_days, :duty_14_days, :duty_28_days]
const rolling_flying_rules: List<Rule> = [:flying_28_days, :flying_365_days]
const rolling_rules = rolling_duty_rules + rolling_flying_rules

test "the drawn lines reach every rule that a later duty can decide by, and each window's edge" {
  var seen = Set<Text>()
  for seed in 0..1500 {
    crews = draw_crews(u32(seed), :tiny, 30)
    margins = roster_of(crews).check(limits_of(crews.scheme))
    line = crews.lines[0]
    flown = line.map(position => crews.plans[position])
    for late, position in line {
      :knock_on(_, rule, decider) = margins.verdict(position) else continue
      later = line.find(decider) else panic("a duty of another line decided")
      days = match rule {
        :duty_7_days => 7
        :duty_14_days => 14
        :duty_28_days | :flying_28_days => 28
        else => 365
      }

      seen.add("{rule} {plain_gap(flown[late + 1..later + 1], crews.scheme) > days * 1440}")
      if flown[later].rest is none { seen.add("{rule} with no rest") }
      if crews.scheme.delay_spent is :at_the_gate
          and plain_span(flown[late..later + 1], crews.scheme) == days * 1440 + 1 {
        seen.add("{rule} just reached by a wait")
      }
    }
  }

  // An earlier duty's delay never adds to the flight time within a later one.
  for rule in Rule.all {
    expect seen.has("{rule} false") == (rule is not :flight_time)
    expect seen.has("{rule} with no rest") == rolling_rules.has(rule)
  }

  for rule in rolling_rules { expect seen.has("{rule} true") }
  for rule in rolling_flying_rules { expect seen.has("{rule} just reached by a wait") }
}

// The roster begins with four duties, so that steps often name the same one, or one past the end.
type Position = Size where it < 6
type Step = add_line(List<Position>) | dissolve(Position) | replace(Position) | add
type Steps = List<Step> where it.size <= 12

fn plain_refusal(line: [Size], crews: Crews) -> BadLine? {
  for at, position in line {
    if position >= crews.plans.size { return :past_the_end(position) }
    if line[..at].has(position) { return :given_twice(position) }
    if crews.lines.any(other => other.has(position)) { return :already_in_a_line(position) }
  }

  none
}

fn refusal(edit roster: Roster, line: [Size]) -> BadLine? {
  roster.add_line(line) catch BadLine(fault) { return fault }
  none
}

test "a roster agrees with plain lists as its lines and duties change" (seed: u32, steps: Steps) {
  var world = World(seed, :tiny)
  scheme = world.scheme()
  var crews = Crews { scheme, plans: world.line(4, scheme), lines: [] }, roster = roster_of(crews)
  for step in steps {
    plan = world.line(1, scheme)[0]
    match step {
      :add_line(positions) => {
        line: List<Size> = positions.map(position => position)
        fault = plain_refusal(line, crews)
        expect refusal(edit roster, line) == fault
        if fault is none { crews.lines.push(line) }
      }
      :dissolve(position) => {
        roster.dissolve_line(position % roster.size)
        crews.lines.retain(line => not line.has(position % roster.size))
      }
      :replace(position) => {
        roster.replace(position % roster.size, duty_of(plan))
        crews.plans[position % roster.size] = plan
      }
      :add => {
        roster.add(duty_of(plan))
        crews.plans.push(plan)
      }
    }

    compare(roster, crews)
  }
}
