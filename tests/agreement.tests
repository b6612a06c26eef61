import crew_margins { Rule, Verdict }
import ./plain { plain_verdict }
import ./worlds { Scale, World, duty_of, limits_of }

test "a duty's verdict is the plain version's" (seed: u32, scale: Scale) {
  var world = World(seed, scale)
  scheme = world.scheme()
  limits = limits_of(scheme)
  for _ in 0..10 {
    plan = world.plan()
    expect Verdict.of(duty_of(plan), limits) == plain_verdict(plan, scheme)
  }
}

test "the drawn duties reach every kind of verdict" {
  var world = World(1, each(Scale.all)), seen = Set<Text>()
  for _ in 0..50 {
    limits = limits_of(world.scheme())
    for _ in 0..20 {
      seen.add(match Verdict.of(duty_of(world.plan()), limits) {
        :spare(_, rule) => "spare {rule}"
        :over(_, rule) => "over {rule}"
        :too_many_flights => "too many flights"
        :rest_unknown => "rest unknown"
      })
    }
  }

  // A delay can't break the minimum rest, so that's the one kind that can't occur.
  expect seen.size == 2 * Rule.all.size + 2 - 1
  expect not seen.has("spare minimum_rest")
}
