# crew_margins
This Stet package is for an airline's crew planners. It works out how much delay each planned duty,
or working day, can absorb before it breaks a working-time limit, and which limit breaks first. It
checks a whole roster at once with SIMD, and ranks the duties that would need a standby crew under a
given delay. It can also follow a delay into a crew's later duties, and count a commander's
discretion.

You supply the limits, since it has no regulator's rules built in. Read the
[warnings for planners](#warnings-for-planners) before you rely on a margin. The last section says
[what's proved and what's only tested](#whats-proved-and-whats-tested), and NOTES.md says exactly
what a delay is taken to move.

## Using it
Make a program, and add the package to it.

    stet new planner tool empty
    cd planner
    stet add PATH/TO/THIS/FOLDER airline/crew_margins

Put this in src/main.stet, and run it with `stet run src/main.stet`. It checks three duties, and
lists those that would need a standby crew for a delay of 45 minutes. All times are in minutes.

```stet
import airline/crew_margins { Band, Duty, Flight, Limits, Recent, Roster, Table }

fn main() {
  // The longest duty period for one, two and three flights. The night's band runs until 05:59.
  day = Band { from: 6 * 60, limits: [780, 780, 750] }
  night = Band { from: 17 * 60, limits: [660, 660, 630] }
  limits = Limits {
    duty_period: Table([day, night], :forbid),  // Or :use_last_column, for "3 or more".
    flight_time: :no_limit,
    minimum_rest: 10 * 60,
    full_rest: 12 * 60,  // A shorter rest takes its shortfall off the duty period.
    after_landing: 20,
    duty_7_days: :at_most(60 * 60),
    duty_14_days: :no_limit,
    duty_28_days: :at_most(190 * 60),
    flying_28_days: :at_most(100 * 60),
    flying_365_days: :at_most(1000 * 60),
    delay_spent: :in_the_air,  // Or :at_the_gate, where a delay adds no flight time.
  }

  // Flights are timed from the duty's start.
  flights = [Flight { departs: 60, arrives: 300 }, Flight { departs: 360, arrives: 620 }]
  recent = Recent {
    duty_7_days: 30 * 60,
    duty_14_days: 70 * 60,
    duty_28_days: 140 * 60,
    flying_28_days: 70 * 60,
    flying_365_days: 800 * 60,
  }

  var roster = Roster()
  roster.add(Duty(start: 8 * 60, flights, rest: 14 * 60, recent))
  roster.add(Duty(start: 18 * 60, flights, rest: 14 * 60, recent))
  roster.add(Duty(start: 8 * 60, flights, rest: none, recent))

  margins = roster.check(limits)
  Console.print("duty 0: {margins.verdict(0)}")
  for at in margins.standby(45) { Console.print("standby for duty {at}: {margins.verdict(at)}") }
}
```
```text
duty 0: 160 min spare (duty period)
standby for duty 2: rest unknown
standby for duty 1: 40 min spare (duty period)
```

You have to say where a delay is spent. Holding in the air is flight time, and waiting at the gate
isn't, so `:in_the_air` is the safer guess.

`Recent` has the minutes that were worked before the duty, within each rolling window that ends with
it. Leave out the duty's own minutes, which the package adds. If your airline doesn't count some
window, repeat the shorter window's figure, or give 0 if there's none shorter.

## Warnings for planners
Several of these are about a [line](#following-a-delay-into-later-duties), which is one crew's
duties in the order flown. The figures come from this page's examples.

### What you supply
- **Recent hours must be known.** Only the rest may be unknown, and 0 means that no hours were
  worked. So a blank that comes in as 0 can pass an illegal duty. It's only caught if a shorter
  window has more, and so never in `duty_7_days` or `flying_28_days`.
- **Neither way of counting hours is exact for a limit over any consecutive days.** If the windows
  end with the duty, old hours that drop out during it can hide a breach at an earlier landing. So
  for such a limit, count the windows that end at the duty's start. That errs toward caution for the
  duty itself, and can call a legal duty illegal. But a duty so condemned sets no limit on the
  earlier ones in its line, so their margins may be too large if it's flown anyway.
- **A line in the wrong order is accepted,** since times of day aren't compared. Its margins can
  then be too large.
- **Replacing a duty changes no other,** so supply the later ones in its line again. In the line
  [0, 3], if you replace duty 0 by one that lands 100 minutes later, it has 60 to spare, and neither
  duty is on the standby list at 60. But duty 3's rest is then really 590, under the minimum.
- **Whatever you supply counts as the plan,** and a discretion never covers the plan. Alone, with a
  discretion of 120, duty 0 has 280 minutes to spare. Supply it again landing 200 later, and it's
  "illegal by 40 min (duty period)". So keep the planned flights, and ask about the whole delay.
- **A number outside its range panics,** which can end your program. That includes a rest below 0,
  which you might work out when a slip makes two duties overlap. Test each number that you read or
  work out, as in `Minutes.of(n) else fail BadFigure {}`, where the failure is a type of your own.

### What a margin covers
- **Some kinds of rule aren't modeled.** There are no extensions for split duties or in-flight rest,
  and no minimum rest that depends on the duty before. A discretion makes that last one matter more,
  since it lets a longer duty be followed by a shorter rest.
- **Only one duty is late at a time.** If two duties of a line are both late, the crew can break a
  limit though neither is on the standby list. Supply the new rest and hours, and check again.
- **A later duty that isn't acceptable has little or no protection.** If its rest is unknown, an
  earlier margin doesn't protect that rest or its duty period. If it has any other fault, it sets no
  limit at all. So making a later duty worse can take an earlier one off the standby list.
- **An unknown rest counts as 0, and one of over four weeks as four weeks,** when a delay is
  followed along a line. That can make a margin smaller than the crew really has, so a long leave
  can call out a standby crew for nothing.
- **The rule for a wait at the gate can be wrong both ways.** It can list a duty whose flights would
  have stayed outside a later duty's flying window. It can also miss one, and give too large a
  margin, where a rest on the way to that duty is unknown or over four weeks.

## The calls and their answers
| Call | What it does |
|-|-|
| `Duty(start, flights, rest, recent)` | Makes a duty. It fails with `BadDuty` if there are no flights, or one takes no time or overlaps the one before, or else if its recent hours contradict each other. |
| `Table(bands, more_flights)` | Makes a table. It fails with `BadTable` if there are no bands, one is empty or two begin together. |
| `Roster.of(duties)`, `add(duty)` | Stores duties. Keep the roster between checks. |
| `roster.size` | Is the number of duties. Their positions count from 0, in the order that they were added. |
| `roster.replace(position, duty)` | Changes one duty when the schedule changes. It keeps its place in its line. No other duty changes, so supply the later ones again. |
| `roster.add_line(positions)` | Says that one crew flies those duties, in that order. It fails with `BadLine` (below). |
| `roster.dissolve_line(position)` | Dissolves the line that the duty is in, if it's in one. |
| `roster.check(limits)` | Judges every duty, on all cores, and returns `Margins`. It also ranks them for delays of up to four hours. |
| `margins.size()` | Returns the number of verdicts, which is the size that the roster had when it was checked. |
| `margins.verdict(position)` | Returns one duty's `Verdict`. |
| `margins.standby(delay)` | Returns the positions of the duties that can't absorb the delay, worst first. A delay of over four hours takes longer, as it's ranked in the call. |
| `Verdict.of(duty, limits)` | Judges a single duty, with no roster. |
| `verdict.absorbs(delay)` | Says whether the duty is still legal with that delay, and breaks no limit that a later duty in its line sets. |

These are the verdicts, in the order that the standby list has them. The last two are acceptable,
and rank together.

| Verdict | Meaning |
|-|-|
| `:rest_unknown` | The rest before the duty wasn't supplied. |
| `:too_many_flights` | A table forbids that many flights at that time of day. |
| `:over(minutes, rule)` | It's illegal as planned. This is its worst breach, and larger ones rank first. |
| `:spare(minutes, rule)` | It can land this many minutes late, and one more breaks the rule. Fewer rank first. |
| `:knock_on(minutes, rule, position)` | It can land this many minutes late, and one more makes the later duty at that position break the rule. |

Duties that tie stay in the roster's order. Of rules that tie, the first in `Rule` decides.

`Minutes` go up to four weeks, `YearMinutes` up to 366 days, a `TimeOfDay` up to 23:59, and a
`Discretion` up to 1,440. None of them goes below 0.

Each rolling limit is `:at_most(minutes)` or `:no_limit`, and `flight_time` is `:at_most(table)` or
`:no_limit`. `:at_most(0)` is a real limit. A program that gives none for one of these, or a value
that may be none, doesn't compile. Their types are `Limit<Minutes>`, `Limit<YearMinutes>` for the
year, and `Limit<Table>`.

A duty is refused with `:contradictory_hours(pair)` if a window has more minutes than the longer one
that contains it, whether or not its rest is known. The pair is the first of these that's at fault.

| `WindowPair` | The refusal's text |
|-|-|
| `:duty_7_and_14_days` | recent.duty_7_days is more than recent.duty_14_days |
| `:duty_14_and_28_days` | recent.duty_14_days is more than recent.duty_28_days |
| `:flying_28_and_365_days` | recent.flying_28_days is more than recent.flying_365_days |

Equal figures are fine, and flying may exceed duty, since it can include flying for another
operator.

### Following a delay into later duties
A late landing shortens the crew's next rest, and adds to their rolling hours. To have a check count
that, give the roster a *line*: the positions of one crew's duties, in the order flown. A duty in no
line is judged alone. To try a line, add this at the end of the first example's `main`.

```stet
  roster.add(Duty(start: 8 * 60, flights, rest: 11 * 60 + 30, recent))
  roster.add_line([0, 3])

  in_line = roster.check(limits)
  Console.print("duty 0: {in_line.verdict(0)}")
  Console.print("duty 3: {in_line.verdict(3)}")
```
```text
duty 0: 90 min spare (minimum rest of duty 3)
duty 3: 130 min spare (duty period)
```

Each duty's rest and hours should count the earlier duties as planned. A duty's margin is then the
longest delay that it and the later duties all survive, and a standby list has the duty that would
be late. In a tie the duty's own limits decide, then the earliest duty in the line, and then the
first rule. NOTES.md says how far along a line the late minutes reach, which goes by the *gap* from
the end of the late duty's work to the later one's start.

A duty that isn't acceptable alone keeps its verdict. If its rest is unknown, and it would be
acceptable after four weeks' rest, it still sets its five rolling limits on the duties before it.
Any other such duty sets no limit on them.

A wait at the gate never adds to the late duty's own flying, but it can move a flight into a
later duty's 28 or 365 days. The input doesn't say which flights would move, so the package goes by
the *span*: the gap to the later duty, plus the period and the work after landing of both duties. If
the span is longer than a flying window, a wait grows that window exactly as a delay in the air
would. Otherwise it adds nothing.

A line may have any length. One that's refused changes nothing, and the refusal has the first
position that's at fault.

| `BadLine` | The refusal's text |
|-|-|
| `:past_the_end(position)` | position 4 is past the roster's end |
| `:given_twice(position)` | position 2 is given twice |
| `:already_in_a_line(position)` | position 1 is already in a line |

### Counting the commander's discretion
If a commander may extend the duty period, give the limits a `discretion`, from 0 to 1,440 minutes.
It's one figure for all duties, and it's 0 unless given. To see who would need a standby crew for a
delay of three hours, even with two hours of discretion, add this to `main` after the last example.

```stet
  extended = roster.check(Limits { ..limits, discretion: 2 * 60 })
  Console.print("duty 3: {extended.verdict(3)}")
  for at in extended.standby(180) { Console.print("standby for duty {at}: {extended.verdict(at)}") }
```
```text
duty 3: 250 min spare (duty period)
standby for duty 2: rest unknown
standby for duty 0: 90 min spare (minimum rest of duty 3)
standby for duty 1: 160 min spare (duty period)
```

The discretion is added to what a duty has left of its duty period, after any shortfall from a full
rest, and then the tightest rule decides. It extends no other limit, and in a line only the late
duty gets it. It's for delays alone: a duty that's illegal as planned stays so, by as many minutes.

## The demo and the benchmarks
Run these in this folder. The first shows a planner's morning, and the other two time the package.

    stet build demo/main.stet -o tmp/demo && tmp/demo
    stet build demo/benchmark.stet -o tmp/benchmark && tmp/benchmark
    stet build demo/disruption.stet -o tmp/disruption && tmp/disruption

### Time
These times are all for 500,000 duties, on one shared four-core x86-64 virtual machine with AVX-512.
Each is the median of five runs. The machine's speed varies, by as much as a factor of two.

| Job | Time |
|-|-|
| `Verdict.of` on each duty | 11 ms |
| `Roster.of`, which is needed once | 1.1 ms |
| `roster.check`, with no lines | 0.4 ms, or 1.1 ms on one core |
| `margins.standby(30)`, with 100,000 duties on the list | 0.014 ms |
| `margins.standby(600)`, with every duty on the list | 0.5 ms |
| `roster.add_line`, for all the lines of 20 | 26 ms |
| `roster.check`, in lines of 20 | 34 ms, or 100 ms on one core |
| `roster.check`, in one line of daily duties | 115 ms |
| A day of disruption, with no lines: loading, and then 100 slips | 100 ms |

At each slip, demo/disruption.stet replaces 2,000 duties, checks the roster, draws up three standby
lists and reads the verdicts on the shortest.

The lines' duties are scattered through the roster, which is the slow case. Their time is in
proportion to the number of duties in lines, however short the rests are, and each line is followed
by one core. A check takes about as long at the gate as in the air, and with a discretion as
without.

### Memory
A roster takes 16 bytes for each duty, and its margins take 4. A roster takes up to 4 more if some
duty has a figure beyond what people work, such as 16 flights or 274 hours in a fortnight. Margins
that have any knock-on take up to 20 more for each duty.

This table has how much each step raised the peak resident memory of a program with 500,000 duties.
That counts working space and what the allocator holds on to. It doesn't count the caller's own
lists, and the program had no freed memory to reuse.

| Step | Bytes for each duty |
|-|-|
| Adding the duties | 16 |
| Putting them in lines of 20 | 49 |
| A first check, with no lines | 4 |
| A first check, in lines of 20 | 35 |
| A first check, in one line | 135 |

Lines are kept in a map that grows in steps, so with 300,000 to a million duties they took from 46
to 61 bytes for each. A check's figure includes the margins that it returns.

Margins take more, and a check is slower, if some duties have over 34 hours to spare or break a
limit by over 102 hours. At worst, when they all do and by different amounts, a check with no lines
takes 16 ms and about 55 bytes for each duty.

Each check also spreads the tables into a grid. That takes up to 6 KB for each column, if a band
begins on an odd minute such as 05:01, and so 230 MB for a table of 40,320 columns.

## What's proved, and what's tested
These are proved for every duty, all limits and a roster of any size. `passes`, in core/limits.stet,
says what it means for a duty to pass, and `breaks_later` what it means for a delay to break a later
one. The first part of proved.stet states the rules of NOTES.md in their terms. The second does
without them, to catch a mistake that they might share with the code.

**A duty in no line** gets the same verdict from `Verdict.of` as from `roster.check`.
- A duty passes with any delay up to its margin, and fails with any longer one. The extra minute
  breaks the rule that's reported.
- A duty that's illegal as planned gets no margin, and every duty that's legal gets one.
- A duty is `:rest_unknown` exactly when its rest is missing. Otherwise it's `:too_many_flights`
  exactly when a table forbids its number of flights.
- A breach is reported at its true size, and no other rule is broken by more.
- Of rules that tie, the first decides.
- A margin never takes a crew past the duty period's table by more than the discretion.
- With the same start and number of flights, less rest or more work never gives a larger margin.
- Spending the delay in the air never gives a larger margin than waiting at the gate.

**A duty in a line** keeps that verdict, unless a later duty leaves it fewer minutes (`:knock_on`).
- With any delay up to its margin, the duty passes, and breaks no limit that a later duty sets. Any
  longer delay breaks a limit. The extra minute breaks the reported rule of the reported duty.
- In a tie the duty's own limits decide, then the earliest duty, and then the first rule.
- Adding a line never gives a duty a larger margin, or takes one off a standby list.
- An acceptable later duty keeps all of its limits after a delay within the margin, wherever the
  delay is spent. That goes by the gap and the span as they're counted, and not the real ones.
- Waiting at the gate never leaves a smaller margin than a delay in the air.
- A crew that's left off a standby list still has its minimum rest before an acceptable next duty.
- After a delay within the margin, an acceptable duty that's up to 7 days later is still acceptable
  when it's supplied again with the rest and hours that it then has.
- If a later duty's rest is unknown, and some rest would make it acceptable, a delay within the
  margin breaks none of its rolling limits.
- A wait at the gate that's within the margin moves too little flying into the windows of such a
  duty, or an acceptable one, to break them, whichever flights wait. This and the last point go by
  the gap as it's counted, which may be shorter than the real one.

**A discretion** never makes a margin smaller than it is with none, and never adds more than its own
minutes, in a line or not.
- A duty has a margin only if it has its minimum rest, and its planned period fits with no
  discretion. With a discretion of 0, the delayed period has to fit too.
- For a duty in no line, a discretion changes nothing but a margin that the duty period decided.
- In a line, a delay breaks the same rules of the same later duties with a discretion as without.

**A roster** holds the duties that it was given, in order. `add` and `replace` store their duty, and
leave every other one alone, and every line.

**A line** is refused exactly when a position is past the end, given twice or already in a line. The
refusal names the first such position and its fault, and nothing changes. Adding or dissolving a
line changes just that line, and no duty is ever in two.

**A standby list** has every duty that would fail, or break a limit that a later one sets, if it
alone had the delay. It has each once, and no other. It's in the order of the table of verdicts
above, and ties are in the roster's order. A duty that's left off can take that delay within every
limit that was given as `:at_most`.

**A duty's** totals are those of its flights. It's refused exactly when it has no flights, one takes
no time or departs before the one ahead arrives, or its recent hours contradict each other in one of
the three ways above. A refusal names the first flight that's at fault, or if there's none, the
first pair of windows.

**A table** is refused exactly when it has no bands, an empty band or two that begin together, and
the refusal names a band that has the fault. Its limit comes from the band that began most recently,
and from the column for the number of flights.

**The calls behind these rules all end, and none panics,** apart from what's checked at run time
(below). The SIMD loops that judge the duties allocate no memory, though the rest of a check does.

### Where the proofs stop
- They take `passes` and `breaks_later` as the meaning of the limits, so they can't show that it's
  your regulator's.
- They take the rest, the recent hours and a line's order as you supply them, and they rule out none
  of the [warnings for planners](#warnings-for-planners).
- Running out of memory isn't covered. Nor is speed.
- They're about the source, and trust the compiler for the vector instructions and the threads.

### Checked at run time
A number outside its type's range panics, including a rest or a delay below 0. So does a position
past a roster's end, unless it's given to `add_line`. So would adding to a roster of 2^56 duties,
though no machine could hold one.

### Only tested
- Verdicts and standby lists are compared with a plain version (tests/plain.tests), which shares no
  function with the package and delays a duty a minute at a time. That also checks `passes` and
  `breaks_later`.
- Limits that give no discretion have one of 0 (tests/discretion.tests).
- A built program, with real vectors and threads, is compared with `Verdict.of` on 900,001 duties,
  on figures from the whole of their ranges, and on a table of 40,320 columns (test/full_size.stet).
  That's done with the machine's widest vectors, and again without AVX-512.
- A built program's lines of 500,000 duties are compared with a scan of the later duties, for every
  duty in lines of 20 and for a sample in one line (test/long_lines.stet).
- A program that imports the package gets no warning from it, and has none of its claims to prove
  (test/importer.sh).
- A program doesn't compile if it gives none for a limit, or a value that may be none
  (test/no_limit_by_accident.sh).
- This page's examples run, and print what's shown (test/readme.sh).
- Tests check the wording of refusals and verdicts, including the names of rules and windows.
