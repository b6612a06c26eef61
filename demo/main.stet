// A planner's morning: check the day's duties, see who needs cover, and recheck after a change.

import crew_margins { Duty, Flight, Margins, Minutes, Recent, Roster }
import ./airline { hour }

const steady = Recent {
  duty_7_days: 30 * hour,
  duty_14_days: 70 * hour,
  duty_28_days: 140 * hour,
  flying_28_days: 70 * hour,
  flying_365_days: 800 * hour,
}

// Flights of equal length, which begin an hour after the start and are 40 minutes apart.
fn shuttle(count: Size, length: Minutes) -> List<Flight> {
  List.filled_by(count, at => {
    departs = hour + at * (length + 40)
    Flight { departs, arrives: departs + length }
  })
}

fn planned_day() -> List<(Text, Duty)> {
  busy_week = Recent { ..steady, duty_7_days: 52 * hour }
  busy_month = Recent { ..steady, flying_28_days: 94 * hour }
  [
    ("Dublin", Duty(7 * hour, shuttle(2, 85), 15 * hour, steady)),
    ("Islands", Duty(5 * hour + 30, shuttle(6, 50), 13 * hour, steady)),
    ("Athens", Duty(14 * hour, shuttle(2, 225), 10 * hour + 15, steady)),
    ("Madrid", Duty(9 * hour, shuttle(2, 150), 20 * hour, busy_week)),
    ("Oslo", Duty(11 * hour, shuttle(2, 120), none, steady)),
    ("Cairo", Duty(22 * hour, shuttle(1, 310), 30 * hour, busy_month)),
    ("Mail", Duty(1 * hour, shuttle(5, 75), 14 * hour, steady)),
  ]
}

fn print_standby(names: [Text], margins: Margins, delay: Size) {
  Console.print("\nStandby crews for a delay of {delay} min, worst first:")
  for at in margins.standby(delay) { print_verdict(names, margins, at) }
}

fn print_verdict(names: [Text], margins: Margins, at: Size) {
  Console.print("  {names[at].pad_end(9)}{margins.verdict(at)}")
}

fn main() {
  limits = airline.limits()
  day = planned_day()
  names = day.map(((name, _)) => name)
  var roster = Roster.of(day.map(((_, duty)) => duty))

  margins = roster.check(limits)
  Console.print("Today's duties:")
  for at in 0..roster.size { print_verdict(names, margins, at) }
  print_standby(names, margins, 45)

  Console.print("\nOslo's rest is confirmed, and Mail drops a flight.")
  roster.replace(4, Duty(11 * hour, shuttle(2, 120), 16 * hour, steady))
  roster.replace(6, Duty(1 * hour, shuttle(4, 75), 14 * hour, steady))
  print_standby(names, roster.check(limits), 45)
}
