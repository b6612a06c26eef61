// The check of standby lists that the full-size programs share.

import crew_margins { Margins, Verdict }

// The lower a verdict's rank, the earlier its duty is on a standby list.
fn rank(verdict: Verdict) -> (Int, Int) {
  match verdict {
    :rest_unknown => (0, 0)
    :too_many_flights => (1, 0)
    :over(minutes, _) => (2, -minutes)
    :spare(minutes, _) | :knock_on(minutes, _, _) => (3, minutes)
  }
}

// Panics unless each delay's list is what sorting the verdicts gives.
pub fn compare_lists(margins: Margins, delays: [Size]) {
  verdicts = List.filled_by(margins.size(), at => margins.verdict(at))
  ranked = List.filled_by(verdicts.size, at => at).sorted_by(at => rank(verdicts[at]))
  for delay in delays {
    if margins.standby(delay) != ranked.filter(at => not verdicts[at].absorbs(delay)) {
      panic("the standby list for {delay} minutes is wrong")
    }
  }
}
