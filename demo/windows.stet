// Makes recent hours that were drawn separately agree, so that no window has more minutes than a
// longer one.

import crew_margins { Recent }
import random

pub fn raise_longer(take recent: Recent) -> Recent {
  recent.duty_14_days = max(recent.duty_14_days, recent.duty_7_days)
  recent.duty_28_days = max(recent.duty_28_days, recent.duty_14_days)
  recent.flying_365_days = max(recent.flying_365_days, recent.flying_28_days)
  recent
}

pub fn lower_shorter(take recent: Recent) -> Recent {
  recent.duty_14_days = min(recent.duty_14_days, recent.duty_28_days)
  recent.duty_7_days = min(recent.duty_7_days, recent.duty_14_days)
  recent.flying_28_days = min(recent.flying_28_days, recent.flying_365_days)
  recent
}

// Either way alone, or sorting, would seldom leave each figure at both ends of its range.
pub fn reconcile(edit rng: random.Rng, recent: Recent) -> Recent {
  if rng.chance(0.5) { raise_longer(recent) } else { lower_shorter(recent) }
}
