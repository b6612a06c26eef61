// A sliding minimum, which finds the later duty that's tightest by one rolling limit. It's shown a
// line backward, and takes time in proportion to its length, however many duties fit in a window.

import ./duties { YearMinutes }

must only panic explicitly

// Minutes from a line's beginning. A line may have any length, so they needn't fit in an Int.
pub type Time = i128 where 0 <= it < 1 << 80

// The duty at index `later` in the line, which can take `room` more minutes in the window.
pub data Candidate { later: Size, room: YearMinutes, starts: Time }

// Its room for the delay of a duty whose late minutes begin to drop out of the window at `edge`.
pub fn Candidate.room_at(self, edge: Time) -> i128 { @room + max(@starts - edge, 0) }

pub type Lookout {
  // From `first` on, these are the ones up to the edge that have less room than any before them in
  // the line. They're latest first, and so tightest first.
  near: List<Candidate> = [],
  first: Size = 0,
  // Past the edge, each gains a minute for every minute that the edge moves back. So their order
  // never changes, and only the tightest is kept.
  far: Candidate? = none,
  pub readonly edge: Time,
  pub readonly seen: ProofOnly<List<Candidate>> = proof_only([]),
}
  claim are_in_order(@near, @first, @far, @seen) and (if @far is some(far) { far.starts > @edge })
  claim every candidate in @seen { is_outdone(candidate, @near, @first, @far) }

spec fn are_in_order(near: [Candidate], first: Size, far: Candidate?, seen: [Candidate]) -> Bool {
  first <= near.size and (if far is some(kept) { seen.has(kept) }) and every j in first..near.size {
    seen.has(near[j])
      and (if far is some(kept) { near[j].later < kept.later })
      and every i in first..j {
        near[i].later > near[j].later and near[i].room < near[j].room
      }
  }
}

// Whether one that's kept is as tight as this one, and will be wherever the edge moves to.
spec fn is_outdone(other: Candidate, near: [Candidate], first: Size, far: Candidate?) -> Bool {
  (far is some(kept)
      and (kept.room + kept.starts, kept.later) <= (other.room + other.starts, other.later))
    or any i in first..near.size {
      near[i].later <= other.later and near[i].starts <= other.starts and near[i].room <= other.room
    }
}

pub fn Lookout.new() -> Lookout {
  claim result.seen.is_empty() and every edge: Time { edge <= result.edge }

  Lookout { edge: (1 << 80) - 1 }
}

internal inline fn Lookout.add(edit self, candidate: Candidate) {
  proved require every other in @seen {
    candidate.later < other.later and candidate.starts <= other.starts
  }

  claim @seen == old @seen + [candidate] and @edge == old @edge

  var kept = @near.size
  while kept > @first and @near[kept - 1].room >= candidate.room { kept -= 1 }

  @near.truncate(kept)
  @near.push(candidate)
  @seen = proof_only(@seen + [candidate])
}

// Moves the edge back, and returns the candidate with the least room there, earliest in a tie.
internal inline fn Lookout.tightest(edit self, edge: Time) -> Candidate? {
  proved require edge <= @edge
  claim @seen == old @seen and @edge == edge
  claim if result is some(best) { @seen.has(best) }
  claim every other in @seen {
    result is some(best) and (best.room_at(edge), best.later) <= (other.room_at(edge), other.later)
  }

  @edge = edge
  while @near.get(@first) is some(leaving) and leaving.starts > edge {
    // Whatever the one that's leaving outdid is outdone by the far one that's kept.
    invariant every candidate in @seen { is_outdone(candidate, @near, @first, @far) }

    if @far is not some(far) or leaving.room_at(edge) <= far.room_at(edge) { @far = leaving }
    @first += 1
  }

  near = @near.get(@first) else return @far
  if @far is some(far) and far.room_at(edge) < near.room { far } else { near }
}
