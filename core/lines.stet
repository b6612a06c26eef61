// Which of a roster's duties are flown by one crew, and in what order.

must only panic explicitly

// Each case holds the position that's at fault.
pub type BadLine = past_the_end(Size) | given_twice(Size) | already_in_a_line(Size)

BadLine is Shown {
  fn text(self) -> Text {
    match self {
      :past_the_end(position) => "position {position} is past the roster's end"
      :given_twice(position) => "position {position} is given twice"
      :already_in_a_line(position) => "position {position} is already in a line"
    }
  }
}

// The positions of one crew's duties, in the order that they're flown.
pub type Line = Frozen<List<Size>>

// The duties of a line share one copy of it, and a duty in no line takes no room.
pub type Lines { by_position: Map<Size, Line> = Map() }
  claim every position, line in @by_position {
    line.value.has(position) and are_distinct(line.value) and every member in line.value {
      @by_position.get(member) is some(same) and same.value == line.value
    }
  }

pub spec fn are_distinct(positions: [Size]) -> Bool {
  every j in 0..positions.size {
    every i in 0..j { positions[i] != positions[j] }
  }
}

pub fn Lines.new() -> Lines {
  claim every position: Size { result.line(position).is_empty() }

  Lines {}
}

// The line that a position is in. It's empty if there's none.
pub spec fn Lines.line(self, position: Size) -> [Size] {
  claim result.is_empty() or result.has(position)
  claim are_distinct(result)

  if @by_position.get(position) is some(line) { line.value } else { [] }
}

pub spec fn Lines.fit(self, roster_size: Int) -> Bool {
  every position, _ in @by_position { position < roster_size }
}

pub fn Lines.is_empty(self) -> Bool { @by_position.is_empty() }

// Returns each line once.
pub fn Lines.all(self) -> List<Line> {
  claim every line in result {
    every position in line.value { @line(position) == line.value }
  }

  claim every position: Size {
    @line(position).is_empty() or any line in result { line.value == @line(position) }
  }

  var lines = List<Line>()
  for position, line in @by_position {
    invariant every first, done in @by_position {
      _rest.has(first) or done.value[0] != first or any kept in lines { kept.value == done.value }
    }

    if line.value[0] == position { lines.push(line) }
  }

  lines
}

// Whether these positions could be made a line.
pub spec fn Lines.can_add(self, positions: [Size], roster_size: Int) -> Bool {
  are_distinct(positions)
    and every position in positions { position < roster_size and @line(position).is_empty() }
}

// Whether a refusal names the first position that's at fault, and what's wrong with it.
pub spec fn Lines.is_first_fault(
  self,
  fault: BadLine,
  positions: [Size],
  roster_size: Int,
) -> Bool {
  any at, position in positions {
    @can_add(positions[..at], roster_size) and match fault {
      :past_the_end(named) => named == position and position >= roster_size
      :given_twice(named) => named == position and positions[..at].has(position)
      :already_in_a_line(named) => named == position and not @line(position).is_empty()
    }
  }
}

pub fn Lines.add(edit self, positions: [Size], roster_size: Size) fails BadLine {
  claim succeeds == (old self).can_add(positions, roster_size)
  claim if fails BadLine(fault) {
    identical(self, old self) and @is_first_fault(fault, positions, roster_size)
  }

  claim if succeeds {
    every other: Size {
      @line(other) == if positions.has(other) { positions } else { (old self).line(other) }
    }
  }

  claim if (old self).fit(roster_size) { @fit(roster_size) }

  var seen = Set<Size>()
  for at, position in positions {
    invariant @can_add(positions[..at], roster_size)
    invariant every other: Size { seen.has(other) == positions[..at].has(other) }

    if position >= roster_size { fail :past_the_end(position) }
    if seen.has(position) { fail :given_twice(position) }
    if @by_position.has(position) { fail :already_in_a_line(position) }
    seen.add(position)
  }

  line = Frozen.of(copy positions)
  for at, position in positions {
    invariant every other: Size {
      @by_position.get(other)
        == if positions[..at].has(other) { some(line) } else { (old @by_position).get(other) }
    }

    @by_position[position] = line
  }
}

pub fn Lines.dissolve(edit self, position: Size) {
  claim every other: Size {
    if (old self).line(position).has(other) {
      @line(other).is_empty()
    } else {
      @line(other) == (old self).line(other)
    }
  }

  claim every size: Size {
    if (old self).fit(size) { @fit(size) }
  }

  line = copy (@by_position.get(position) else return)
  for at, member in line.value {
    invariant every other: Size {
      if line.value[..at].has(other) {
        not @by_position.has(other)
      } else {
        @by_position.get(other) == (old @by_position).get(other)
      }
    }

    @by_position.swap_remove(member)
  }

  // A map would otherwise keep its room, and a roster with no lines should be no larger for them.
  if @by_position.is_empty() { @by_position = Map() }
}
