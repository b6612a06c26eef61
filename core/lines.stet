// Which of a roster's duties are flown by one crew, and in what order.

must only panic explicitly

// Each case holds the position that's at fault.
pub type BadLine = past_the_end(Size) | given_twice(Size) | already_in_a_line(Size)

BadLine is Shown {
  fn text(self) -> Text {
    match self {
      :past_the_end(position) => "position {position} is past the roster's end"
      :given_twice(position) => "position {position} is given twice"
      :already_in_a_line(position) => "position {position} is already in a line"
    }
  }
}

// The positions of one crew's duties, in the order that they're flown.
pub type Line = Frozen<List<Size>>

// The duties of a line share one copy of it, and a duty in no line takes no room.
pub type Lines { by_position: Map<Size, Line> = Map() }

pub fn Lines.new() -> Lines { Lines {} }

// The line that a position is in. It's empty if there's none.
pub spec fn Lines.line(self, position: Int) -> [Size] {
  if @by_position.get(position) is some(line) { line.value } else { [] }
}

pub fn Lines.is_empty(self) -> Bool { @by_position.is_empty() }

// Returns each line once.
pub fn Lines.all(self) -> List<Line> {
  var lines = List<Line>()
  for position, line in @by_position {
    if line.value[0] == position { lines.push(line) }
  }

  lines
}

pub fn Lines.add(edit self, positions: [Size], roster_size: Size) fails BadLine {
  var seen = Set<Size>()
  for position in positions {
    if position >= roster_size { fail :past_the_end(position) }
    if seen.has(position) { fail :given_twice(position) }
    if @by_position.has(position) { fail :already_in_a_line(position) }
    seen.add(position)
  }

  line = Frozen.of(copy positions)
  for position in positions { @by_position[position] = line }
}

pub fn Lines.dissolve(edit self, position: Size) {
  line = copy (@by_position.get(position) else return)
  for member in line.value { @by_position.swap_remove(member) }

  // A map would otherwise keep its room, and a roster with no lines should be no larger for them.
  if @by_position.is_empty() { @by_position = Map() }
}
