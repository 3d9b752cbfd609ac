// The stadium's sections, which go clockwise round a ring, so that the last is next to the first.

import json { Json }

pub const max_sections = 120

pub type Section = Int where 1 <= it <= 9_999, "Enter a section number from 1 to 9999."

pub data Ring { first: Section = 101, last: Section = 132 }
  where first < last and last - first < max_sections,
    "The last section has to come after the first, with at most 120 in all."

pub Ring is Json

pub fn Ring.size(self) -> Int { @last - @first + 1 }

pub fn Ring.has(self, section: Int) -> Bool { @first <= section <= @last }

// How many sections it is from one to another, the shorter way round.
pub fn Ring.distance(self, from: Section, to: Section) -> Int {
  spec clockwise = if from <= to { to - from } else { (@last - from) + 1 + (to - @first) }
  spec counterclockwise = if to <= from { from - to } else { (from - @first) + 1 + (@last - to) }
  claim if @has(from) and @has(to) { result == min(clockwise, counterclockwise) }

  // Nobody is sent more than half way round.
  claim if @has(from) and @has(to) { 0 <= result and result * 2 <= @last - @first + 1 }

  gap = (to - from).abs()
  min(gap, @size() - gap)
}

// The same, but negative if the shorter way is counterclockwise.
pub fn Ring.steps(self, from: Section, to: Section) -> Int {
  length = @distance(from, to)
  if (to - from).floor_mod(@size()) == length { length } else { -length }
}

// The first section that's passed on the shorter way from one section to a different one.
pub fn Ring.next_toward(self, from: Section, to: Section) -> Section {
  // It's next to the start, and following it never leads away from the goal.
  claim if @has(from) and @has(to) and from != to {
    @has(result)
      and @distance(from, result) == 1
      and @distance(result, to) == @distance(from, to) - 1
  }

  if @steps(from, to) > 0 {
    if from == @last { @first } else { from + 1 }
  } else {
    if from == @first { @last } else { from - 1 }
  }
}

expect Ring {}.steps(103, 106) == 3 and Ring {}.steps(106, 103) == -3
expect Ring {}.steps(131, 102) == 3 and Ring {}.steps(102, 131) == -3
expect Ring {}.steps(101, 117) == 16 and Ring {}.steps(110, 110) == 0
expect Ring {}.next_toward(130, 101) == 131 and Ring {}.next_toward(104, 101) == 103
expect Ring {}.next_toward(132, 103) == 101 and Ring {}.next_toward(101, 130) == 132
expect Ring {}.next_toward(101, 117) == 102  // Half way round, it's the way that the map draws.
