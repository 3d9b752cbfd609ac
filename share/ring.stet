// The stadium's sections, which go clockwise round a ring, so that the last is next to the first.

import json { Json }

pub const max_sections = 120

pub type Section = Int where 1 <= it <= 9_999, "Enter a section number from 1 to 9999."

pub data Ring { first: Section = 101, last: Section = 132 }
  where first < last and last - first < max_sections,
    "The last section has to come after the first, with at most 120 in all."

pub Ring is Json

pub fn Ring.size(self) -> Int { @last - @first + 1 }

pub fn Ring.has(self, section: Int) -> Bool { @first <= section <= @last }
