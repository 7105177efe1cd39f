// A range of ages. Both ends are included, so there are none if `youngest` is the greater.
pub data Ages { youngest: Int, oldest: Int }

pub const any_age = Ages { youngest: 0, oldest: 120 }
pub const no_age = Ages { youngest: 1, oldest: 0 }

pub fn Ages.has(self, age: Int) -> Bool { @youngest <= age <= @oldest }

pub fn Ages.overlaps(self, other: Ages) -> Bool {
  max(@youngest, other.youngest) <= min(@oldest, other.oldest)
}

// Each of these narrows the range.
pub fn Ages.from(self, age: Int) -> Ages { Ages { ..self, youngest: max(@youngest, age) } }
pub fn Ages.up_to(self, age: Int) -> Ages { Ages { ..self, oldest: min(@oldest, age) } }
pub fn Ages.within(self, other: Ages) -> Ages { @from(other.youngest).up_to(other.oldest) }
