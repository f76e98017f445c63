// The editions of the marking and the statistics. A study is reported for good by the edition that
// it closed under.
//
// So never change what an edition does. Add a case, make it `current`, and have the code that
// differs ask a method here. If it finds a sentence's words differently, add a step to repairs.stet
// for those that are already stored. editions.tests then asks for a record of what it reports.

pub type Edition =
  | first
  | second  // ´ and ` are apostrophes.
  | third   // A key word may be split in two, or run together with its neighbor.
  | fourth  // İ is the same letter as I and i.

// The edition that studies close under.
pub const current = Edition.fourth

pub fn Edition.takes_accents_for_apostrophes(self) -> Bool {
  match self {
    :first => false
    :second | :third | :fourth => true
  }
}

pub fn Edition.forgives_spaces(self) -> Bool {
  match self {
    :first | :second => false
    :third | :fourth => true
  }
}

pub fn Edition.has_plain_i(self) -> Bool {
  match self {
    :first | :second | :third => false
    :fourth => true
  }
}
