// The editions of the marking and the statistics. A study is reported for good by the edition that
// it closed under.
//
// So never change what an edition does. Add a case, make it `current`, and have the code that
// differs match on it. report.tests then asks for a record of what the new one reports.

pub type Edition =
  | first
  | second  // ´ and ` are apostrophes.
  | third   // A key word may be split in two, or run together with its neighbor.
  | fourth  // İ is the same letter as I and i.

// The edition that studies close under.
pub const current = Edition.fourth

pub fn Edition.forgives_spaces(self) -> Bool {
  match self {
    :first | :second => false
    :third | :fourth => true
  }
}

pub fn Edition.has_plain_i(self) -> Bool {
  match self {
    :first | :second | :third => false
    :fourth => true
  }
}
