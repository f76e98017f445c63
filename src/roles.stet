// A member's role. Whoever signs up is a listener, and each role may do what those below it do,
// except take part in a study.
pub const listener = 0
pub const researcher = 1
pub const admin = 2  // or more

// A member can only manage the accounts of lower roles. So each admin gets a role above all that
// are held, and can dismiss an earlier admin whose password was stolen.
pub fn for_new_admin(held: [Int]) -> Int {
  claim result >= admin and every role in held { result > role }

  max((held.max() else listener) + 1, admin)
}
