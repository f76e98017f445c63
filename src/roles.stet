// A member's role. Whoever signs up is a listener, and each role may do what those below it do,
// except take part in a study.
pub const listener = 0
pub const researcher = 1
pub const admin = 2
