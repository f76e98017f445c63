// Each pair is a number of answers, and how many of them were wholly right. The rest were wrong.
fn against(own: (Int, Int), others: (Int, Int)) -> Comparison {
  Comparison {
    own: Sample { answers: own.0, shares: F64(own.1) },
    all: Sample { answers: own.0 + others.0, shares: F64(own.1 + others.1) },
  }
}

test "a sentence that's heard where the others aren't is easy" {
  expect unusual_lead([against((4, 4), (40, 36)), against((4, 4), (40, 4))])
    == Lead { answers: 8, percent_heard: 100, percent_expected: 50 }
}

test "a sentence isn't easy because it was played in easy conditions, or when it's hard" {
  expect unusual_lead([against((10, 10), (40, 39))]) is none
  expect unusual_lead([against((10, 0), (40, 30))]) is none
}

test "it takes three answers that have something to be compared with" {
  expect unusual_lead([against((3, 3), (40, 0))]) is not none
  expect unusual_lead([against((2, 2), (40, 0)), against((9, 9), (0, 0))]) is none
  expect unusual_lead([]) is none
}

test "a lead that could be luck isn't reported" {
  expect unusual_lead([against((4, 4), (40, 20))]) is none
  expect unusual_lead([against((5, 5), (40, 20))]) is not none
}

test "a lead of under 20 points isn't reported, however sure it is" {
  expect unusual_lead([against((1_000, 699), (9_000, 4_500))]) is none
  expect unusual_lead([against((1_000, 700), (9_000, 4_500))]) is not none
}
