// What an alignment has to achieve. This shares no helper with the code that it judges.
part of alignment

pub spec fn earns_credit(word: Word, guess: Str) -> Bool {
  word.is_key and (guess == word.spelling or word.variants.has(guess))
}

spec fn earns_by_split(spoken: [Word], typed: [Text], edition: Edition, i: Int, j: Int) -> Bool {
  edition.forgives_spaces() and slips.is_split(spoken, typed, i, j) and spoken[i].is_key
}

spec fn earns_by_run(spoken: [Word], typed: [Text], edition: Edition, i: Int, j: Int) -> Bool {
  edition.forgives_spaces() and slips.is_run_together(spoken, typed, i, j) and spoken[i].is_key
}

// Whether the spoken word at `at` has earned any credit that this outcome gives it.
pub spec fn is_deserved(
  spoken: [Word],
  typed: [Text],
  edition: Edition,
  at: Int,
  outcome: Outcome,
) -> Bool {
  0 <= at < spoken.size and match outcome {
    :heard(used) => used < typed.size
      and (typed[used] == spoken[at].spelling or spoken[at].variants.has(typed[used]))
    :run_together(used) => earns_by_run(spoken, typed, edition, at, used)
    :split(used) => earns_by_split(spoken, typed, edition, at, used)
    :mistaken_for(_) | :missed => true
  }
}

// The first and the last of the typed words that earned credit, if any did.
pub spec fn Outcome.first_used(self) -> Int? {
  match self {
    :heard(used) | :run_together(used) | :split(used) => used
    :mistaken_for(_) | :missed => none
  }
}

pub spec fn Outcome.last_used(self) -> Int? {
  if self is :split(used) { used + 1 } else { @first_used() }
}

// The most key words that can be credited in order, using each typed word at most once.
pub spec fn most_key_words(spoken: [Word], typed: [Text], edition: Edition) -> Int {
  most_from(spoken, typed, edition, 0, 0)
}

// The same, for the spoken words from i and the typed ones from j.
spec fn most_from(spoken: [Word], typed: [Text], edition: Edition, i: Int, j: Int) -> Int {
  decreases spoken.size - i + typed.size - j
  claim 0 <= result <= max(typed.size - j, 0)

  if not (0 <= i < spoken.size and 0 <= j < typed.size) { return 0 }
  earns = earns_credit(spoken[i], typed[j]) or earns_by_run(spoken, typed, edition, i, j)
  by_one = Int(earns) + most_from(spoken, typed, edition, i + 1, j + 1)
  by_two = if earns_by_split(spoken, typed, edition, i, j) {
    1 + most_from(spoken, typed, edition, i + 1, j + 2)
  } else {
    0
  }

  max(
    max(by_one, by_two),
    max(most_from(spoken, typed, edition, i + 1, j), most_from(spoken, typed, edition, i, j + 1)),
  )
}

// As a check on that definition, a listener who types the whole sentence, in any of its listed
// spellings, gets every key word.
pub proof fn right_answer_gets_full_marks(spoken: [Word], typed: [Text], edition: Edition) {
  require typed.size == spoken.size
  require every at, word in spoken { typed[at] == word.spelling or word.variants.has(typed[at]) }
  claim most_key_words(spoken, typed, edition) >= spoken.count(word => word.is_key)

  full_marks_from(spoken, typed, edition, 0)
}

proof fn full_marks_from(spoken: [Word], typed: [Text], edition: Edition, from: Int) {
  require 0 <= from <= spoken.size == typed.size
  require every at, word in spoken { typed[at] == word.spelling or word.variants.has(typed[at]) }
  decreases spoken.size - from
  claim most_from(spoken, typed, edition, from, from) >= spoken[from..].count(word => word.is_key)

  if from < spoken.size { full_marks_from(spoken, typed, edition, from + 1) }
}

// The outcomes may be those of just the first few words.
pub spec fn key_words_credited(spoken: [Word], outcomes: [Outcome]) -> Int {
  last = outcomes.last() else return 0
  at = outcomes.size - 1
  key_words_credited(spoken, outcomes[..at])
    + Int(last.first_used() is not none and at < spoken.size and spoken[at].is_key)
}

// How often a typed word with this spelling earned credit, by itself or as a piece of a split.
pub spec fn credits_for(word: Str, outcomes: [Outcome], typed: [Text]) -> Int {
  outcomes.count(outcome => outcome.first_used() is some(used) and typed.get(used) == word)
    + outcomes.count(outcome => outcome is :split(used) and typed.get(used + 1) == word)
}

// Forgiving spaces lowers no score.
pub proof fn no_score_falls(spoken: [Word], typed: [Text], before: Edition, now: Edition) {
  require not before.forgives_spaces()
  claim most_key_words(spoken, typed, now) >= most_key_words(spoken, typed, before)

  totals_compare(spoken, typed, before, now, 0, 0)
}

// And unless it raises the score, it changes nothing.
pub proof fn no_outcome_changes(spoken: [Word], typed: [Text], before: Edition, now: Edition) {
  require not before.forgives_spaces() and spoken.size <= max_words
  require most_key_words(spoken, typed, now) == most_key_words(spoken, typed, before)
  claim outcomes_from(spoken, typed, now, 0, 0) == outcomes_from(spoken, typed, before, 0, 0)

  totals_compare(spoken, typed, before, now, 0, 0)
  outcomes_agree(spoken, typed, before, now, 0, 0)
}
