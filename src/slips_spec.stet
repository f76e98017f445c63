// What counts as a slip. This shares only the test for two digits with the code that it judges.
part of slips

// Whether the typed words at `used` and just after it spell the spoken word at `at`.
pub spec fn is_split(spoken: [Word], typed: [Text], at: Int, used: Int) -> Bool {
  opaque

  claim if result {
    0 <= at < spoken.size and 0 <= used and used + 1 < typed.size
  }

  0 <= at < spoken.size
    and 0 <= used
    and used + 1 < typed.size
    and is_spelling_of(spoken[at], typed[used] + typed[used + 1])
    and not is_between_digits(typed[used], typed[used + 1])
}

// Whether the typed word at `used` is the spoken word at `at`, joined to the one before or after
// it.
pub spec fn is_run_together(spoken: [Word], typed: [Text], at: Int, used: Int) -> Bool {
  opaque

  claim if result { 0 <= at < spoken.size and 0 <= used < typed.size }

  0 <= used < typed.size and any cut in 1..typed[used].size {
    parts_into(spoken, typed[used], cut, at - 1) or parts_into(spoken, typed[used], cut, at)
  }
}

// Whether a space at `cut` would make it the spoken word at `first` and the next one.
spec fn parts_into(spoken: [Word], guess: Str, cut: Int, first: Int) -> Bool {
  0 <= first
    and first + 1 < spoken.size
    and 0 < cut < guess.size
    and guess.is_boundary(cut)
    and is_spelling_of(spoken[first], guess[..cut])
    and is_spelling_of(spoken[first + 1], guess[cut..])
    and not is_between_digits(guess[..cut], guess[cut..])
}

spec fn is_spelling_of(word: Word, spelling: Str) -> Bool {
  spelling == word.spelling or word.variants.has(spelling)
}
