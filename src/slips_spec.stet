// What counts as a slip. This shares only the test for two digits with the code that it judges.
part of slips

// Whether the typed words at `used` and just after it spell the spoken word at `at`.
pub spec fn is_split(spoken: [Word], typed: [Text], at: Int, used: Int) -> Bool {
  opaque

  claim if result {
    0 <= at < spoken.size and 0 <= used and used + 1 < typed.size
  }

  0 <= at < spoken.size
    and 0 <= used
    and used + 1 < typed.size
    and is_spelling_of(spoken[at], typed[used] + typed[used + 1])
    and not is_between_digits(typed[used], typed[used + 1])
}

// Whether the typed word at `used` is the spoken word at `at`, joined to the one before or after
// it.
pub spec fn is_run_together(spoken: [Word], typed: [Text], at: Int, used: Int) -> Bool {
  opaque

  claim if result { 0 <= at < spoken.size and 0 <= used < typed.size }

  0 <= used < typed.size and any cut in 1..typed[used].size {
    parts_into(spoken, typed[used], cut, at - 1) or parts_into(spoken, typed[used], cut, at)
  }
}

// Whether a space at `cut` would make it the spoken word at `first` and the next one.
spec fn parts_into(spoken: [Word], guess: Str, cut: Int, first: Int) -> Bool {
  0 <= first
    and first + 1 < spoken.size
    and 0 < cut < guess.size
    and guess.is_boundary(cut)
    and is_spelling_of(spoken[first], guess[..cut])
    and is_spelling_of(spoken[first + 1], guess[cut..])
    and not is_between_digits(guess[..cut], guess[cut..])
}

spec fn is_spelling_of(word: Word, spelling: Str) -> Bool {
  spelling == word.spelling or word.variants.has(spelling)
}

// Whether these are all of the answer's slips, and no others.
pub spec fn are_slips_of(found: [Slips], spoken: [Word], typed: [Text], edition: Edition) -> Bool {
  found.size == typed.size and every used, each in found {
    every at in 0..min(spoken.size, max_words) {
      each.split.has(at) == (edition.forgives_spaces() and is_split(spoken, typed, at, used))
        and each.run_together.has(at)
          == (edition.forgives_spaces() and is_run_together(spoken, typed, at, used))
    }
  }
}

spec fn Index.has(self, spelling: Str, at: Int) -> Bool {
  0 <= at < max_words and @places.get(spelling) is some(places) and places.has(at)
}

spec fn Index.is_of(self, spoken: [Word]) -> Bool {
  every spelling: Text {
    every at in 0..max_words {
      @has(spelling, at) == (at < spoken.size and is_spelling_of(spoken[at], spelling))
    }
  }
}

// Whether a space at `cut` would make it two neighbors, one of which is at `at`.
spec fn Index.pairs(self, guess: Str, cut: Int, at: Int) -> Bool {
  if not (0 < cut < guess.size and guess.is_boundary(cut)) { return false }
  (front, back) = (guess[..cut], guess[cut..])
  not is_between_digits(front, back)
    and ((@has(front, at - 1) and @has(back, at)) or (@has(front, at) and @has(back, at + 1)))
}

spec fn Index.runs_together(self, guess: Str, at: Int) -> Bool {
  opaque

  any cut in 1..guess.size { @pairs(guess, cut, at) }
}

proof fn index_finds_runs(index: Index, spoken: [Word], typed: [Text], at: Int, used: Int) {
  require index.is_of(spoken) and 0 <= at < spoken.size <= max_words and 0 <= used < typed.size
  claim index.runs_together(typed[used], at) == is_run_together(spoken, typed, at, used)
}
