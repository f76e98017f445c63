// Finds the words that an answer has with a slip of the space bar: split in two, or run together
// with a neighbor.
part slips_spec

import unicode
import ./editions { Edition }
import ./sentence { max_words, Word }

// A set of positions in a sentence, with a bit for each.
pub type Places { bits: u32 = 0 }
  claim @bits < 1 << max_words

pub fn Places.has(self, at: Size) -> Bool { at < max_words and (@bits >> at) & 1 == 1 }

fn Places.add(edit self, at: Size) {
  require at < max_words
  claim every each in 0..max_words { @has(each) == ((old self).has(each) or each == at) }

  @bits |= u32(1) << at
}

fn Places.is_empty(self) -> Bool {
  claim if result {
    every at in 0..max_words { not @has(at) }
  }

  @bits == 0
}

fn Places.following(self) -> Places {
  claim every at in 0..max_words { result.has(at) == (at > 0 and @has(at - 1)) }

  Places { bits: (@bits << 1) & ((1 << max_words) - 1) }
}

fn Places.shared_with(self, other: Places) -> Places {
  claim every at in 0..max_words { result.has(at) == (@has(at) and other.has(at)) }

  Places { bits: @bits & other.bits }
}

// Adds each of these, and the one before it.
fn Places.add_pairs(edit self, seconds: Places) {
  claim every at in 0..max_words {
    @has(at) == ((old self).has(at) or seconds.has(at) or seconds.has(at + 1))
  }

  @bits |= seconds.bits | (seconds.bits >> 1)
}

// The spoken words that one typed word may stand for. It's the first piece of those in `split`.
pub data Slips { split: Places = Places {}, run_together: Places = Places {} }

// Returns the slips of each typed word.
pub fn find(spoken: [Word], typed: [Text], edition: Edition) -> List<Slips> {
  require spoken.size <= max_words
  claim are_slips_of(result, spoken, typed, edition)

  if typed.is_empty() or not edition.forgives_spaces() { return List.filled(typed.size, Slips {}) }
  index = Index(spoken)
  prove every used in 0..typed.size {
    every at in 0..spoken.size {
      index.runs_together(typed[used], at) == is_run_together(spoken, typed, at, used)
    }
  } by {
    index_finds_runs(index, spoken, typed, at, used)
  }

  List.filled_by(typed.size, at => Slips {
    split: if typed.get(at + 1) is some(next) {
      index.split_into(typed[at], next)
    } else {
      Places {}
    },
    run_together: index.run_together_in(typed[at]),
  })
}

// Where each spelling is accepted. Trying every typed word against every pair of neighbors'
// variants would take many times as long as the rest of the marking.
type Index { places: Map<Str, Places>, longest: Size }
  claim every spelling, _ in @places { spelling.size <= @longest }

fn Index.new(spoken: [Word]) -> Index {
  require spoken.size <= max_words
  claim result.is_of(spoken)

  var index = Index { places: Map(), longest: 0 }
  index.places.reserve(spoken.sum(word => 1 + word.variants.size))
  for at, word in spoken {
    // It has just the spellings of the words so far.
    invariant index.is_of(spoken[..at])

    spec earlier = index
    index.add(word.spelling, at)
    for done, variant in word.variants {
      invariant every spelling: Text {
        every each in 0..max_words {
          index.has(spelling, each)
            == (earlier.has(spelling, each)
              or (each == at
                and (spelling == word.spelling or word.variants[..done].has(spelling))))
        }
      }

      index.add(variant, at)
    }
  }

  index
}

fn Index.add(edit self, spelling: Str, at: Size) {
  from spelling
  require at < max_words
  claim every other: Text {
    every each in 0..max_words {
      @has(other, each) == ((old self).has(other, each) or (other == spelling and each == at))
    }
  }

  @places.get_or_insert(spelling, Places {}).add(at)
  @longest = max(@longest, spelling.size)
}

fn Index.places_of(self, spelling: Str) -> Places {
  claim every at in 0..max_words { result.has(at) == @has(spelling, at) }

  @places.get(spelling) else Places {}
}

fn Index.split_into(self, front: Str, back: Str) -> Places {
  claim every at in 0..max_words {
    result.has(at) == (@has(front + back, at) and not is_between_digits(front, back))
  }

  if front.size + back.size > @longest { return Places {} }
  found = @places_of(front + back)
  if found.is_empty() or is_between_digits(front, back) { Places {} } else { found }
}

fn Index.run_together_in(self, guess: Str) -> Places {
  claim every at in 0..max_words { result.has(at) == @runs_together(guess, at) }

  var found = Places {}
  for cut in max(1, guess.size - @longest)..min(guess.size, @longest + 1) {
    invariant every at in 0..max_words {
      found.has(at) == any tried in 1..cut { @pairs(guess, tried, at) }
    }

    if not guess.is_boundary(cut) { continue }
    (front, back) = (guess[..cut], guess[cut..])
    following = @places_of(front).following()
    if following.is_empty() { continue }
    seconds = following.shared_with(@places_of(back))
    if not seconds.is_empty() and not is_between_digits(front, back) { found.add_pairs(seconds) }
  }

  found
}

// A space matters there, since "1 5" isn't "15".
fn is_between_digits(front: Str, back: Str) -> Bool {
  claim never panics
  claim terminates

  var before = front, after = back
  before.next_back() is some(last)
    and unicode.is_digit(last)
    and after.next_char() is some(first)
    and unicode.is_digit(first)
}
