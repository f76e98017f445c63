// Finds the words that an answer has with a slip of the space bar: split in two, or run together
// with a neighbor.
part slips_spec

import unicode
import ./editions { Edition }
import ./sentence { max_words, Word }

// A set of positions in a sentence, with a bit for each.
pub type Places { bits: u32 = 0 }

pub fn Places.has(self, at: Size) -> Bool { at < max_words and (@bits >> at) & 1 == 1 }

fn Places.add(edit self, at: Size) {
  require at < max_words

  @bits |= u32(1) << at
}

fn Places.is_empty(self) -> Bool { @bits == 0 }

fn Places.following(self) -> Places { Places { bits: @bits <<% 1 } }

fn Places.shared_with(self, other: Places) -> Places { Places { bits: @bits & other.bits } }

// Adds each of these, and the one before it.
fn Places.add_pairs(edit self, seconds: Places) { @bits |= seconds.bits | (seconds.bits >> 1) }

// The spoken words that one typed word may stand for. It's the first piece of those in `split`.
pub data Slips { split: Places = Places {}, run_together: Places = Places {} }

// Returns the slips of each typed word.
pub fn find(spoken: [Word], typed: [Text], edition: Edition) -> List<Slips> {
  require spoken.size <= max_words

  if typed.is_empty() or not edition.forgives_spaces() { return List.filled(typed.size, Slips {}) }
  index = Index(spoken)
  List.filled_by(typed.size, at => Slips {
    split: if typed.get(at + 1) is some(next) {
      index.split_into(typed[at], next)
    } else {
      Places {}
    },
    run_together: index.run_together_in(typed[at]),
  })
}

// Where each spelling is accepted. Trying every typed word against every pair of neighbors'
// variants would take many times as long as the rest of the marking.
type Index { places: Map<Str, Places>, longest: Size }

fn Index.new(spoken: [Word]) -> Index {
  require spoken.size <= max_words

  var index = Index { places: Map(), longest: 0 }
  index.places.reserve(spoken.sum(word => 1 + word.variants.size))
  for at, word in spoken {
    index.add(word.spelling, at)
    for variant in word.variants { index.add(variant, at) }
  }

  index
}

fn Index.add(edit self, spelling: Str, at: Size) {
  from spelling
  require at < max_words

  @places.get_or_insert(spelling, Places {}).add(at)
  @longest = max(@longest, spelling.size)
}

fn Index.places_of(self, spelling: Str) -> Places { @places.get(spelling) else Places {} }

fn Index.split_into(self, front: Str, back: Str) -> Places {
  if front.size + back.size > @longest { return Places {} }
  found = @places_of(front + back)
  if found.is_empty() or is_between_digits(front, back) { Places {} } else { found }
}

fn Index.run_together_in(self, guess: Str) -> Places {
  var found = Places {}
  for cut in max(1, guess.size - @longest)..min(guess.size, @longest + 1) {
    if not guess.is_boundary(cut) { continue }
    (front, back) = (guess[..cut], guess[cut..])
    following = @places_of(front).following()
    if following.is_empty() { continue }
    seconds = following.shared_with(@places_of(back))
    if not seconds.is_empty() and not is_between_digits(front, back) { found.add_pairs(seconds) }
  }

  found
}

// A space matters there, since "1 5" isn't "15".
fn is_between_digits(front: Str, back: Str) -> Bool {
  var before = front, after = back
  before.next_back() is some(last)
    and unicode.is_digit(last)
    and after.next_char() is some(first)
    and unicode.is_digit(first)
}
