import random { Rng }
import ./editions
import ./words

// Shows what became of each word. In `sentence`, key words are in capitals, and variants follow a
// slash. A slip is shown in square brackets.
fn outcomes(sentence: Str, answer: Str) -> Text {
  spoken = sentence.words().map(part => {
    spellings = words.split(part, editions.current)
    Word {
      spelling: spellings[0],
      is_key: part == part.upper_ascii(),
      variants: copy spellings[1..],
    }
  })

  typed = words.split(answer, editions.current)
  align(spoken, typed, editions.current)
    .map(outcome => match outcome {
      :heard(at) => copy typed[at]
      :run_together(at) => "[{typed[at]}]"
      :split(at) => "[{typed[at]} {typed[at + 1]}]"
      :mistaken_for(at) => "({typed[at]})"
      :missed => "-"
    })
    .join(" ")
}

expect outcomes("the GREY/GRAY CAT SAT", "The gray cat sat!") == "the gray cat sat"
expect outcomes("the GREY CAT SAT", "the gray cat sat") == "the (gray) cat sat"
expect outcomes("the GREY CAT SAT", "um I think cat then sat down") == "(think) - cat sat"
expect outcomes("the CAT SAT", "") == "- - -"
expect outcomes("the BOY RAN HOME", "the um toy home") == "the (toy) - home"
expect outcomes("the BOY RAN", "girl ran") == "- (girl) ran"

test "one typed word is credited once, though it suits two key words" {
  expect outcomes("DOG EATS DOG", "dog") == "- - dog"
  expect outcomes("TWO/2 TOO/2", "2") == "- 2"
  expect outcomes("DOG EATS DOG", "dog dog") == "dog - dog"
}

test "words out of order aren't all credited, and key words win over the rest" {
  expect outcomes("the CAT CHASED the DOG", "the dog chased the cat")
    == "the (dog) chased the (cat)"
  expect outcomes("it is on the TABLE", "table it is on the") == "- - - - table"
}

type Name = cat | cap | dog | the
data Spoken { name: Name, variant: Name, is_key: Bool }

// Tries every way of crediting key words in order.
fn most_by_search(spoken: [Spoken], typed: [Name]) -> Int {
  first = spoken.first() else return 0
  var most = most_by_search(spoken[1..], typed)
  for at, guess in typed {
    if first.is_key and (guess == first.name or guess == first.variant) {
      most = max(most, 1 + most_by_search(spoken[1..], typed[at + 1..]))
    }
  }

  most
}

test "no other alignment credits more key words" (
  sentence: List<Spoken>,
  answer: List<Name>,
  edition: Edition,
) {
  (spoken, typed) = (sentence.first_items(7), answer.first_items(8))
  marked = spoken.map(word => Word {
    spelling: word.name.name,
    is_key: word.is_key,
    variants: [word.variant.name],
  })

  var credited = 0
  for at, outcome in align(marked, typed.map(guess => Text(guess.name)), edition) {
    if spoken[at].is_key and outcome is :heard(_) { credited += 1 }
  }

  expect credited == most_by_search(spoken, typed)
}

test "a key word is earned by a split, or run together, and other words aren't" {
  expect outcomes("the BOY KICKED the FOOTBALL", "theboy kickedthe foot ball")
    == "- [theboy] [kickedthe] - [foot ball]"
  expect outcomes("the FOOTBALL rolled away", "foot ball rolledaway")
    == "- [foot ball] (rolledaway) -"
  expect outcomes("into TOWN", "in to town") == "(to) town"
}

test "one typed word earns only one key word, even if it's run together or a piece of a split" {
  expect outcomes("BOY KICKED", "boykicked") == "- [boykicked]"
  expect outcomes("BOY KICKED", "boykicked kicked") == "[boykicked] kicked"
  expect outcomes("FOOTBALL BALL", "foot ball") == "(foot) ball"
  expect outcomes("FOOTBALL BALLROOM", "foot ball room") == "(foot) [ball room]"
  expect outcomes("FOOTBALL BALL", "foot ball ball") == "[foot ball] ball"
}

test "in a tie, the fewest slips win, even over other words" {
  expect outcomes("the BOY", "theboy boy") == "(theboy) boy"
  expect outcomes("it is the FOOTBALL", "football it is the foot ball") == "- - - football"
}

// Words are so short, and have so few letters, that they often join into each other.
fn random_word(edit rng: Rng) -> Text {
  pieces: [Str] = ["a", "a", "a", "é", "é", "1", "٢", "a'a"]
  List.filled_by(rng.between(1, 2), _ => pieces[rng.below(pieces.size)]).join("")
}

fn random_sentence(edit rng: Rng) -> List<Word> {
  List.filled_by(rng.between(1, 5), _ => Word {
    spelling: random_word(edit rng),
    is_key: rng.below(3) > 0,
    variants: List.filled_by(rng.below(3), _ => random_word(edit rng)),
  })
}

fn random_answer(edit rng: Rng) -> List<Text> {
  List.filled_by(rng.below(7), _ => random_word(edit rng))
}

fn spellings(word: Word) -> List<Text> { [word.spelling] + word.variants }

// The two without the space between them, or none if that would join two digits.
fn closed_up(front: Str, back: Str) -> Text? {
  digits: [Str] = ["1", "٢"]
  if digits.any(it => front.ends_with(it)) and digits.any(it => back.starts_with(it)) {
    return none
  }

  front + back
}

// Every way in which the spoken word at `at` could be credited, as README.md lists them.
fn credits(spoken: [Word], typed: [Text], at: Size) -> List<Outcome> {
  own = spellings(spoken[at])
  before = if at > 0 { spellings(spoken[at - 1]) } else { [] }
  after = if at + 1 < spoken.size { spellings(spoken[at + 1]) } else { [] }
  var found = List<Outcome>()
  for used, guess in typed {
    if own.has(guess) { found.push(:heard(used)) }
    if not spoken[at].is_key { continue }
    for spelling in own {
      if before.any(it => closed_up(it, spelling) == guess)
          or after.any(it => closed_up(spelling, it) == guess) {
        found.push(:run_together(used))
      }

      if used + 1 < typed.size and closed_up(guess, typed[used + 1]) == spelling {
        found.push(:split(used))
      }
    }
  }

  found
}

// The typed words that an outcome takes are those from the first number up to the second.
fn taken(outcome: Outcome) -> (Int, Int)? {
  match outcome {
    :heard(used) | :run_together(used) | :mistaken_for(used) => (used, used + 1)
    :split(used) => (used, used + 2)
    :missed => none
  }
}

// Key words, minus the slips, and other words. The greatest wins.
type Rank = (Int, Int, Int)

fn ranked(rank: Rank, word: Word, outcome: Outcome) -> Rank {
  (keys, slipped, others) = rank
  match outcome {
    :heard(_) => (keys + Int(word.is_key), slipped, others + Int(not word.is_key))
    :run_together(_) | :split(_) => (keys + 1, slipped - 1, others)
    :mistaken_for(_) | :missed => rank
  }
}

fn best_by_search(spoken: [Word], typed: [Text], at: Size, next: Int) -> Rank {
  if at == spoken.size { return (0, 0, 0) }
  var best = best_by_search(spoken, typed, at + 1, next)
  for outcome in credits(spoken, typed, at) {
    if taken(outcome) is some((from, to)) and from >= next {
      rank = ranked(best_by_search(spoken, typed, at + 1, to), spoken[at], outcome)
      if rank > best { best = rank }
    }
  }

  best
}

test "the alignment is a possible one, with the most key words, fewest slips and most other words" (
  seed: u64,
) {
  var rng = random.new(seed)
  for _ in 0..50 {
    (spoken, typed) = (random_sentence(edit rng), random_answer(edit rng))
    var rank: Rank = (0, 0, 0), next = 0
    for at, outcome in align(spoken, typed, editions.current) {
      (from, to) = taken(outcome) else continue
      expect from >= next
        and (outcome is :mistaken_for(_) or credits(spoken, typed, at).has(outcome))
      rank = ranked(rank, spoken[at], outcome)
      next = to
    }

    expect rank == best_by_search(spoken, typed, 0, 0)
  }
}

test "forgiving spaces either credits more key words, or changes nothing" (seed: u64) {
  var rng = random.new(seed)
  for _ in 0..200 {
    (spoken, typed) = (random_sentence(edit rng), random_answer(edit rng))
    (before, now) = (align(spoken, typed, :second), align(spoken, typed, editions.current))
    expect now == before or count_credited(spoken, now) > count_credited(spoken, before)
  }
}

fn count_credited(spoken: [Word], outcomes: [Outcome]) -> Int {
  var rank: Rank = (0, 0, 0)
  for at, outcome in outcomes { rank = ranked(rank, spoken[at], outcome) }
  rank.0
}
