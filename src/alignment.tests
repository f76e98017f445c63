import ./editions
import ./words

// Shows what became of each word. In `sentence`, key words are in capitals, and variants follow a
// slash. A slip is shown in square brackets.
fn outcomes(sentence: Str, answer: Str) -> Text {
  spoken = sentence.words().map(part => {
    spellings = words.split(part, editions.current)
    Word {
      spelling: spellings[0],
      is_key: part == part.upper_ascii(),
      variants: copy spellings[1..],
    }
  })

  typed = words.split(answer, editions.current)
  align(spoken, typed, editions.current)
    .map(outcome => match outcome {
      :heard(at) => copy typed[at]
      :run_together(at) => "[{typed[at]}]"
      :split(at) => "[{typed[at]} {typed[at + 1]}]"
      :mistaken_for(at) => "({typed[at]})"
      :missed => "-"
    })
    .join(" ")
}

expect outcomes("the GREY/GRAY CAT SAT", "The gray cat sat!") == "the gray cat sat"
expect outcomes("the GREY CAT SAT", "the gray cat sat") == "the (gray) cat sat"
expect outcomes("the GREY CAT SAT", "um I think cat then sat down") == "(think) - cat sat"
expect outcomes("the CAT SAT", "") == "- - -"
expect outcomes("the BOY RAN HOME", "the um toy home") == "the (toy) - home"
expect outcomes("the BOY RAN", "girl ran") == "- (girl) ran"

test "one typed word is credited once, though it suits two key words" {
  expect outcomes("DOG EATS DOG", "dog") == "- - dog"
  expect outcomes("TWO/2 TOO/2", "2") == "- 2"
  expect outcomes("DOG EATS DOG", "dog dog") == "dog - dog"
}

test "words out of order aren't all credited, and key words win over the rest" {
  expect outcomes("the CAT CHASED the DOG", "the dog chased the cat")
    == "the (dog) chased the (cat)"
  expect outcomes("it is on the TABLE", "table it is on the") == "- - - - table"
}

type Name = cat | cap | dog | the
data Spoken { name: Name, variant: Name, is_key: Bool }

// Tries every way of crediting key words in order.
fn most_by_search(spoken: [Spoken], typed: [Name]) -> Int {
  first = spoken.first() else return 0
  var most = most_by_search(spoken[1..], typed)
  for at, guess in typed {
    if first.is_key and (guess == first.name or guess == first.variant) {
      most = max(most, 1 + most_by_search(spoken[1..], typed[at + 1..]))
    }
  }

  most
}

test "no other alignment credits more key words" (
  sentence: List<Spoken>,
  answer: List<Name>,
  edition: Edition,
) {
  (spoken, typed) = (sentence.first_items(7), answer.first_items(8))
  marked = spoken.map(word => Word {
    spelling: word.name.name,
    is_key: word.is_key,
    variants: [word.variant.name],
  })

  var credited = 0
  for at, outcome in align(marked, typed.map(guess => Text(guess.name)), edition) {
    if spoken[at].is_key and outcome is :heard(_) { credited += 1 }
  }

  expect credited == most_by_search(spoken, typed)
}

test "a key word is earned by a split, or run together, and other words aren't" {
  expect outcomes("the BOY KICKED the FOOTBALL", "theboy kickedthe foot ball")
    == "- [theboy] [kickedthe] - [foot ball]"
  expect outcomes("the FOOTBALL rolled away", "foot ball rolledaway")
    == "- [foot ball] (rolledaway) -"
  expect outcomes("into TOWN", "in to town") == "(to) town"
}

test "one typed word earns only one key word, even if it's run together or a piece of a split" {
  expect outcomes("BOY KICKED", "boykicked") == "- [boykicked]"
  expect outcomes("BOY KICKED", "boykicked kicked") == "[boykicked] kicked"
  expect outcomes("FOOTBALL BALL", "foot ball") == "(foot) ball"
  expect outcomes("FOOTBALL BALLROOM", "foot ball room") == "(foot) [ball room]"
  expect outcomes("FOOTBALL BALL", "foot ball ball") == "[foot ball] ball"
}

test "in a tie, the fewest slips win, even over other words" {
  expect outcomes("the BOY", "theboy boy") == "(theboy) boy"
  expect outcomes("it is the FOOTBALL", "football it is the foot ball") == "- - - football"
}
