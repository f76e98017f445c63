import ./editions
import ./words

// Lists each slip as the typed words and the spoken one that they may stand for. In `sentence`,
// variants follow a slash.
fn slips_in(sentence: Str, answer: Str) -> Text {
  spoken = sentence.words().map(part => {
    spellings = words.split(part, editions.current)
    Word { spelling: spellings[0], is_key: true, variants: copy spellings[1..] }
  })

  typed = words.split(answer, editions.current)
  var listed = List<Text>()
  for used, slips in find(spoken, typed, editions.current) {
    for at, word in spoken {
      if slips.split.has(at) {
        listed.push("{typed[used]}+{typed[used + 1]}={word.spelling}")
      }

      if slips.run_together.has(at) { listed.push("{typed[used]}={word.spelling}") }
    }
  }

  listed.join(" ")
}

test "a split is two typed words in a row, which spell the word or a variant" {
  expect slips_in("the football", "the Foot-Ball") == "foot+ball=football"
  expect slips_in("grey/gray café", "gr ay caf é") == "gr+ay=grey caf+é=café"
  expect slips_in("the football", each("", "football", "ball foot", "foot the ball", "fo ot ball"))
    == ""
}

test "two neighbors run together in the spoken order, in any of their spellings" {
  expect slips_in("the boy kicked", "theboy") == "theboy=the theboy=boy"
  expect slips_in("two/2 grey/gray", "2gray") == "2gray=two 2gray=grey"
  expect slips_in("thé été", "théété") == "théété=thé théété=été"
  expect slips_in("the boy kicked", each("boythe", "thekicked", "aboy", "theboykicked")) == ""
}

test "a typed word may be cut in more than one place" {
  expect slips_in("a nice or an ice", "anice") == "anice=a anice=nice anice=an anice=ice"
}

test "the two ways don't combine" {
  expect slips_in("the football", each("thefoot ball", "th efootball")) == ""
}

test "a break between two digits matters, in any script, and so does an apostrophe" {
  expect slips_in("15 at 9 30", "1 5 at 930") == ""
  expect slips_in("١٥ ９ ３０", "١ ٥ ９３０") == ""
  expect slips_in("nine/9 30", "930 nine30") == "nine30=nine nine30=30"
  expect slips_in("15th b12", "15 th 1 5th b 12 b1 2") == "15+th=15th b+12=b12"
  expect slips_in("we'll go", each("we ll", "we' ll", "wellgo", "we'll'go")) == ""
}

test "slips are found at both ends of the longest sentence" {
  sentence = "big dog {"x ".repeat(max_words - 4)} ran home"
  expect slips_in(sentence, "bigdog ranhome ho me homebig")
    == "bigdog=big bigdog=dog ranhome=ran ranhome=home ho+me=home"
}
