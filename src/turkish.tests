// İ, I and i are one letter, and ı is another.
import server/scenarios
import ./editions { Edition }
import ./made_up
import ./scenes { add_sentence, admin, score, sign_up, mark_answers, with_server }
import ./scoring { mark_text }
import ./sentence { Sentence, Spelling, Spellings }
import ./words

// What each of these answers to a new sentence scores.
fn scores(text: Str, key_words: List<Text>, answers: [Str]) -> List<Text> {
  ada = admin()
  mark_answers(ada, add_sentence(ada, text, key_words).text_at("id"), answers).map(score)
}

test "İ, I and i are one letter, in answers and in the bank" with scenarios {
  with_server(() => {
    expect scores("İki kedi geldi.", ["İki", "kedi"], ["iki kedi geldi"]) == ["2 of 2"]
    expect scores(
      "İnce ip koptu.",
      ["İnce", "ip"],
      ["ince ip koptu", "İNCE İP KOPTU", "INCE IP KOPTU"],
    ) == ["2 of 2", "2 of 2", "2 of 2"]
    expect add_sentence(admin(), "iki kedi geldi", ["kedi"]).status() == 409
    for text in ["ince ip koptu", "in-ce ip koptu"] {
      expect add_sentence(admin(), text, ["ip"]).status() == 409
    }
  })
}

test "ı is another letter, unless it's listed, and ß is still ss" with scenarios {
  with_server(() => {
    ada = admin()
    expect scores("Kır çiçeği açtı.", ["Kır"], ["kir çiçeği açtı"]) == ["0 of 1"]
    expect scores("Er trinkt in Maßen.", ["Maßen"], ["Massen"]) == ["1 of 1"]

    id = add_sentence(ada, "Işık yandı.", ["Işık", "yandı"]).text_at("id")
    is_listed = each(false, true)
    if is_listed {
      marking = `{"key_words": ["Işık", "yandı"], "variants": {"Işık": ["ışık"]}}`
      expect ada.put("/sentences/{id}/marking", marking).status() == 200
    }

    expect score(mark_answers(ada, id, ["ışık yandı"])[0])
      == if is_listed { "2 of 2" } else { "1 of 2" }
  })
}

test "İpek and ipek are still two members" with scenarios {
  with_server(() => {
    (_, ipek) = (sign_up("İpek"), sign_up("ipek"))
    expect admin().post("/researchers", `{"name": "İpek"}`).status() == 204
    expect ipek.get("/sentences").status() == 403
  })
}

test "the fourth edition only takes İ differently" {
  differing = made_up.characters_in(0).filter(char => {
    words.split(made_up.uses_of(char), :fourth) != words.split(made_up.uses_of(char), :third)
  })

  expect differing == ['İ']
}

// Each of these is the letter i. The last two are İ in two characters, and what's often made of it
// in lower case.
const forms_of_i: [Str; 5] = ["i", "I", "İ", "I\u{307}", "i\u{307}"]

type Letter = i(u8) | dotless_i | k | acute | dot_below | apostrophe
type Letters = List<Letter> where 1 <= it.size <= 3
type Spoken = List<Letters> where 1 <= it.size <= 5

// Every word ends with an s, so that it's never empty.
fn spell(letters: Letters, is_plain: Bool) -> Spelling {
  written = letters.map(letter => match letter {
    :i(form) => if is_plain { "i" } else { forms_of_i[form % 5] }
    :dotless_i => "ı"
    :k => "k"
    :acute => "\u{301}"
    :dot_below => "\u{323}"
    :apostrophe => "'"
  })

  "{written.join("")}s"
}

// Its first word is key, and has the variant.
fn sentence_of(spoken: Spoken, variant: Letters, is_plain: Bool, edition: Edition) -> Sentence {
  key = spell(spoken[0], is_plain)
  variants: [(Spelling, Spellings)] = [(key, [spell(variant, is_plain)])]
  text = spoken.map(word => spell(word, is_plain)).join(" ")
  Sentence(text, "a.wav", [key], Map.of_pairs(variants), edition)
}

test "whichever edition stored a sentence, it makes no difference how any i is written" (
  spoken: Spoken,
  variant: Letters,
  typed: Spoken,
  stored_by: Edition,
) {
  stored = sentence_of(spoken, variant, false, stored_by)
  plain = sentence_of(spoken, variant, true, editions.current)
  expect stored.letters() == plain.letters() and stored.spellings() == plain.spellings()
  for answer in [typed, spoken, [variant]] {
    expect mark_text(stored, answer.map(word => spell(word, false)).join(" "))
      == mark_text(plain, answer.map(word => spell(word, true)).join(" "))
  }
}

test "a word that was stored both broken and dotted is one key word" {
  sentence = Sentence("İzmir´e gitti", "a.wav", ["İzmir"], Map(), :first)
  for typed in ["İzmir´e", "izmir'e", "IZMIR", "izmir"] {
    expect mark_text(sentence, typed).map(each => each.is_heard) == [true]
  }
}
