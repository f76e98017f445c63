// Makes up closed studies, with careless typists and settings that misbehave. A seed always gives
// the same study, and the dealer isn't used, so that it can change without changing these.
//
// editions.tests compares their results with a record, so no edit here may change what they hold.
import random { Rng }
import server/private_rows { Private }
import ./design { Design, NoiseLevel, Setting }
import ./editions { Edition }
import ./sentence { KeyWords, Sentence, Spelling, Spellings, Variants }
import ./state { Answer, Enrollment, State, Study, Trial, Typed }
import ./words

// Every made-up study is saved by this and `add_listener`. `pool` has each sentence with its id.
pub fn add_closed_study(
  edit state: State,
  id: Str,
  design: Design,
  edition: Edition,
  pool: [(Text, Sentence)],
) {
  state.studies.insert(id, Study {
    title: "Made up",
    design,
    is_closed: true,
    closed_under: edition,
  })

  for (sentence_id, sentence) in pool { state.pools.insert((id, sentence_id), sentence) }
}

// One trial of a playlist. `typed` is none if it wasn't answered.
pub data Dealt { sentence: Text, condition: Size, typed: Typed? }

// The name is the listener's id too.
pub fn add_listener(edit state: State, study: Str, name: Str, playlist: [Dealt]) {
  state.enrollments.insert((study, name), Enrollment { name })
  for at, dealt in playlist {
    state.trials.insert((name, dealt.sentence), Trial {
      study,
      position: at + 1,
      condition: dealt.condition,
    })

    typed = dealt.typed else continue
    state.answers.insert((study, name, dealt.sentence), Private(study, Answer { typed }))
  }
}

// `curves` has a row for each setting, with the percentage of words that it lets through at each
// level. Nobody answers where that's `unplayed`.
pub data Plan { curves: List<List<Int>>, repeats: Int, sentence_count: Size, listener_count: Size }

pub const unplayed = -1

const levels: List<NoiseLevel> = [-6.5, -0.3, 2, 7.1, 15, 16.4]
const fillers: List<Text> = ["the", "a", "of", "um", "I", "think", "and"]

// The words of a group are mistaken for each other.
const look_alikes: List<List<Text>> = [
  ["cat", "cap", "hat", "cart", "catcat"],
  ["grey", "gray", "great", "prey"],
  ["two", "too", "2", "tool"],
  ["we'll", "well", "we’ll", "will"],
  ["café", "cafe", "CAFE\u{301}", "cave"],
  ["Straße", "strasse", "stress"],
  ["water", "waiter", "wa\u{ad}ter", "later", "ｗａｔｅｒ"],
  ["ran", "rang", "man", "ran-ran"],
]

// The sentence has the first word of a group, or its second. Words often come twice.
fn make_sentence(number: Size, edition: Edition, edit rng: Rng) -> Sentence {
  var spoken = List<Text>(), key_words = List<Spelling>()
  for at in 0..if number % 25 == 24 { 30 } else { rng.between(1, 9) } {
    word = if at > 0 and rng.below(3) == 0 {
      pick(fillers, edit rng)
    } else {
      pick(pick(look_alikes, edit rng)[..2], edit rng)
    }

    if at == 0 or rng.below(2) == 0 { key_words.push(word) }
    spoken.push(word)
  }

  var variants = Map<Spelling, Spellings>()
  for (word, variant) in [("grey", "gray"), ("two", "2"), ("too", "2"), ("café", "cafe")] {
    if spoken.has(word) and rng.below(4) > 0 { variants[word] = [variant] }
  }

  Sentence("{spoken.join(" ")}.", "{number}.wav", key_words, variants, edition)
}

fn pick<T: Copy>(choices: [T], edit rng: Rng) -> T { choices[rng.below(choices.size)] }

// What's typed by someone who hears this percentage of the words.
fn transcribe(sentence: Sentence, percent: Int, edit rng: Rng) -> Text {
  var typed = List<Text>()
  for word in sentence.text.trim_chars(".").words() {
    if rng.below(100) < percent {
      typed.push(if rng.below(8) == 0 { "'{word.upper_ascii()}'," } else { word })
    } else if rng.below(3) > 0 {
      group = look_alikes.first_where(group => group.has(word)) else fillers
      typed.push(pick(group, edit rng))
    }

    if rng.below(15) == 0 { typed.push(pick(pick(look_alikes, edit rng), edit rng)) }
  }

  if typed.size > 1 and rng.below(6) == 0 { typed.swap(0, rng.below(typed.size)) }
  typed.join(" ").first_bytes(400)
}

// Listeners are named "0", "1" and so on, and so are the settings. Sentences' ids begin with the
// study's.
pub fn add_planned_study(edit state: State, id: Str, plan: Plan, seed: u64, edition: Edition) {
  var rng = random.new(seed)
  settings = List.filled_by(plan.curves.size, at => Setting("{at}"))
  design = Design(settings, copy levels[..plan.curves[0].size], plan.repeats)
  var pool = List<(Text, Sentence, Int)>()
  for number in 0..plan.sentence_count {
    sentence = make_sentence(number, edition, edit rng)
    pool.push(("{id}-{number}", sentence, if number % 4 == 0 { rng.between(0, 70) } else { 0 }))
  }

  add_closed_study(edit state, id, design, edition, pool.map(it => (it.0, it.1)))
  for number in 0..plan.listener_count {
    rng.shuffle(edit pool)
    gives_up_at = rng.below(4 * design.playlist_size())
    var playlist = List<Dealt>()
    for at, (sentence_id, sentence, ease) in pool[..design.playlist_size()] {
      condition = (at + number) % design.condition_count()
      percent = plan.curves[condition % settings.size][condition / settings.size]
      is_skipped = percent == unplayed or at >= gives_up_at or rng.below(10) == 0
      typed: Typed? = if is_skipped {
        none
      } else {
        Typed(transcribe(sentence, percent + ease, edit rng))
      }

      playlist.push(Dealt { sentence: sentence_id, condition, typed })
    }

    add_listener(edit state, id, "{number}", playlist)
  }
}

// Here and below, a State that's returned has just one study, whose id is "study".
pub fn planned_study(plan: Plan, seed: u64, edition: Edition) -> State {
  var state = State {}
  add_planned_study(edit state, "study", plan, seed, edition)
  state
}

// It has each kind of curve, and more confusions than are reported.
pub const large = Plan {
  curves: [
    [95, 85, 60, 25, 10, 0],
    [100, 95, 90, 70, 45, 5],
    [70, 0, unplayed, unplayed, 0, 0],
    [90, unplayed, unplayed, 10, 5, unplayed],
    [80, 10, 85, 15, 70, 0],
    [38, 37, 36, 35, 34, 33],
    [100, 100, 90, 90, 80, 75],
    [10, 10, 0, 0, 0, 0],
    [0, 10, 15, 70, 80, 90],
    [unplayed, unplayed, unplayed, unplayed, unplayed, unplayed],
  ],
  repeats: 2,
  sentence_count: 150,
  listener_count: 40,
}

// These have so few answers that they often tie, land on exactly half or just meet a minimum.
pub fn small(seed: u64) -> Plan {
  var rng = random.new(seed)
  level_count = rng.between(2, 5)
  curves = List.filled_by(rng.between(1, 2), _ => {
    List.filled_by(level_count, at => max(rng.between(30, 100) - 25 * at, 0))
  })

  Plan {
    curves,
    repeats: 1,
    sentence_count: curves.size * level_count + rng.below(8),
    listener_count: rng.between(1, if seed % 10 == 0 { 80 } else { 16 }),
  }
}

// Unicode has 17 planes of 65,536 code points.
pub fn characters_in(plane: Size) -> List<Char> {
  List.filled_by(1 << 16, at => u32((plane << 16) + at)).filter_map(code => Char.of(code))
}

// Has the character inside a word, between digits, at a word's ends and by itself.
pub fn uses_of(char: Char) -> Text { "a{char}b 1{char}2 {char}d{char} {char}" }

// Its one listener gives each of these answers to its sentence.
fn study_of_answers(answers: [(Sentence, Text)], edition: Edition) -> State {
  var state = State {}
  pool = List.filled_by(answers.size, at => ("{at}", answers[at].0))
  add_closed_study(edit state, "study", Design(["on"], [50, 60], 1), edition, pool)
  playlist = List.filled_by(answers.size, at => {
    Dealt { sentence: "{at}", condition: 0, typed: Typed(answers[at].1) }
  })

  add_listener(edit state, "study", "0", playlist)
  state
}

// The sentence is long enough that every typed word is reported.
pub fn study_of_characters(chars: [Char], edition: Edition) -> State {
  sentence = Sentence("z ".repeat(7), "z.wav", ["z"], Map(), edition)
  study_of_answers(chars.map(char => (sentence, uses_of(char))), edition)
}

const accented: List<Text> = [
  "Pat´s",
  "Pat's",
  "Pat",
  "won`t",
  "rock´n´roll",
  "l´eau",
  "o\u{1ffd}clock",
  "d\u{1fef}or",
  "`tin´",
  "it'´s",
  "ma´am's",
  "cat",
]

// A sentence as the first edition stored it, with its words broken at ´ and
// `. Any piece may be a key word, and may have a variant, which is the piece with an x after it.
pub fn broken_sentence(edit rng: Rng) -> Sentence {
  text = List.filled_by(rng.between(1, 6), _ => pick(accented, edit rng)).join(" ")
  var key_words = List<Spelling>(), variants = Map<Spelling, Spellings>()
  for at, piece in words.split(text, :first) {
    if at == 0 or rng.below(3) == 0 { key_words.push(piece) }
    if rng.below(3) == 0 { variants[piece] = ["{piece}x"] }
  }

  Sentence(text, "a.wav", key_words, variants, :first)
}

fn mistype(word: Str, edit rng: Rng) -> Text {
  pieces = words.split(word, :first)
  match rng.below(6) {
    0 => pieces.join("’")
    1 => pieces.join("x'")
    2 => "{pick(pieces, edit rng)}x"
    3 => pick(pieces, edit rng)
    else => word
  }
}

pub fn study_of_broken_sentences(edition: Edition) -> State {
  var rng = random.new(0)
  answers = List.filled_by(2_000, _ => {
    sentence = broken_sentence(edit rng)
    (sentence, sentence.text.words().map(word => mistype(word, edit rng)).join(" "))
  })

  study_of_answers(answers, edition)
}

// Drops some spaces, and adds some stray ones.
fn with_slips(typed: Str, edit rng: Rng) -> Text {
  var slipped = ""
  for char in typed.chars {
    if char != ' ' or rng.below(4) > 0 { slipped.push_char(char) }
    if rng.below(12) == 0 { slipped.push(' ') }
  }

  slipped.first_bytes(400)
}

// Its sentences were stored by the first edition, some of them with broken words.
pub fn study_of_slips(edition: Edition) -> State {
  var rng = random.new(0)
  answers = List.filled_by(2_000, number => {
    sentence = if number % 10 == 0 {
      broken_sentence(edit rng)
    } else {
      make_sentence(number, :first, edit rng)
    }

    typed = transcribe(sentence, 80, edit rng)
    (sentence, with_slips(typed, edit rng))
  })

  study_of_answers(answers, edition)
}

const dotted: List<Text> = [
  "İyi",
  "iyi",
  "IYI",
  "ıyı",
  "İzmir´e",
  "İzmir'e",
  "İ\u{301}p",
  "íp",
  "kedi",
]

// Its sentences were stored by the first edition, which kept İ apart from i.
pub fn study_of_dotted_sentences(edition: Edition) -> State {
  var rng = random.new(0)
  answers = List.filled_by(2_000, _ => {
    spoken = List.filled_by(rng.between(1, 6), _ => pick(dotted, edit rng))
    stored = words.split(spoken.join(" "), :first)
    variant = pick(words.split(pick(dotted, edit rng), :first), edit rng)
    variants: [(Spelling, Spellings)] = [(pick(stored, edit rng), [variant])]
    key_words: KeyWords = [pick(stored, edit rng)]
    typed = spoken.map(word => if rng.below(2) == 0 { word } else { pick(dotted, edit rng) })
    sentence = Sentence(spoken.join(" "), "a.wav", key_words, Map.of_pairs(variants), :first)
    (sentence, typed.join(" "))
  })

  study_of_answers(answers, edition)
}
