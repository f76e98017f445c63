type Few = Int where 1 <= it <= 6

// One study's sentences, which are named by their numbers.
type Pool { condition_count: Size, repeats: Size, turns: Map<Text, Turn>, rng: Rng }

fn Pool.new(size: Size, condition_count: Size, repeats: Size, seed: u8) -> Pool {
  var rng = random.new(seed)
  cards = first_cards(List.filled_by(size, at => "{at}"), condition_count, edit rng)
  Pool { condition_count, repeats, turns: Map.of(cards, card => (card.sentence, card.turn)), rng }
}

fn Pool.enroll(edit self, heard: [Text]) -> List<Deal>? {
  cards = @turns.map((sentence, turn) => Card { sentence, turn })
  unheard = cards.filter(card => not heard.has(card.sentence))
  playlist = try deal(unheard, @condition_count, @repeats, edit @rng)
  for dealt in playlist {
    @turns[dealt.card.sentence] = dealt.next_turn(@condition_count)
  }

  playlist
}

test "new listeners hear each sentence once in every condition" (
  conditions: Few,
  repeats: Few,
  seed: u8,
) {
  var pool = Pool(conditions * repeats, conditions, repeats, seed), pairs = Set<(Text, Int)>()
  for _ in 0..conditions {
    for dealt in pool.enroll([]) else panic("there are enough") {
      expect pairs.add((dealt.card.sentence, dealt.condition))
    }
  }

  expect pairs.size == conditions * repeats * conditions
}

test "every sentence of a larger pool is used, and only in its turn" (
  conditions: Few,
  repeats: Few,
  spare: Few,
  seed: u8,
) {
  var pool = Pool(conditions * repeats + spare * spare, conditions, repeats, seed)
  for _ in 0..40 {
    playlist = pool.enroll([]) else panic("there are enough")
    expect playlist.all(dealt => dealt.condition == dealt.card.turn.due)
  }

  expect pool.turns.all((_, turn) => turn.times_dealt > 0)
}

test "whatever they've heard, a listener gets different new sentences in whole rounds" (
  conditions: Few,
  repeats: Few,
  histories: List<List<Few>>,
  seed: u8,
) {
  var pool = Pool(conditions * repeats + 6, conditions, repeats, seed)
  for history in histories {
    heard = history.map(number => "{number}")
    playlist = pool.enroll(heard) else panic("six are spare")
    sentences = Set.of(playlist.map(dealt => dealt.card.sentence))
    expect sentences.size == conditions * repeats
      and not heard.any(sentence => sentences.has(sentence))
    for round in playlist.chunks(conditions) {
      expect Set.of(round.map(dealt => dealt.condition)).size == conditions
    }
  }
}

test "a listener who has heard too many gets no playlist" {
  var pool = Pool(5, 2, 2, 0)
  expect pool.enroll(["0", "1"]) is none
  expect pool.enroll(["0"]) is not none
}

test "the order of conditions differs between listeners" {
  var pool = Pool(6, 6, 1, 0), openers = Set<Int>()
  for _ in 0..60 {
    openers.add((pool.enroll([]) else panic("there are enough"))[0].condition)
  }

  expect openers.size == 6
}
