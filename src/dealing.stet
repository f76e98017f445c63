// Deals a balanced playlist.
//
// Some sentences are easier than others, so no setting may keep the same ones. Each sentence is due
// in one condition, and moves on to the next whenever it's dealt. For listeners who have heard none
// of them, that makes a Latin square.
import random { Rng }

// Where a sentence stands in one study's rotation.
pub data Turn { due: Size, times_dealt: Int = 0 }

pub data Card { sentence: Text, turn: Turn }
pub data Deal { card: Card, condition: Size }

// Spreads a new study's sentences evenly over its conditions, and leaves to chance which goes
// where. A researcher's list may have a pattern, such as two talkers by turns.
pub fn first_cards(sentences: [Text], condition_count: Size, edit rng: Rng) -> List<Card> {
  var due = List.filled_by(sentences.size, at => Size(at % condition_count))
  rng.shuffle(edit due)
  List.filled_by(sentences.size, at => Card {
    sentence: sentences[at],
    turn: Turn { due: due[at] },
  })
}

pub fn Deal.next_turn(self, condition_count: Size) -> Turn {
  Turn { due: (@condition + 1) % condition_count, times_dealt: @card.turn.times_dealt + 1 }
}

// Returns a playlist in the order that it's played, or none if there are too few cards for one.
pub fn deal(unheard: [Card], condition_count: Size, repeats: Size, edit rng: Rng) -> List<Deal>? {
  claim (result is none) == (unheard.size < condition_count * repeats)
  claim if result is some(playlist) {
    playlist.size == condition_count * repeats and every condition in 0..condition_count {
      playlist.map(dealt => dealt.condition).count_of(condition) == repeats
    }
  }

  claim if result is some(playlist) {
    every dealt in playlist {
      dealt.condition < condition_count and unheard.has(dealt.card)
    }
  }

  if unheard.size < condition_count * repeats { return none }
  var cards = copy unheard
  rng.shuffle(edit cards)
  cards.sort_by(card => card.turn.times_dealt)
  assign(cards, running_order(condition_count, repeats, edit rng))
}

// Returns rounds that each have every condition once, in a random order. That way practice and
// tiredness fall on all of them alike.
fn running_order(condition_count: Size, repeats: Size, edit rng: Rng) -> List<Size> {
  claim result.size == condition_count * repeats
  claim every condition in 0..condition_count { result.count_of(condition) == repeats }

  claim every condition in result { condition < condition_count }

  var order = List<Size>()
  for done in 0..repeats {
    invariant every condition in 0..condition_count { order.count_of(condition) == done }

    var round = List.filled_by(condition_count, condition => Size(condition))
    rng.shuffle(edit round)
    order.extend(round)
  }

  order
}

// Gives each condition the first card that's due in it. A returning listener may have heard all of
// those, and then gets one of the cards that are left over.
fn assign(take cards: List<Card>, conditions: [Size]) -> List<Deal> {
  require cards.size >= conditions.size
  claim result.map(dealt => dealt.condition) == conditions
  claim every dealt in result { (old cards).has(dealt.card) }

  var due = List<Card?>()
  for condition in conditions {
    invariant every card in cards { (old cards).has(card) }
    invariant every each in due {
      if each is some(card) { (old cards).has(card) }
    }

    found = cards.find_where(card => card.turn.due == condition)
    due.push(found.map(at => cards.remove(at)))
  }

  var playlist = List<Deal>()
  for at, condition in conditions {
    playlist.push(Deal { card: due[at] else cards.remove(0), condition })
  }

  playlist
}
