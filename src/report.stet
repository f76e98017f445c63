// What's reported of a closed study. Nothing that this reads can change after closing, so it works
// each reply out afresh, and report.tests holds it to what earlier releases reported.
import error
import format
import json { Json }
import ./easiness { Lead }
import ./scoring { Mark }
import ./seal { BrokenSeal }
import ./state { State }
import ./tally { Confusion, SettingResult, Tally }
import ./words

pub data MarkedAnswer {
  position: Int,
  condition: Size = 0,
  sentence: Text,
  said: Text,
  typed: Text,
  marks: List<Mark>,
}

pub MarkedAnswer is Json { skip condition }

// A trial that wasn't answered is left out, since it may never have been played.
fn marked_answers(
  state: State,
  broken: BrokenSeal,
  study_id: Str,
  listener_id: Str,
) -> List<MarkedAnswer> {
  state.playlist(study_id, listener_id).filter_map(((sentence_id, trial)) => {
    typed = try broken.typed(state, listener_id, sentence_id)
    sentence = state.sentence_in(study_id, sentence_id)
    MarkedAnswer {
      position: trial.position,
      condition: trial.condition,
      sentence: sentence_id,
      said: sentence.text,
      typed,
      marks: scoring.mark(sentence.words, words.split(typed)),
    }
  })
}

pub data Answers is Json { answers: List<MarkedAnswer> }

pub fn answers(state: State, study_id: Str, listener_id: Str) -> Answers {
  broken = seal.break_seal(state, study_id)
  if not state.enrollments.has((study_id, listener_id)) { fail error.not_found() }
  Answers { answers: marked_answers(state, broken, study_id, listener_id) }
}

pub data EasySentence is Json { sentence: Text, text: Text, lead: format.Flat<Lead> }

pub data Results is Json {
  listeners: Int,
  trials: Int,
  answers: Int,
  settings: List<SettingResult>,
  confusions: List<Confusion>,
  easy_sentences: List<EasySentence>,
}

pub fn results(state: State, study_id: Str) -> Results {
  broken = seal.break_seal(state, study_id)
  design = state.study(study_id).design
  enrolled = state.enrollments.all().under(study_id).keys()
  var counts = Tally(design)
  for (_, listener_id) in enrolled {
    for answer in marked_answers(state, broken, study_id, listener_id) {
      counts.add(answer.sentence, answer.condition, answer.marks)
    }
  }

  Results {
    listeners: enrolled.size,
    trials: enrolled.size * design.playlist_size(),
    answers: counts.answers(),
    settings: counts.settings(),
    confusions: counts.common_confusions(),
    easy_sentences: counts.easy_sentences().map(((sentence, lead)) => EasySentence {
      sentence,
      text: state.sentence_in(study_id, sentence).text,
      lead: format.Flat(lead),
    }),
  }
}
