// The researchers' routes for a closed study. Nothing that they read can change after closing, so
// they work their replies out afresh.
import error
import format
import json { Json }
import server/http { Request, Staff }
import server/verbs { Verbs }
import ./easiness { Lead }
import ./scoring { Mark }
import ./seal { BrokenSeal }
import ./state { database, State }
import ./tally { Confusion, SettingResult, Tally }
import ./words

pub fn add_routes(edit router: http.Router<Text>) {
  claim before http.Router.adds(_, route, _) { route.entry is :staff }

  router.read("GET /studies/:id/listeners/:name/answers", show_answers)
  router.with(http.Options { cpu: 60s, time_limit: 120s }, group => {
    group.read("GET /studies/:id/results", show_results)
  })
}

data MarkedAnswer {
  position: Int,
  condition: Size = 0,
  sentence: Text,
  said: Text,
  typed: Text,
  marks: List<Mark>,
}

MarkedAnswer is Json { skip condition }

// A trial that wasn't answered is left out, since it may never have been played.
fn marked_answers(
  state: State,
  broken: BrokenSeal,
  study_id: Str,
  listener_id: Str,
) -> List<MarkedAnswer> {
  state.playlist(study_id, listener_id).filter_map(((sentence_id, trial)) => {
    typed = try broken.typed(state, listener_id, sentence_id)
    sentence = state.sentence_in(study_id, sentence_id)
    MarkedAnswer {
      position: trial.position,
      condition: trial.condition,
      sentence: sentence_id,
      said: sentence.text,
      typed,
      marks: scoring.mark(sentence.words, words.split(typed)),
    }
  })
}

data Answers is Json { answers: List<MarkedAnswer> }

fn show_answers(_: Staff<Text>, request: Request, id: Str, name: Str) -> Answers {
  listener = error.found(database.members().by_name(name))
  database.read(request, state => {
    broken = seal.break_seal(state, id)
    if not state.enrollments.has((id, listener.id)) { fail error.not_found() }
    Answers { answers: marked_answers(state, broken, id, listener.id) }
  })
}

data EasySentence is Json { sentence: Text, text: Text, lead: format.Flat<Lead> }

data Results is Json {
  listeners: Int,
  trials: Int,
  answers: Int,
  settings: List<SettingResult>,
  confusions: List<Confusion>,
  easy_sentences: List<EasySentence>,
}

fn show_results(_: Staff<Text>, request: Request, id: Str) -> Results {
  database.read(request, state => {
    broken = seal.break_seal(state, id)
    design = state.study(id).design
    enrolled = state.enrollments.all().under(id).keys()
    var counts = Tally(design)
    for (_, listener_id) in enrolled {
      for answer in marked_answers(state, broken, id, listener_id) {
        counts.add(answer.sentence, answer.condition, answer.marks)
      }
    }

    Results {
      listeners: enrolled.size,
      trials: enrolled.size * design.playlist_size(),
      answers: counts.answers(),
      settings: counts.settings(),
      confusions: counts.common_confusions(),
      easy_sentences: counts.easy_sentences().map(((sentence, lead)) => EasySentence {
        sentence,
        text: state.sentence_in(id, sentence).text,
        lead: format.Flat(lead),
      }),
    }
  })
}
