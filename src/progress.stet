// All that a listener is told, which is how far they've got: no sentence, setting, noise level or
// score, even after closing, since other listeners may yet get the same sentences.
part no_feedback

import error
import json { Json }
import server/private_rows { Private }
import ./design { Design }
import ./paging { Listing, Wanted }
import ./roles
import ./state { Answer, Enrollments, State, Study, Trial, Typed }

// A playlist has its study's id.
pub data Progress is Json {
  id: Text,
  title: Text,
  is_closed: Bool,
  size: Int,
  unanswered: List<Int>,
}

pub fn in_study(state: State, study_id: Str, listener_id: Str) -> Progress {
  claim succeeds == is_enrolled(state, study_id, listener_id)
  claim if succeeds { is_progress(result, state, study_id, listener_id) }

  if not state.enrollments.has((study_id, listener_id)) { fail error.not_found() }
  study = state.study(study_id)
  size = study.design.playlist_size()
  Progress {
    id: study_id,
    title: study.title,
    is_closed: study.is_closed,
    size,
    unanswered: unanswered(state, study_id, listener_id, size),
  }
}

fn unanswered(state: State, study_id: Str, listener_id: Str, size: Size) -> List<Int> {
  claim result == waiting(state, study_id, listener_id, size)

  var positions = List<Int>()
  for position in 1..size + 1 {
    invariant positions == waiting(state, study_id, listener_id, position - 1)

    sentence = sentence_at(state, study_id, listener_id, position) else continue
    if not state.answers.has((study_id, listener_id, sentence)) { positions.push(position) }
  }

  positions
}

fn sentence_at(state: State, study_id: Str, listener_id: Str, position: Int) -> Text? {
  claim every sentence: Text {
    (result == sentence) == is_at(state, study_id, listener_id, position, sentence)
  }

  (key, _) = try state.trials.find(it => it.place, (study_id, listener_id, position))
  key.1
}

pub fn list(state: State, listener_id: Str, wanted: Wanted) -> Listing<Progress> {
  claim if succeeds {
    studies = studies_of(state.enrollments, listener_id, wanted)
    result.next == studies.next
      and result.items.size == studies.items.size
      and every at, item in result.items {
        is_progress(item, state, studies.items[at], listener_id)
      }
  }

  claim succeeds == every study_id in studies_of(state.enrollments, listener_id, wanted).items {
    is_enrolled(state, study_id, listener_id)
  }

  studies = studies_of(state.enrollments, listener_id, wanted)
  var items = List<Progress>()
  for study_id in studies.items { items.push(in_study(state, study_id, listener_id)) }
  Listing { items, next: studies.next }
}

fn studies_of(enrollments: Enrollments, listener_id: Str, wanted: Wanted) -> Listing<Text> {
  rows = enrollments.all_with_key(it => it.listener, listener_id)
  Listing(rows.page<Text>(wanted.from, wanted.limit, ((study, _), _) => study))
}

pub fn answer(
  edit state: State,
  study_id: Str,
  listener_id: Str,
  role: Int,
  position: Int,
  typed: Typed,
) {
  // A listener's first answer to a trial of an open study is always taken, just as it was typed.
  claim succeeds
    == (role == roles.listener
      and is_waiting(old state, study_id, listener_id, position)
      and (old state).studies.row(study_id)?.is_closed == false)
  claim if succeeds {
    any sentence: Text {
      is_at(state, study_id, listener_id, position, sentence)
        and state.answers.row((study_id, listener_id, sentence))
          == Private(study_id, Answer { typed })
    }
  }

  sentence = error.found(sentence_at(state, study_id, listener_id, position))

  // They may have been appointed since they were enrolled.
  if role != roles.listener {
    fail error.forbidden("a researcher can read the sentences", code: "not_a_listener")
  }

  _ = state.open_study(study_id)
  if state.answers.has((study_id, listener_id, sentence)) {
    fail error.conflict("an answer can't be changed", code: "already_answered")
  }

  state.answers.insert((study_id, listener_id, sentence), Private(study_id, Answer { typed }))
}
