// Proves that a listener gets the same replies and refusals in any two states that look alike.
// Nothing calls this code.
part of progress

// This is all that a listener may learn. Everything else may differ: the sentences and their ids,
// the settings and levels, which of them a trial has, and what anyone typed.
pub spec fn look_alike(a: State, b: State, listener_id: Str) -> Bool {
  identical(a.enrollments, b.enrollments)
    and (every study_id: Text {
      match (a.studies.row(study_id), b.studies.row(study_id)) {
        (some(one), some(other)) => one.title == other.title
          and one.is_closed == other.is_closed
          and one.design.playlist_size() == other.design.playlist_size()
        (none, none) => true
        else => false
      }
    })
    and every study_id: Text {
      every position: Int {
        is_dealt(a, study_id, listener_id, position) == is_dealt(b, study_id, listener_id, position)
          and is_waiting(a, study_id, listener_id, position)
            == is_waiting(b, study_id, listener_id, position)
      }
    }
}

spec fn is_at(state: State, study_id: Str, listener_id: Str, position: Int, sentence: Str) -> Bool {
  state.trials.row((listener_id, sentence)) is some(trial)
    and trial.study == study_id
    and trial.position == position
}

spec fn is_dealt(state: State, study_id: Str, listener_id: Str, position: Int) -> Bool {
  any sentence: Text { is_at(state, study_id, listener_id, position, sentence) }
}

spec fn is_waiting(state: State, study_id: Str, listener_id: Str, position: Int) -> Bool {
  any sentence: Text {
    is_at(state, study_id, listener_id, position, sentence)
      and state.answers.row((study_id, listener_id, sentence)) is none
  }
}

spec fn waiting(state: State, study_id: Str, listener_id: Str, size: Int) -> [Int] {
  range_list(1, size + 1).filter(position => is_waiting(state, study_id, listener_id, position))
}

spec fn is_enrolled(state: State, study_id: Str, listener_id: Str) -> Bool {
  state.enrollments.row((study_id, listener_id)) is not none
    and state.studies.row(study_id) is not none
}

spec fn is_progress(shown: Progress, state: State, study_id: Str, listener_id: Str) -> Bool {
  study = state.studies.row(study_id) else return false
  shown.id == study_id
    and shown.title == study.title
    and shown.is_closed == study.is_closed
    and shown.size == study.design.playlist_size()
    and shown.unanswered == waiting(state, study_id, listener_id, shown.size)
}

proof fn wait_alike(a: State, b: State, listener_id: Str) {
  claim every study_id: Text {
    every size: Size {
      if look_alike(a, b, listener_id) {
        waiting(a, study_id, listener_id, size) == waiting(b, study_id, listener_id, size)
      }
    }
  } by {
    if look_alike(a, b, listener_id) {
      filter_same(
        range_list(1, size + 1),
        position => is_waiting(a, study_id, listener_id, position),
        position => is_waiting(b, study_id, listener_id, position),
      )
    }
  }
}

type Outcome<T> = replied(T) | refused(error.Error)

fn outcome<T>(reply: fn() -> T fails error.Error) -> Outcome<T> {
  :replied(reply() catch refusal { return :refused(refusal) })
}

pub fn playlist_tells_nothing(
  a: State,
  b: State,
  listener_id: Str,
  study_id: Str,
) -> ProofOnly<Bool> fails nothing {
  claim result

  proof wait_alike(a, b, listener_id)
  one = outcome(() => in_study(a, study_id, listener_id))
  other = outcome(() => in_study(b, study_id, listener_id))
  proof_only(if look_alike(a, b, listener_id) { identical(one, other) })
}

pub fn list_tells_nothing(a: State, b: State, listener_id: Str, wanted: Wanted) -> ProofOnly<Bool>
    fails nothing {
  claim result

  proof wait_alike(a, b, listener_id)
  one = outcome(() => list(a, listener_id, wanted))
  other = outcome(() => list(b, listener_id, wanted))
  proof_only(if look_alike(a, b, listener_id) { identical(one, other) })
}

// The states still look alike afterward, so no later request shows whether the answer was right.
pub fn answering_tells_nothing(
  edit a: State,
  edit b: State,
  listener_id: Str,
  role: Int,
  study_id: Str,
  position: Int,
  typed: Typed,
) -> ProofOnly<Bool> fails nothing {
  claim result

  spec looked_alike = look_alike(a, b, listener_id)
  one = outcome(() => answer(edit a, study_id, listener_id, role, position, typed))
  other = outcome(() => answer(edit b, study_id, listener_id, role, position, typed))
  proof_only(if looked_alike { identical(one, other) and look_alike(a, b, listener_id) })
}

// As a check on `look_alike`, these secrets are free to change: every sentence, a study's settings
// and levels, and the condition of any trial.
pub fn secrets_may_differ(
  edit state: State,
  other: State,
  listener_id: Str,
  study_id: Str,
  design: Design,
  sentence: Str,
  condition: Size,
) -> ProofOnly<Bool> fails nothing {
  claim result

  spec before = state
  state.sentences = copy other.sentences
  state.pools = copy other.pools
  state.turns = copy other.turns
  if state.studies.get(study_id) is some(study)
      and study.design.playlist_size() == design.playlist_size() {
    state.studies.put(study_id, Study { ..study, design })
  }

  if state.trials.get((listener_id, sentence)) is some(trial) {
    state.trials.put((listener_id, sentence), Trial { ..trial, condition })
  }

  proof_only(look_alike(before, state, listener_id))
}
