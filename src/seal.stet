// The only way to read an answer. A claim in main.stet keeps other code from making a Reader.
import error
import server/private_rows { Reader }
import ./editions { Edition }
import ./state { State, Typed }

// `edition` is the one that the answers have to be marked by.
pub check BrokenSeal { reader: Reader, pub readonly edition: Edition }

// Fails unless the study has closed.
pub fn break_seal(state: State, study_id: Str) -> BrokenSeal {
  claim succeeds == (state.studies.row(study_id) is some(study) and study.is_closed)
  claim if succeeds { result.reader.owner == study_id }
  claim if succeeds { state.studies.row(study_id)?.closed_under == result.edition }

  closed = state.study(study_id)
  if not closed.is_closed {
    fail error.conflict("answers are sealed until the study closes", code: "study_open")
  }

  BrokenSeal { reader: private_rows.read_as(study_id), edition: closed.closed_under }
}

pub fn BrokenSeal.study_id(self) -> Str { @reader.owner }

// Returns none if the listener gave no answer.
pub fn BrokenSeal.typed(self, state: State, listener_id: Str, sentence_id: Str) -> Typed? {
  claim match state.answers.row((@study_id(), listener_id, sentence_id)) {
    some(stored) => stored.read(@reader) is some(answer) and result == answer.typed
    none => result is none
  }

  sealed = try state.answers.get((@reader.owner, listener_id, sentence_id))
  (sealed.read(@reader) else panic("an answer is sealed by its own study")).typed
}
