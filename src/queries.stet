// Lookups that the routes and the rules share.
part of state

pub fn State.study(self, id: Str) -> Study { error.found(@studies.get(id)) }

pub fn State.open_study(self, id: Str) -> Study {
  study = @study(id)
  if study.is_closed {
    fail error.conflict("the study has closed", code: "study_closed")
  }

  study
}

fn State.is_open(self, study_id: Str) -> Bool {
  @studies.get(study_id) is some(study) and not study.is_closed
}

pub fn State.sentence_in(self, study_id: Str, sentence_id: Str) -> Sentence {
  @pools.get((study_id, sentence_id)) else panic("a trial's sentence is one of its study's")
}

pub fn State.listeners_in(self, study_id: Str) -> List<Text> {
  claim every id: Text {
    result.has(id) == (@enrollments.row((study_id, id)) is not none)
  }

  claim result.all_distinct(id => id)

  @enrollments.all().under(study_id).keys().map(key => key.1)
}

// Returns each trial with its sentence's id, in the order that they're played.
pub fn State.playlist(self, study_id: Str, listener_id: Str) -> List<(Text, Trial)> {
  claim every (sentence, trial) in result {
    trial.study == study_id and @trials.row((listener_id, sentence)) == trial
  }

  claim every sentence: Text {
    if @trials.row((listener_id, sentence)) is some(trial) and trial.study == study_id {
      result.has((sentence, trial))
    }
  }

  claim every later in 0..result.size {
    every earlier in 0..later { result[earlier].1.position <= result[later].1.position }
  }

  rows = @trials.all_by(it => it.place).under((study_id, listener_id)).to_list()
  rows.map(((key, trial)) => (key.1, trial))
}

pub fn State.is_in_a_study(self, sentence_id: Str) -> Bool {
  claim result == any study_id: Text { @pools.row((study_id, sentence_id)) is not none }

  @pools.count_by(it => it.sentence, sentence_id) > 0
}
