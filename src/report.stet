// What's reported of a closed study. Nothing that this reads can change after closing, so it works
// each reply out afresh, by the edition that the study closed under. editions.tests holds each
// edition to what it first reported.
part report_spec

import error
import format
import json { Json }
import ./alignment
import ./comparison { Entry, Listener }
import ./design { Design, Setting }
import ./easiness { Lead }
import ./paging { Listing, Wanted }
import ./scoring { Mark }
import ./seal { BrokenSeal }
import ./state { State, Trial }
import ./tally { Confusion, SettingResult, Tally }
import ./words

pub data MarkedAnswer {
  position: Int,
  condition: Size = 0,
  sentence: Text,
  said: Text,
  typed: Text,
  marks: List<Mark>,
}

pub MarkedAnswer is Json { skip condition }

// A trial that wasn't answered is left out, since it may never have been played.
fn marked_answers(state: State, broken: BrokenSeal, listener_id: Str) -> List<MarkedAnswer> {
  claim every condition: Int {
    result.sum(answer => heard_in(answer, condition))
      == heard_by(state, broken, listener_id, condition)
  }

  claim every condition: Int {
    result.sum(answer => total_in(answer, condition))
      == total_for(state, broken, listener_id, condition)
  }

  // Each is the listener's own answer, marked against the study's copy of its sentence.
  claim every answer in result {
    broken.typed(state, listener_id, answer.sentence) == answer.typed
      and state.pools.row((broken.study_id(), answer.sentence)) is some(sentence)
      and answer.marks == scoring.mark(
        sentence.words_to_mark(broken.edition),
        words.split(answer.typed, broken.edition),
        broken.edition,
      )
  }

  playlist = state.playlist(broken.study_id(), listener_id)
  var marked = List<MarkedAnswer>()
  for at, (sentence_id, trial) in playlist {
    invariant every condition: Int {
      marked.sum(answer => heard_in(answer, condition))
        == playlist[..at].sum(entry => heard_at(state, broken, listener_id, entry, condition))
    }

    invariant every condition: Int {
      marked.sum(answer => total_in(answer, condition))
        == playlist[..at].sum(entry => total_at(state, broken, listener_id, entry, condition))
    }

    typed = broken.typed(state, listener_id, sentence_id) else continue
    sentence = state.sentence_in(broken.study_id(), sentence_id)
    marked.push(MarkedAnswer {
      position: trial.position,
      condition: trial.condition,
      sentence: sentence_id,
      said: sentence.text,
      typed,
      marks: scoring.mark(
        sentence.words_to_mark(broken.edition),
        words.split(typed, broken.edition),
        broken.edition,
      ),
    })
  }

  marked
}

pub data Answers is Json { answers: List<MarkedAnswer> }

pub fn answers(state: State, study_id: Str, listener_id: Str) -> Answers {
  broken = seal.break_seal(state, study_id)
  if not state.enrollments.has((study_id, listener_id)) { fail error.not_found() }
  Answers { answers: marked_answers(state, broken, listener_id) }
}

pub data EasySentence is Json { sentence: Text, text: Text, lead: format.Flat<Lead> }

pub data Results is Json {
  listeners: Int,
  trials: Int,
  answers: Int,
  settings: List<SettingResult>,
  confusions: List<Confusion>,
  easy_sentences: List<EasySentence>,
}

fn add_up(state: State, broken: BrokenSeal, design: Design, listeners: [Text]) -> Tally {
  claim result.design == design
  claim every condition: Int {
    result.heard_in(condition) == listeners.sum(id => heard_by(state, broken, id, condition))
      and result.total_in(condition) == listeners.sum(id => total_for(state, broken, id, condition))
  }

  var counts = Tally(design)
  for done, listener_id in listeners {
    invariant counts.design == design
    invariant every condition: Int {
      counts.heard_in(condition)
          == listeners[..done].sum(id => heard_by(state, broken, id, condition))
        and counts.total_in(condition)
          == listeners[..done].sum(id => total_for(state, broken, id, condition))
    }

    spec earlier = counts
    marked = marked_answers(state, broken, listener_id)
    for at, answer in marked {
      invariant counts.design == design
      invariant every condition: Int {
        counts.heard_in(condition)
            == earlier.heard_in(condition) + marked[..at].sum(each => heard_in(each, condition))
          and counts.total_in(condition)
            == earlier.total_in(condition) + marked[..at].sum(each => total_in(each, condition))
      }

      counts.add(answer.sentence, answer.condition, answer.marks)
    }
  }

  counts
}

pub fn results(state: State, study_id: Str) -> Results {
  claim succeeds == (state.studies.row(study_id) is some(study) and study.is_closed)
  claim if succeeds {
    reports_each_setting(
      state,
      seal.break_seal(state, study_id),
      state.listeners_in(study_id),
      result.settings,
    )
  }

  broken = seal.break_seal(state, study_id)
  design = state.study(study_id).design
  enrolled = state.listeners_in(study_id)
  counts = add_up(state, broken, design, enrolled)
  Results {
    listeners: enrolled.size,
    trials: enrolled.size * design.playlist_size(),
    answers: counts.answers(),
    settings: counts.settings(),
    confusions: counts.common_confusions(),
    easy_sentences: counts.easy_sentences().map(((sentence, lead)) => EasySentence {
      sentence,
      text: state.sentence_in(study_id, sentence).text,
      lead: format.Flat(lead),
    }),
  }
}

// The results' `settings`, from one listener's answers alone.
fn own_settings(
  state: State,
  broken: BrokenSeal,
  design: Design,
  listener_id: Text,
) -> List<SettingResult> {
  proved require state.studies.row(broken.study_id())?.design == design
  claim reports_each_setting(state, broken, [listener_id], result)

  add_up(state, broken, design, [listener_id]).settings()
}

pub data ListenerThresholds is Json { name: Text, answered: Int, settings: List<SettingResult> }

pub fn thresholds(state: State, study_id: Str, wanted: Wanted) -> Listing<ListenerThresholds> {
  claim succeeds == (state.studies.row(study_id) is some(study) and study.is_closed)
  claim if succeeds {
    every item in result.items {
      any id: Text {
        state.enrollments.row((study_id, id))?.name == item.name
          and reports_each_setting(state, seal.break_seal(state, study_id), [id], item.settings)
      }
    }
  }

  broken = seal.break_seal(state, study_id)
  design = state.study(study_id).design

  // The items are made afterwards, since large ones would end a page sooner than in the study's
  // list of listeners.
  rows = state.enrollments.all().under(study_id)
  page = rows.page(wanted.from, wanted.limit, (key, row) => (key.1, row.name))
  items = page.items.map(((listener_id, name)) => ListenerThresholds {
    name,
    answered: state.answers.count_under((study_id, listener_id)),
    settings: own_settings(state, broken, design, listener_id),
  })

  prove every (id, name) in page.items { state.enrollments.row((study_id, id))?.name == name }

  Listing { items, next: page.next }
}

pub data Comparisons is Json { baseline: Text, listeners: Int, comparisons: List<Entry> }

// `without` has the id of each member who's left out, or none for a name that nobody has.
pub fn comparisons(state: State, study_id: Str, baseline: Str, without: [Text?]) -> Comparisons {
  claim succeeds == can_be_compared(state, study_id, baseline, without)
  claim if succeeds {
    compares_each_setting(
      state.study(study_id).design.settings,
      baseline,
      listeners_to_compare(
        state,
        seal.break_seal(state, study_id),
        state.study(study_id).design,
        without,
      ),
      result,
    )
  }

  broken = seal.break_seal(state, study_id)
  design = state.study(study_id).design
  base = design.settings.find_where(setting => setting == baseline)
    else fail error.bad_request("the baseline has to be one of the study's settings")
  error.check(
    without.all(member => member is some(id) and state.enrollments.has((study_id, id))),
    "a name in `without` isn't enrolled in the study",
  )

  listeners = listeners_to_compare(state, broken, design, without)
  entries = List.filled_by(design.settings.size - 1, at => {
    other = if at < base { at } else { at + 1 }
    comparison.compare(listeners, base, other, design.settings[other])
  })

  Comparisons { baseline, listeners: listeners.size, comparisons: entries }
}

fn listeners_to_compare(
  state: State,
  broken: BrokenSeal,
  design: Design,
  without: [Text?],
) -> List<Listener> {
  proved require state.studies.row(broken.study_id())?.design == design
  claim result.size == state.listeners_in(broken.study_id()).size
  claim every at, id in state.listeners_in(broken.study_id()) {
    result[at].is_excluded == without.has(id)
      and reports_each_setting(state, broken, [id], result[at].settings)
  }

  excluded = Set.of(without)
  state.listeners_in(broken.study_id()).map(id => Listener {
    is_excluded: excluded.has(some(id)),
    settings: own_settings(state, broken, design, id),
  })
}
