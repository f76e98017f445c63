// The researchers' routes for enrolling a listener, and for the playlist that the institute then
// plays to them.
part enrollment_proof

import error
import json { Json }
import random { Rng }
import server/http { Created, Reply, Request, Response, Staff }
import server/verbs { Verbs }
import ./dealing { Card, Deal }
import ./design { Decibels, Design }
import ./paging { Listing, Wanted }
import ./roles
import ./state { database, Enrollment, State, Trial }

// This keeps a study's results quick to work out.
pub const max_trials_per_study = 100_000

pub fn add_routes(edit router: http.Router<Text>) {
  claim before http.Router.adds(_, route, _) { route.entry is :staff }

  router.read("GET /studies/:id/listeners", list)
  router.read("GET /studies/:id/listeners/:name", show)
  router.write("POST /studies/:id/listeners", enroll)
}

data TrialView is Json {
  position: Int,
  sentence: Text,
  recording: Text,
  setting: Text,
  noise_db: Decibels,
}

data PlaylistView is Json { listener: Text, trials: List<TrialView> }

fn view(state: State, study_id: Str, listener_id: Str) -> PlaylistView {
  design = state.study(study_id).design
  enrollment = error.found(state.enrollments.get((study_id, listener_id)))
  trials = state.playlist(study_id, listener_id).map(((sentence, trial)) => TrialView {
    position: trial.position,
    sentence,
    recording: state.sentence_in(study_id, sentence).recording,
    setting: design.setting_in(trial.condition),
    noise_db: design.noise_level_in(trial.condition),
  })

  PlaylistView { listener: enrollment.name, trials }
}

data ListenerView is Json { name: Text, answered: Int }

fn list(_: Staff<Text>, request: Request, id: Str, wanted: Wanted) -> Listing<ListenerView> {
  database.read(request, state => {
    _ = state.study(id)
    rows = state.enrollments.all().under(id)
    Listing(rows.page(wanted.from, wanted.limit, (key, row) => {
      ListenerView { name: row.name, answered: state.answers.count_under(key) }
    }))
  })
}

fn show(_: Staff<Text>, request: Request, id: Str, name: Str) -> PlaylistView {
  listener = error.found(database.members().any_by_name(name))
  database.read(request, state => view(state, id, listener.id))
}

data NewListener is Json { name: Text }

fn enroll(caller: Staff<Text>, request: Request, id: Str, new: NewListener) -> Response {
  database.write(request, caller, (state, tx) => {
    design = state.open_study(id).design
    listener = tx.members.any_by_name(new.name) else fail error.not_found("nobody has that name")
    if listener.role != roles.listener {
      fail error.conflict("a researcher can read the sentences", code: "not_a_listener")
    }

    if state.enrollments.has((id, listener.id)) {
      fail error.conflict("that listener already has a playlist", code: "already_enrolled")
    }

    if (state.enrollments.count_under(id) + 1) * design.playlist_size() > max_trials_per_study {
      fail error.conflict("a study has at most 100,000 trials", code: "study_full")
    }

    var rng = random.new(Random.below(Int.max_value()))
    state.enrollments.insert((id, listener.id), Enrollment { name: listener.name })
    deal_playlist(edit state, id, design, listener.id, edit rng)
    Created(view(state, id, listener.id)).respond()
  })
}

fn deal_playlist(
  edit state: State,
  study_id: Str,
  design: Design,
  listener_id: Str,
  edit rng: Rng,
) {
  claim if succeeds and has_saved(old state, study_id, listener_id, []) {
    state.has_balanced_playlist(study_id, listener_id, design)
  }

  // Only the study's own sentences are dealt and rotated.
  claim every key: (Text, Text) {
    (state.turns.row(key) is none) == ((old state).turns.row(key) is none)
  }

  var unheard = List<Card>()
  for ((_, sentence), turn) in state.turns.all().under(study_id).to_list() {
    if not state.trials.has((listener_id, sentence)) { unheard.push(Card { sentence, turn }) }
  }

  playlist = dealing.deal(unheard, design.condition_count(), design.repeats, edit rng)
    else fail error.conflict(
      "too few of the study's sentences are new to them",
      code: "too_few_sentences",
    )
  prove every card in unheard { state.turns.row((study_id, card.sentence)) is not none }
  spec is_first = has_saved(state, study_id, listener_id, [])
  for at, dealt in playlist {
    invariant if is_first { has_saved(state, study_id, listener_id, playlist[..at]) }

    trial = Trial { study: study_id, position: at + 1, condition: dealt.condition }
    state.trials.insert((listener_id, dealt.card.sentence), trial)
    state.turns.put((study_id, dealt.card.sentence), dealt.next_turn(design.condition_count()))
  }

  prove if is_first { state.has_balanced_playlist(study_id, listener_id, design) } by {
    prove every condition in 0..design.condition_count() {
      state.trial_keys_in(study_id, listener_id, condition).size == design.repeats
    } by {
      saving_keeps_counts(state, study_id, listener_id, playlist, condition)
    }
  }
}
