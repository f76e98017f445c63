// The listeners' routes. They show only how far a listener has got: no sentence, setting, noise
// level or score, even after closing, since other listeners may yet get the same sentences.
import error
import json { Json }
import server/http { Request, Response, SignedIn }
import server/private_rows { Private }
import server/verbs { Verbs }
import ./paging { Listing, Wanted }
import ./roles
import ./state { Answer, database, State, Typed }
import ./words

// That's twice the longest sentence. The work of marking an answer grows with its words.
const max_typed_words = 60

pub fn add_routes(edit router: http.Router<Text>) {
  router.read("GET /playlists", list)
  router.read("GET /playlists/:id", show)
  router.write("POST /playlists/:id/answers", answer)
}

// A playlist has its study's id.
data Progress is Json { id: Text, title: Text, is_closed: Bool, size: Int, unanswered: List<Int> }

fn progress(state: State, study_id: Str, listener_id: Str) -> Progress {
  if not state.enrollments.has((study_id, listener_id)) { fail error.not_found() }
  study = state.study(study_id)
  var unanswered = List<Int>()
  for (sentence, trial) in state.playlist(study_id, listener_id) {
    if not state.answers.has((study_id, listener_id, sentence)) { unanswered.push(trial.position) }
  }

  Progress {
    id: study_id,
    title: study.title,
    is_closed: study.is_closed,
    size: study.design.playlist_size(),
    unanswered,
  }
}

fn list(caller: SignedIn<Text>, request: Request, wanted: Wanted) -> Listing<Progress> {
  database.read(request, state => {
    rows = state.enrollments.all_with_key(it => it.listener, caller.id)
    Listing(
      rows.page(wanted.from, wanted.limit, ((study, _), _) => progress(state, study, caller.id))
    )
  })
}

fn show(caller: SignedIn<Text>, request: Request, id: Str) -> Progress {
  database.read(request, state => progress(state, id, caller.id))
}

// An empty text says that nothing was understood.
data NewAnswer is Json { position: Int, text: Typed }

fn answer(caller: SignedIn<Text>, request: Request, id: Str, new: NewAnswer) -> Response {
  error.check(words.split(new.text).size <= max_typed_words, "an answer has at most 60 words")
  database.write(request, caller, (state, tx) => {
    ((_, sentence), _) =
      error.found(state.trials.find(it => it.place, (id, tx.user_id, new.position)))

    // They may have been appointed since they were enrolled.
    if tx.role != roles.listener {
      fail error.forbidden("a researcher can read the sentences", code: "not_a_listener")
    }

    _ = state.open_study(id)
    if state.answers.has((id, tx.user_id, sentence)) {
      fail error.conflict("an answer can't be changed", code: "already_answered")
    }

    state.answers.insert((id, tx.user_id, sentence), Private(id, Answer { typed: new.text }))
    http.empty(204)
  })
}
