// The listeners' routes. Each only passes its inputs to progress.stet, where no_feedback.stet's
// proof covers it, so put any new logic there.
import error
import json { Json }
import server/http { Request, Response, SignedIn }
import server/verbs { Verbs }
import ./editions
import ./paging { Listing, Wanted }
import ./progress { Progress }
import ./state { database, Typed }
import ./words

// That's twice the longest sentence. The work of marking an answer grows with its words.
const max_typed_words = 60

pub fn add_routes(edit router: http.Router<Text>) {
  router.read("GET /playlists", list)
  router.read("GET /playlists/:id", show)
  router.write("POST /playlists/:id/answers", answer)
}

fn list(caller: SignedIn<Text>, request: Request, wanted: Wanted) -> Listing<Progress> {
  database.read(request, state => progress.list(state, caller.id, wanted))
}

fn show(caller: SignedIn<Text>, request: Request, id: Str) -> Progress {
  database.read(request, state => progress.in_study(state, id, caller.id))
}

// An empty text says that nothing was understood.
data NewAnswer is Json { position: Int, text: Typed }

fn answer(caller: SignedIn<Text>, request: Request, id: Str, new: NewAnswer) -> Response {
  word_count = words.split(new.text, editions.current).size
  error.check(word_count <= max_typed_words, "an answer has at most 60 words")
  database.write(request, caller, (state, tx) => {
    progress.answer(edit state, id, tx.user_id, tx.role, new.position, new.text)
    http.empty(204)
  })
}
