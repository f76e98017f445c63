// The researchers' routes for the bank of sentences that studies draw on.
import error
import json { Json }
import server/http { Created, Reply, Request, Response, Staff }
import server/verbs { Verbs }
import ./editions
import ./paging { Listing, Wanted }
import ./sentence { key_words_in, KeyWords, Recording, Sentence, SentenceText, Variants }
import ./state { database, State }

pub fn add_routes(edit router: http.Router<Text>) {
  claim before http.Router.adds(_, route, _) { route.entry is :staff }

  router.read("GET /sentences", list)
  router.write("POST /sentences", add)
  router.write("PUT /sentences/:id/marking", revise_marking)
  router.write("DELETE /sentences/:id", remove)
}

data SentenceView is Json {
  id: Text,
  text: Text,
  recording: Text,
  key_words: List<Text>,
  variants: Map<Text, List<Text>>,
}

fn view(id: Str, take stored: Sentence) -> SentenceView {
  (text, recording) = (copy stored.text, copy stored.recording)
  spoken = stored.words_to_mark(editions.current)
  var variants = Map<Text, List<Text>>()
  for word in spoken {
    if not word.variants.is_empty() { variants[word.spelling] = word.variants }
  }

  SentenceView { id, text, recording, key_words: key_words_in(spoken), variants }
}

fn list(_: Staff<Text>, request: Request, wanted: Wanted) -> Listing<SentenceView> {
  database.read(request, state => {
    Listing(state.sentences.all().page(wanted.from, wanted.limit, (id, row) => view(id, row)))
  })
}

data NewSentence is Json {
  text: SentenceText,
  recording: Recording,
  key_words: KeyWords,
  variants: Variants = Map(),
}

fn add(caller: Staff<Text>, request: Request, new: NewSentence) -> Response {
  sentence = Sentence(new.text, new.recording, new.key_words, new.variants)
  database.write(request, caller, (state, tx) => {
    id = tx.new_id()
    if state.sentences.has_conflict(id, sentence) {
      fail error.conflict("another sentence has that recording", code: "recording_taken")
    }

    state.sentences.insert(id, sentence)
    refuse_twin(state, id)
    Created(view(id, sentence)).respond()
  })
}

// Call this once the sentence has been put in the bank, which failing undoes.
fn refuse_twin(state: State, id: Str) {
  if state.has_twin(id) { fail error.conflict("The bank already has that sentence.") }
}

data Marking is Json { key_words: KeyWords, variants: Variants = Map() }

// This only affects later studies, since each has its own copy of its sentences.
fn revise_marking(caller: Staff<Text>, request: Request, id: Str, marking: Marking) -> Response {
  database.write(request, caller, (state, _) => {
    current = error.found(state.sentences.get(id))
    revised = Sentence(current.text, current.recording, marking.key_words, marking.variants)
    state.sentences.put(id, revised)
    refuse_twin(state, id)
    http.json_of(200, view(id, revised))
  })
}

fn remove(caller: Staff<Text>, request: Request, id: Str) -> Response {
  database.write(request, caller, (state, _) => {
    if not state.sentences.has(id) { fail error.not_found() }
    if state.is_in_a_study(id) {
      fail error.conflict("a study uses that sentence", code: "sentence_in_use")
    }

    state.sentences.remove(id)
    http.empty(204)
  })
}
