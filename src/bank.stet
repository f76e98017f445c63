// The researchers' routes for the bank of sentences that studies draw on.
import json { Json }
import server/http { Created, Reply, Request, Response, Staff }
import server/verbs { Verbs }
import ./sentence { KeyWords, Recording, Sentence, SentenceText, Variants }
import ./state { database }

pub fn add_routes(edit router: http.Router<Text>) {
  claim before http.Router.adds(_, route, _) { route.entry is :staff }

  router.write("POST /sentences", add)
}

data SentenceView is Json {
  id: Text,
  text: Text,
  recording: Text,
  key_words: List<Text>,
  variants: Map<Text, List<Text>>,
}

fn view(id: Str, sentence: Sentence) -> SentenceView {
  var variants = Map<Text, List<Text>>()
  for word in sentence.words {
    if not word.variants.is_empty() { variants[word.spelling] = word.variants }
  }

  SentenceView {
    id,
    text: sentence.text,
    recording: sentence.recording,
    key_words: sentence.key_words(),
    variants,
  }
}

data NewSentence is Json {
  text: SentenceText,
  recording: Recording,
  key_words: KeyWords,
  variants: Variants = Map(),
}

fn add(caller: Staff<Text>, request: Request, new: NewSentence) -> Response {
  sentence = Sentence(new.text, new.recording, new.key_words, new.variants)
  database.write(request, caller, (state, tx) => {
    id = tx.new_id()
    state.sentences.insert(id, sentence)
    Created(view(id, sentence)).respond()
  })
}
