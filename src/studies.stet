// The researchers' routes for setting up a study and closing it.
import error
import json { Json }
import random
import server/http { Created, Reply, Request, Response, Staff }
import server/verbs { Verbs }
import ./dealing
import ./design { Decibels, Design, NoiseLevels, Repeats, Settings }
import ./editions
import ./paging { Listing, Wanted }
import ./state { database, State, Study, Title }

pub fn add_routes(edit router: http.Router<Text>) {
  claim before http.Router.adds(_, route, _) { route.entry is :staff }

  router.read("GET /studies", list)
  router.read("GET /studies/:id", show)
  router.with(http.Options { max_body: 262_144 }, group => group.write("POST /studies", create))
  router.write("POST /studies/:id/close", close)
}

data StudyView is Json {
  id: Text,
  title: Text,
  settings: List<Text>,
  noise_levels_db: List<Decibels>,
  repeats: Int,
  playlist_size: Int,
  sentence_count: Int,
  is_closed: Bool,
}

fn view(state: State, id: Str, study: Study) -> StudyView {
  StudyView {
    id,
    title: study.title,
    settings: study.design.settings.map(setting => Text(setting)),
    noise_levels_db: study.design.noise_levels.map(level => Decibels(level)),
    repeats: study.design.repeats,
    playlist_size: study.design.playlist_size(),
    sentence_count: state.pools.count_under(id),
    is_closed: study.is_closed,
  }
}

fn list(_: Staff<Text>, request: Request, wanted: Wanted) -> Listing<StudyView> {
  database.read(request, state => {
    Listing(state.studies.all().page(wanted.from, wanted.limit, (id, row) => view(state, id, row)))
  })
}

fn show(_: Staff<Text>, request: Request, id: Str) -> StudyView {
  database.read(request, state => view(state, id, state.study(id)))
}

type SentenceIds = List<Text> where it.size <= 2_000

data NewStudy is Json {
  title: Title,
  settings: Settings,
  noise_levels_db: NoiseLevels,
  repeats: Repeats = 1,
  sentences: SentenceIds,
}

fn create(caller: Staff<Text>, request: Request, new: NewStudy) -> Response {
  design = Design(new.settings, new.noise_levels_db, new.repeats)
  error.check(Set.of(new.sentences).size == new.sentences.size, "a sentence is listed twice")
  error.check(new.sentences.size >= design.playlist_size(), "too few sentences for one playlist")
  database.write(request, caller, (state, tx) => {
    id = tx.new_id()
    study = Study { title: new.title, design }
    state.studies.insert(id, study)
    var rng = random.new(Random.below(Int.max_value()))
    for card in dealing.first_cards(new.sentences, design.condition_count(), edit rng) {
      sentence = state.sentences.get(card.sentence)
        else fail error.bad_request("a sentence isn't in the bank")
      state.pools.insert((id, card.sentence), sentence)
      state.turns.insert((id, card.sentence), card.turn)
    }

    Created(view(state, id, study)).respond()
  })
}

// Closing a study that's already closed changes nothing.
fn close(caller: Staff<Text>, request: Request, id: Str) -> Response {
  database.write(request, caller, (state, _) => {
    study = state.study(id)
    if not study.is_closed {
      state.studies.put(id, Study { ..study, is_closed: true, closed_under: editions.current })
    }

    http.json_of(200, view(state, id, state.study(id)))
  })
}
