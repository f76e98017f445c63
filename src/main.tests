// Tests of the server as a whole. They find each route by themselves, including any that's added.
import server/access_test { Customer }
import server/request_search
import server/scenarios
import ./scenes {
  add_sentence, add_sentences, add_study, admin, appoint_researcher, enroll_in, sign_up,
  with_server,
}

with scenarios

// A customer here is one listener. Researchers are staff, who work with every listener.
fn set_up_customer(name: Str) -> Customer {
  (listener, ada) = (sign_up(name), admin())
  _ = appoint_researcher("{name}-researcher")
  sentence = add_sentence(ada, "{name} sat down", ["sat"]).text_at("id")
  _ = ada.put(
    "/sentences/{sentence}/marking",
    `{"key_words": ["sat"], "variants": {"sat": ["satt"]}}`,
  )
  study = add_study(ada, add_sentences(ada, name, 4)).text_at("id")
  _ = enroll_in(ada, study, name)
  Customer {
    people: [listener],
    staff: [ada],
    staff_only: ["/sentences/*", "/studies/*", "/researchers/*", "/password-resets"],
  }
}

test "each route keeps listeners apart, and out of the researchers' routes" {
  set_time_limit(5m)
  access_test.run(with_server, set_up_customer)
}

// The search only sends requests as `people`, so the staff join them.
fn set_up_everyone(name: Str) -> Customer {
  customer = set_up_customer(name)
  Customer { people: customer.staff + customer.people }
}

test "no sequence of requests breaks a rule" (seed: request_search.Seed) {
  set_time_limit(5m)
  request_search.run(with_server, seed, set_up_everyone)
}
