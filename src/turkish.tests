// İ, I and i are one letter, and ı is another.
import server/scenarios
import ./scenes { add_sentence, admin, score, sign_up, mark_answers, with_server }

with scenarios

// What each of these answers to a new sentence scores.
fn scores(text: Str, key_words: List<Text>, answers: [Str]) -> List<Text> {
  ada = admin()
  mark_answers(ada, add_sentence(ada, text, key_words).text_at("id"), answers).map(score)
}

test "İ, I and i are one letter, in answers and in the bank" {
  with_server(() => {
    expect scores("İki kedi geldi.", ["İki", "kedi"], ["iki kedi geldi"]) == ["2 of 2"]
    expect scores(
      "İnce ip koptu.",
      ["İnce", "ip"],
      ["ince ip koptu", "İNCE İP KOPTU", "INCE IP KOPTU"],
    ) == ["2 of 2", "2 of 2", "2 of 2"]
    expect add_sentence(admin(), "iki kedi geldi", ["kedi"]).status() == 409
    for text in ["ince ip koptu", "in-ce ip koptu"] {
      expect add_sentence(admin(), text, ["ip"]).status() == 409
    }
  })
}

test "ı is another letter, unless it's listed, and ß is still ss" {
  with_server(() => {
    ada = admin()
    expect scores("Kır çiçeği açtı.", ["Kır"], ["kir çiçeği açtı"]) == ["0 of 1"]
    expect scores("Er trinkt in Maßen.", ["Maßen"], ["Massen"]) == ["1 of 1"]

    id = add_sentence(ada, "Işık yandı.", ["Işık", "yandı"]).text_at("id")
    is_listed = each(false, true)
    if is_listed {
      marking = `{"key_words": ["Işık", "yandı"], "variants": {"Işık": ["ışık"]}}`
      expect ada.put("/sentences/{id}/marking", marking).status() == 200
    }

    expect score(mark_answers(ada, id, ["ışık yandı"])[0])
      == if is_listed { "2 of 2" } else { "1 of 2" }
  })
}

test "İpek and ipek are still two members" {
  with_server(() => {
    (_, ipek) = (sign_up("İpek"), sign_up("ipek"))
    expect admin().post("/researchers", `{"name": "İpek"}`).status() == 204
    expect ipek.get("/sentences").status() == 403
  })
}
