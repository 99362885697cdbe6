// A book that was saved when the shape of an apostrophe still made another term.
//
// In test/namesakes/, Rami has confirmed إرادة الشعب for "people's will", and Nour مشيئة الشعب for
// "people’s will". Hala has a note on each. She upheld the ruling on "king's peace" for Rami, with
// a reply, and added a form, which he confirmed. She then respelled that term "king’s peace".
import test_tabs { css }
import server/scenarios { TestClient, anonymous, checkpoint, kill, start }
import ./account { mailed_code, signed_in }
import ./books
import ./cast { Cast }
import ./glossary
import ./main { play_on }
import ./notes
import ./queries
import ./reset
import ./term { Name }
import ./term_page { extra_forms_box }

with scenarios, test_tabs

const first: Name = "people's will"
const second: Name = "people’s will"
const third: Name = "people‘s will"

const checkpoint_file: [u8] = embed "../test/namesakes/state.0"
const log_file: [u8] = embed "../test/namesakes/state.1"
const repeats_file: [u8] = embed "../test/namesakes/state.repeats"

// A scene can't check a password that was hashed outside it.
fn with_new_password(name: Str) -> TestClient {
  since = checkpoint()
  anonymous().send(Server.reset.send_link("{name}@example.com"))
  anonymous().send(Server.reset.set_password(mailed_code(name, since), "a-password"))
  signed_in(name)
}

fn in_the_old_book(scene: fn(Cast)) {
  files: [(Str, [u8])] = [
    ("data/state.0", checkpoint_file),
    ("data/state.1", log_file),
    ("data/state.repeats", repeats_file),
  ]

  play_on(files, () => {
    hala = with_new_password("hala")
    book = hala.send(Server.books.mine())[0].id
    scene(Cast { book, hala, rami: with_new_password("rami"), nour: with_new_password("nour") })
  })
}

test "it opens with both terms, and each keeps its own rulings, queries and note" {
  in_the_old_book(desk => {
    expect desk.rami.send(Server.glossary.list(desk.book))[..2]
        .map(it => "{it.name}: {it.wording}, {it.standing.name}")
      == ["people's will: إرادة الشعب, settled", "people’s will: مشيئة الشعب, settled"]
    expect [first, second].map(
      it => desk.hala.send(Server.notes.text_of(desk.book, desk.term_id(it)))
    ) == ["The first.", "The second."]

    desk.rule(first, "إرادة الشعب", guidance: "No vowels.")
    kill()
    start([])
    expect desk.statuses(first) == [:returned] and desk.statuses(second) == [:confirmed]
  })
}

test "a name goes to the term that it went to before, or else to the older, and shows its ruling" {
  in_the_old_book(desk => {
    before = desk.names()
    tab = desk.rami.open_tab("/books/{desk.book}/ask")
    for (typed, meant, wording) in [
      ("People’s Will", second, "مشيئة الشعب"),
      ("People's  will", first, "إرادة الشعب"),
      ("people‘s will", first, "إرادة الشعب"),
    ] {
      tab.type("Source term", typed)
      expect tab.texts(css(".known [lang=ar]")) == [Text(wording)]
      desk.ask(desk.rami, Text(typed), "رغبة الشعب")
      filed = desk.dossier(meant)
      expect filed.matter.name == meant and filed.matter.waiting_ids.size == 1

      refiling = Server.queries.refile(desk.book, desk.seen(desk.rami, meant), third)
      expect desk.hala.send(refiling) == desk.term_id(first)
      withdrawing = Server.queries.withdraw(desk.book, desk.seen(desk.rami, first).value.query_id)
      desk.rami.send(withdrawing)
    }

    expect desk.names() == before
  })
}

test "respelling makes no third, and gives neither a name that goes to the other" {
  in_the_old_book(desk => {
    for (name, new_name) in [
      (first, second),
      (second, first),
      (second, third),
      ("king’s peace", third),
    ] {
      expect desk.respell(name, new_name) fails e
        and e.message == "The glossary already has that term."
    }

    desk.respell(second, "People’s Will")
    desk.respell(first, third)
    expect desk.names()[..2] == ["people‘s will", "People’s Will"]
    expect desk.add_term(first) == desk.term_id(third)
    expect desk.add_term(second) == desk.term_id("People’s Will")
    expect desk.statuses(third) == [:confirmed] and desk.statuses("People’s Will") == [:confirmed]

    // Once they've parted, they can't be namesakes again.
    desk.respell(third, "general will")
    expect desk.respell("general will", first) fails e and e.message.contains("already has")
  })
}

test "a term that takes both of their words needs a tick for each" {
  in_the_old_book(desk => {
    _ = desk.add_term("popular will")
    tab = desk.hala.open_tab(desk.term_path("popular will"))
    tab.type("Arabic wording", "إرادة الشعب")
    tab.type(extra_forms_box, "مشيئة الشعب")
    for other in [first, second] {
      tab.click("Give the ruling")
      expect tab.has_text(css("aside"), "“{other}” already has this word")
      tab.click("Let “popular will” and “{other}” share it")
    }

    tab.click("Give the ruling")
    expect tab.texts(css(".sharing a")) == [Text(first), Text(second)]
  })
}

test "a tick for one doesn't count for the other, even on the same word" {
  (ticked, unticked) = each((first, second), (second, first))
  in_the_old_book(desk => {
    expect desk.rule(second, "إرادة الشعب") fails e and e.message.contains("Allow the pair")
    desk.rule(second, "إرادة الشعب", allowed: [first])
    expect desk.rule("popular will", "إرادة الشعب", allowed: [ticked]) fails e
      and e.message.contains("“{unticked}” already has this word")

    desk.rule("popular will", "إرادة الشعب", allowed: [first, second])
    expect desk.respell("popular will", "general will", allowed: [ticked]) fails e
      and e.message.contains("“{unticked}” has the same word")
  })
}

test "a hidden reply shows again, and a query still says that an apostrophe sent it back" {
  in_the_old_book(desk => {
    tab = desk.rami.open_tab("/books/{desk.book}")
    expect tab.is_visible("The editor's reply, given under ruling 1: It stands.")
    expect tab.texts(css(".respelled")) == ["The term was respelled from “king's peace”."]
  })
}
