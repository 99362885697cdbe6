import calls { Seen }
import test_tabs { css }
import server/scenarios { Reply, TestClient }
import server/two_worlds
import ./account { signed_in }
import ./books { Details }
import ./cast { Cast }
import ./glossary
import ./handover
import ./main { play }
import ./people { id_of, invited }
import ./queries
import ./term { Name }
import ./terms

test "the editor writes, finds and erases notes" with scenarios, test_tabs {
  play(() => {
    desk = Cast()
    _ = desk.hala.send(desk.noting("nation", "Check the 1962 edition."))
    _ = desk.add_term("state")
    tab = desk.hala.open_tab(desk.term_path("state"))
    tab.type("Private note", "Ask the author.")
    tab.click("Save the note")
    tab.click("Notes")
    expect tab.texts(css(".note p")) == ["Ask the author.", "Check the 1962 edition."]
    tab.type("Search your notes", "1962")
    expect tab.texts(css(".note a")) == ["nation"]

    tab.click("nation")
    tab.type("Private note", " ")
    tab.click("Save the note")
    expect desk.hala.send(Server.notes.list(desk.book)).map(it => it.term) == ["state"]
  })
}

test "a note from an old screen doesn't overwrite a newer one" with scenarios {
  play(() => {
    desk = Cast()
    _ = desk.hala.send(desk.noting("state", "From the office."))
    expect desk.hala.send(desk.noting("state", "From home.")) fails e and e.kind is :invalid
    expect desk.hala.send(Server.notes.list(desk.book)).map(it => it.text) == ["From the office."]
  })
}

test "a translator is neither offered notes nor allowed them" with scenarios, test_tabs {
  play(() => {
    desk = Cast()
    _ = desk.add_term("state")
    tab = desk.rami.open_tab(desk.term_path("state"))
    expect not tab.is_visible("Notes") and not tab.is_visible("Private note")
    tab.visit("/books/{desk.book}/notes")
    expect tab.is_visible("Only the book's editor can do that.")
    expect desk.rami.send(desk.noting("state", "Mine.")) fails e and e.kind is :forbidden
  })
}

// These have a note in one world and not in the other. "state" has a ruling, it and "stat" each
// have a waiting query, and "slip" has nothing to keep it from being removed.
const noted: List<Name> = ["state", "stat", "slip"]

fn desk_to_annotate() -> Cast {
  desk = Cast()
  for name in noted { _ = desk.add_term(name) }
  desk.rule("state", "ولاية")
  desk.ask(desk.rami, "state", "ولاية")
  desk.ask(desk.rami, "stat", "دولة")
  desk
}

// two_worlds can't make up these calls, since their arguments have to agree. Returns each status.
fn try_editors_work(desk: Cast, outsider: TestClient) -> List<Int> {
  book = desk.book
  replies: List<Reply> = [
    outsider.post_call(desk.upholding(desk.rami, "state", reply: "It stands.")),
    outsider.post_call(Server.queries.refile(book, desk.seen(desk.rami, "stat"), "state")),
    outsider.post_call(desk.respelling("stat", "status")),
    outsider.post_call(Server.glossary.remove(book, desk.term_id("slip"), Seen.of("slip"))),
    outsider.post_call(desk.ruling("state", "حالة")),
    outsider.post_call(desk.restoring("state", 1)),
    outsider.post_call(desk.noting("state", "My own note.")),
  ]

  replies.map(it => it.status())
}

test "nobody else can tell that the editor has a note" with scenarios {
  set_time_limit(10m)
  two_worlds.run(play, worlds => {
    desk = desk_to_annotate()
    notes = noted.map(it => desk.noting(it, "Rami is guessing."))
    (rami, admin) = (copy desk.rami, signed_in("admin"))
    _ = worlds.secretly(owner: desk.hala, outsiders: [rami, admin], () => {
      notes.map(it => desk.hala.post_call(it))[0]
    })

    expect try_editors_work(desk, rami) == [403; 7]
    expect try_editors_work(desk, admin) == [404; 7]
    for name in noted {
      _ = rami.send(Server.terms.rivals(desk.book, name, ["ولاية"]))
    }

    desk.rule("state", "دولة")
    desk.confirm(rami, "state")
    desk.ask(rami, "state", "حكومة")
  })
}

// The outsiders above are turned away at the door. A successor is the only one who gets further.
test "the book's next editor can't tell that the last one had a note" with scenarios {
  set_time_limit(10m)
  two_worlds.run(play, worlds => {
    (desk, admin, (omar, omar_id)) =
      (desk_to_annotate(), signed_in("admin"), invited("omar", :editor))

    // Hala keeps another book, since two_worlds checks that she can still tell the worlds apart.
    kept = Cast {
      ..desk,
      book: desk.hala.send(Server.books.open(Details { title: "Salt", author: "" })),
    }

    notes = noted.map(it => desk.noting(it, "Rami is guessing.")) + [kept.noting("salt", "Ask.")]
    _ = worlds.secretly(owner: desk.hala, outsiders: [omar], () => {
      notes.map(it => desk.hala.post_call(it))[0]
    })

    admin.send(Server.handover.give(Seen.of(admin.send(Server.handover.list())[0]), omar_id))
    expect try_editors_work(Cast { ..desk, hala: omar }, omar).all(it => it is 200 | 204)
    for name in noted {
      _ = omar.send(Server.terms.rivals(desk.book, name, ["حالة"]))
    }

    for entry in omar.send(Server.glossary.list(desk.book)) {
      _ = omar.send(Server.notes.text_of(desk.book, entry.id))
    }

    omar.send(Server.people.invite("dima", "dima@example.com", :translator))
    omar.send(Server.people.withdraw(id_of(omar, "dima")))
  })
}

test "a translator's open page hears nothing when a note is saved" with scenarios, test_tabs {
  play(() => {
    desk = Cast()
    noting = desk.noting("state", "Rami is guessing.")
    tab = desk.rami.open_tab(desk.term_path("state"))
    test_tabs.wait(2s)
    heard = tab.received_text()
    _ = desk.hala.send(noting)
    test_tabs.wait(3s)
    expect tab.received_text() == heard

    desk.rule("state", "دولة")
    test_tabs.wait(3s)
    expect tab.received_text() != heard
  })
}
