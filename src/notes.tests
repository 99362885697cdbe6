import test_tabs { css }
import server/scenarios
import server/two_worlds
import ./account { signed_in }
import ./cast { Cast }
import ./main { play }

test "the editor writes, finds and erases notes" with scenarios, test_tabs {
  play(() => {
    desk = Cast()
    _ = desk.hala.send(desk.noting("nation", "Check the 1962 edition."))
    tab = desk.hala.open_tab(desk.term_path("state"))
    tab.type("Private note", "Ask the author.")
    tab.click("Save the note")
    tab.click("Notes")
    expect tab.texts(css(".note p")) == ["Ask the author.", "Check the 1962 edition."]
    tab.type("Search your notes", "1962")
    expect tab.texts(css(".note a")) == ["nation"]

    tab.click("nation")
    tab.type("Private note", " ")
    tab.click("Save the note")
    expect desk.hala.send(Server.notes.list(desk.book)).map(it => it.term) == ["state"]
  })
}

test "a note from an old screen doesn't overwrite a newer one" with scenarios {
  play(() => {
    desk = Cast()
    _ = desk.hala.send(desk.noting("state", "From the office."))
    expect desk.hala.send(desk.noting("state", "From home.")) fails e and e.kind is :invalid
    expect desk.hala.send(Server.notes.list(desk.book)).map(it => it.text) == ["From the office."]
  })
}

test "a translator is neither offered notes nor allowed them" with scenarios, test_tabs {
  play(() => {
    desk = Cast()
    tab = desk.rami.open_tab(desk.term_path("state"))
    expect not tab.is_visible("Notes") and not tab.is_visible("Private note")
    tab.visit("/books/{desk.book}/notes")
    expect tab.is_visible("Only the book's editor can do that.")
    expect desk.rami.send(desk.noting("state", "Mine.")) fails e and e.kind is :forbidden
  })
}

test "nobody else can tell that the editor has a note" with scenarios {
  set_time_limit(5m)
  two_worlds.run(play, worlds => {
    desk = Cast()
    desk.ask(desk.rami, "state", "ولاية")
    noting = desk.noting("state", "Rami is guessing.")
    outsiders = [copy desk.rami, signed_in("admin")]
    _ = worlds.secretly(owner: desk.hala, outsiders: outsiders, () => desk.hala.post_call(noting))

    for outsider in outsiders { _ = outsider.post_call(desk.ruling("state", "حالة")) }
    desk.rule("state", "دولة")
    desk.confirm(desk.rami, "state")
    desk.ask(desk.rami, "state", "حكومة")
  })
}
