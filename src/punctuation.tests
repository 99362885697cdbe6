// Names that differ only in the shape of an apostrophe, a quotation mark or a hyphen.
import test_tabs { css }
import server/scenarios
import ./cast { Cast }
import ./main { play }

with scenarios, test_tabs

test "a curly apostrophe names the same term, and respelling it so makes no ruling" {
  play(() => {
    desk = Cast()
    desk.rule("people's will", "إرادة الشعب")
    asker = desk.rami.open_tab("/books/{desk.book}/ask")
    asker.type("Source term", "people’s will")
    expect asker.texts(css(".known [lang=ar]")) == ["إرادة الشعب"]
    asker.type("The sentence", "The people’s will endures.")
    asker.type("Your proposal", "مشيئة الشعب")
    asker.click("Send to the editor")
    expect asker.texts(css("h1")) == ["people's will"] and desk.names() == ["people's will"]
    expect asker.texts(css(".query mark")) == ["people’s will"]

    tab = desk.hala.open_tab(desk.term_path("people's will"))
    tab.click("Uphold the ruling for rami")
    tab.click("Uphold it")
    desk.confirm(desk.rami, "people's will")
    tab.click("Respell")
    tab.type("Source term", "people’s will")
    expect tab.has_text(css("dialog"), "no query goes back")
    tab.click("Save")
    expect desk.names() == ["people’s will"] and desk.dossier("people’s will").rulings.size == 1
    expect desk.add_term("people's will") == desk.term_id("people’s will")
    expect desk.statuses("people’s will") == [:confirmed]
  })
}

test "a search finds a term by any shape of its punctuation" {
  screen = each("glossary", "notes")
  play(() => {
    desk = Cast()
    for name in ["the \"people's\" by-law", "state"] {
      _ = desk.hala.send(desk.noting(Text(name), "Ask the author."))
    }

    tab = desk.hala.open_tab("/books/{desk.book}/{screen}")
    tab.type(css("input[type=search]"), "“people’s” by\u{2011}law")
    test_tabs.wait(1s)
    expect tab.texts(css("main .term")) == ["the \"people's\" by-law"]
  })
}

test "any hyphen names the same term, but a space or a missing apostrophe makes another" {
  play(() => {
    desk = Cast()
    for name in ["nation-state", "nation\u{2010}state", "nation\u{2011}state", "nation state"] {
      _ = desk.add_term(Text(name))
    }

    for name in ["people's will", "peoples will"] { _ = desk.add_term(Text(name)) }
    expect desk.names() == ["nation-state", "nation state", "people's will", "peoples will"]
  })
}
