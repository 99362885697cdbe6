import csv
import test_tabs { css }
import server/scenarios
import ./cast { Cast }
import ./main { play }

with scenarios, test_tabs

test "only a term with no ruling can be removed" {
  play(() => {
    desk = Cast()
    desk.rule("state", "دولة")
    desk.hala.send(Server.glossary.remove(desk.book, desk.add_term("stat"), Seen.of("stat")))
    removing = Server.glossary.remove(desk.book, desk.term_id("state"), Seen.of("state"))
    expect desk.hala.send(removing) fails e and e.message.contains("has a ruling")
    expect desk.names() == ["state"]
  })
}

test "every form ends at one right edge, in sight, on a wide screen and on a phone" {
  (width, has_long_form) = (each(1280, 390, 320), each(false, true))
  play(() => {
    desk = Cast()
    desk.rule("state", "دولة", extra: ["دول", "كيان سياسي"])
    desk.rule("government", "حكومة", extra: ["«دولة»"])
    if has_long_form {
      desk.rule("the separation of powers", "فصل", extra: ["فصل السلطات ".repeat(10)])
    }

    tab = desk.rami.open_tab("/books/{desk.book}/glossary")
    tab.resize(width, 800)
    edges = tab.bounding_boxes(css("td [lang=ar]")).map(it => it.x + it.width)
    expect edges.size == if has_long_form { 7 } else { 5 }
    expect edges.all(it => (it - edges[0]).abs() < 0.5) and edges[0] < F64(width)
  })
}

test "the glossary is in order, and is searched without marks or stretching" {
  play(() => {
    desk = Cast()
    desk.rule("state", "دولة")
    desk.rule("science", "عِلْم")
    desk.rule("flag", "عَـلَم", allowed: ["science"])
    _ = desk.add_term("nation")
    tab = desk.rami.open_tab("/books/{desk.book}/glossary")
    expect tab.is_visible("4 terms, 3 with a ruling")
    expect tab.texts(css("tbody .term")) == ["flag", "nation", "science", "state"]
    expect tab.texts(css("tbody tr > :nth-child(2)")) == ["عَـلَم", "", "عِلْم", "دولة"]
    expect tab.texts(css("tbody tr > :nth-child(4)")) == ["science", "", "flag", ""]

    for typed in ["علم", "عُلم", "علـــم"] {
      tab.type(css("input[type=search]"), typed)
      test_tabs.wait(1s)
      expect tab.texts(css("tbody .term")) == ["flag", "science"]
    }
  })
}

test "the editor respells a term, and removes it" {
  play(() => {
    desk = Cast()
    _ = desk.add_term("stat")
    tab = desk.hala.open_tab(desk.term_path("stat"))
    tab.click("Respell")
    tab.type("Source term", "state")
    tab.click("Save")
    expect tab.texts(css("h1")) == ["state"]
    tab.click("Remove")
    tab.click("Remove it")
    expect tab.is_visible("0 terms, 0 with a ruling")
  })
}

test "the glossary and its download sort names whatever their capitals and apostrophes" {
  play(() => {
    desk = Cast()
    desk.rule("peoples", "شعوب")
    desk.rule("people’s will", "إرادة")
    desk.rule("People's front", "جبهة")
    desk.rule("people's war", "حرب")
    desk.rule("people's zeal", "حماسة")
    in_order: List<Text> = [
      "People's front", "people's war", "people’s will", "people's zeal", "peoples",
    ]
    path = "/books/{desk.book}/glossary"
    expect desk.rami.open_tab(path).texts(css("tbody .term")) == in_order
    expect csv.rows(desk.rami.get("{path}.csv").body, ',')[1..].map(it => it[0]) == in_order
  })
}
