import test_tabs { css }
import server/scenarios
import ./cast { Cast }
import ./main { play }
import ./terms

test "a term is listed once, whatever its capitals and spaces" with scenarios {
  play(() => {
    desk = Cast()
    expect desk.add_term("Civil society") == desk.add_term(" civil  SOCIETY ")
    expect desk.add_term("Civil society") == desk.add_term("\u{200E}civil society\u{200F}")
    expect desk.names() == ["Civil society"]
  })
}

test "a term can be respelled, but not as another term" with scenarios {
  play(() => {
    desk = Cast()
    desk.rule("sovereinty", "سيادة")
    _ = desk.add_term("state")
    expect desk.respell("sovereinty", "State") fails e
      and e.message == "The glossary already has that term."

    desk.respell("sovereinty", "sovereignty")
    expect desk.dossier("sovereignty").rulings.map(it => it.wording) == ["سيادة", "سيادة"]
  })
}

test "only a term with no ruling can be removed" with scenarios {
  play(() => {
    desk = Cast()
    desk.rule("state", "دولة")
    desk.hala.send(Server.glossary.remove(desk.book, desk.add_term("stat"), Seen.of("stat")))
    removing = Server.glossary.remove(desk.book, desk.term_id("state"), Seen.of("state"))
    expect desk.hala.send(removing) fails e and e.message.contains("has a ruling")
    expect desk.names() == ["state"]
  })
}

test "respelling doesn't carry a pair or a confirmation over to another name" with scenarios {
  play(() => {
    desk = Cast()
    desk.rule("science", "عِلْم")
    for name in ["flag", "state"] { desk.ask(desk.rami, name, "كلمة") }
    desk.rule("flag", "عَلَم", allowed: ["science"])
    desk.rule("state", "دولة")
    for name in ["flag", "state"] { desk.confirm(desk.rami, name) }

    expect desk.respell("flag", "knowledge") fails e and e.message.contains("“science”")
    desk.respell("state", "nation")
    expect desk.rami.send(Server.glossary.list(desk.book)).map(it => "{it.name} {it.standing.name}")
      == ["science settled", "flag settled", "nation to_confirm"]
  })
}

test "every form ends at one right edge, in sight, on a wide screen and on a phone"
    with scenarios, test_tabs {
  (width, has_long_form) = (each(1280, 390, 320), each(false, true))
  play(() => {
    desk = Cast()
    desk.rule("state", "دولة", extra: ["دول", "كيان سياسي"])
    desk.rule("government", "حكومة", extra: ["«دولة»"])
    if has_long_form {
      desk.rule("the separation of powers", "فصل", extra: ["فصل السلطات ".repeat(10)])
    }

    tab = desk.rami.open_tab("/books/{desk.book}/glossary")
    tab.resize(width, 800)
    edges = tab.bounding_boxes(css("td [lang=ar]")).map(it => it.x + it.width)
    expect edges.size == if has_long_form { 7 } else { 5 }
    expect edges.all(it => (it - edges[0]).abs() < 0.5) and edges[0] < F64(width)
  })
}
