// What a returned query tells its asker.
import test_tabs { BrowserTab, css }
import server/scenarios { kill, start }
import ./cast { Cast }
import ./main { play }

with scenarios, test_tabs

// What the tab's one query lists under "Was ruled", once it has caught up.
fn was_ruled(tab: BrowserTab) -> List<Text> {
  test_tabs.wait(3s)
  if not tab.is_visible("Was ruled") { return [] }
  tab.texts(css(".wordings > :nth-child(2) [lang=ar]"))
}

test "an asker who has confirmed nothing is told of every wording since they were answered" {
  play(() => {
    desk = Cast()
    desk.ask(desk.rami, "flag", "بيرق")
    desk.rule("flag", "علم")
    tab = desk.rami.open_tab(desk.term_path("flag"))
    desk.rule("flag", "راية")
    desk.rule("flag", "راية", guidance: "No vowels.")
    expect was_ruled(tab) == ["علم"]
    desk.rule("flag", "لواء")
    expect was_ruled(tab) == ["علم", "راية"]
    desk.restore("flag", 1)
    expect was_ruled(tab) == ["راية", "لواء"]
    desk.confirm(desk.rami, "flag")
    expect was_ruled(tab).is_empty()
    desk.rule("flag", "عَلَم")
    expect was_ruled(tab) == ["علم"]
  })
}

test "each asker's list starts from their own ruling" {
  play(() => {
    desk = Cast()
    desk.ask(desk.rami, "flag", "بيرق")
    desk.rule("flag", "علم")
    desk.confirm(desk.rami, "flag")
    desk.rule("flag", "راية")
    desk.ask(desk.nour, "flag", "بند")
    desk.uphold(desk.nour, "flag")
    desk.restore("flag", 1)
    path = "/books/{desk.book}"
    (rami, nour) = (desk.rami.open_tab(path), desk.nour.open_tab(path))
    expect was_ruled(rami) == ["راية"] and was_ruled(nour) == ["راية"]
    desk.rule("flag", "لواء")
    expect was_ruled(rami) == ["علم", "راية"] and was_ruled(nour) == ["راية", "علم"]

    // A phone has room for them, and for the longest wording.
    desk.rule("flag", "راية ".repeat(24))
    desk.rule("flag", "بيرق")
    for tab in [rami, nour] {
      tab.resize(320, 700)
      expect was_ruled(tab).size == 4
      boxes = tab.bounding_boxes(css(".wordings [lang=ar]"))
      expect boxes.all(it => it.x >= 0.0 and it.x + it.width <= 320.0)
    }
  })
}

test "a reply stays on its query, and says which ruling it was given under once another follows" {
  play(() => {
    desk = Cast()
    desk.rule("power", "سلطة")
    desk.ask(desk.rami, "power", "طاقة")
    reply = "In this sentence only, write طاقة."
    desk.uphold(desk.rami, "power", reply: reply)
    expect_in_both_places(desk, "To confirm (1)", "The editor's reply: {reply}")

    dated = "The editor's reply, given under ruling 1: {reply}"
    desk.rule("power", "سلطة", extra: ["سلطات"])
    expect_in_both_places(desk, "To confirm (1)", dated)
    desk.confirm(desk.rami, "power")
    expect_in_both_places(desk, "Confirmed (1)", dated)
    desk.rule("power", "قوة")
    expect_in_both_places(desk, "To confirm (1)", dated)
    kill()
    start([])
    expect_in_both_places(desk, "To confirm (1)", dated)
  })
}

fn expect_in_both_places(desk: Cast, tray: Str, text: Str) {
  tab = desk.rami.open_tab("/books/{desk.book}")
  tab.click(tray)
  expect tab.is_visible(text)
  tab.visit(desk.term_path("power"))
  expect tab.is_visible(text)
  tab.close()
}

test "a returned query shows each wording since its asker last confirmed, and the new one" {
  play(() => {
    desk = Cast()
    desk.ask(desk.rami, "state", "حكومة")
    desk.rule("state", "حالة")
    desk.confirm(desk.rami, "state")
    desk.rule("state", "ولاية")
    desk.rule("state", "دولة")
    expect not desk.nour.open_tab(desk.term_path("state")).is_visible("Confirm state")

    tab = desk.rami.open_tab(desk.term_path("state"))
    expect tab.texts(css(".query .badge")) == ["Correction to confirm"]
    expect tab.texts(css(".wordings dt")) == ["Proposed", "Was ruled", "Now ruled"]
    expect tab.texts(css(".wordings [lang=ar]")) == ["حكومة", "حالة", "ولاية", "دولة"]
    tab.click("Confirm state")
    expect tab.texts(css(".query .badge")) == ["Confirmed"]
  })
}

test "a correction on the desk has the replaced wording and the guidance, and leads to its term" {
  play(() => {
    desk = Cast()
    desk.ask(desk.rami, "church & state", "الكنيسة والحكم")
    desk.rule("church & state", "الكنيسة والدولة")
    desk.rule("church & state", "الدين والدولة", guidance: "It isn't about one church.")
    tab = desk.rami.open_tab("/books/{desk.book}")
    expect tab.texts(css(".wordings dd")) == ["الكنيسة والحكم", "الكنيسة والدولة", "الدين والدولة"]
    expect tab.is_visible("Guidance: It isn't about one church.")

    tab.click("church & state")
    tab.click("Ask about it")
    expect tab.value("Source term") == "church & state"
  })
}

test "a returned query lists a dropped form until its asker confirms, whatever comes between" {
  play(() => {
    desk = Cast()
    desk.ask(desk.rami, "state", "حكومة")
    desk.rule("state", "دولة", extra: ["دول", "ولاية"])
    desk.confirm(desk.rami, "state")
    desk.rule("state", "دولة", extra: ["دول"])
    desk.rule("state", "دولة", guidance: "No vowels.", extra: ["دول"])
    desk.respell("state", "the state")
    desk.rule("province", "ولاية")

    tab = desk.rami.open_tab(desk.term_path("the state"))
    expect tab.has_text(css(".in-force"), "Ruling 4")
    expect tab.texts(css(".query .badge")) == ["Correction to confirm"]
    expect tab.texts(css(".wordings dt")) == ["Proposed", "Dropped", "Now ruled"]
    expect tab.texts(css(".ruled [lang=ar]")) == ["دولة", "دول"]
    expect tab.texts(css(".dropped [lang=ar]")) == ["ولاية"]
    expect tab.texts(css(".history li:last-child [lang=ar]")) == ["دولة", "دول", "ولاية"]
    tab.click("Confirm the state")
    expect tab.texts(css(".wordings dt")) == ["Proposed", "Ruled"]
  })
}

test "dropped forms go by their spelling, from when a query that was never confirmed was answered" {
  play(() => {
    desk = Cast()
    desk.rule("state", "دولة", extra: ["ملك"])
    desk.rule("state", "دولة", extra: ["دول", "ولاية", "حكومة"])
    desk.ask(desk.rami, "state", "حكومة")
    desk.uphold(desk.rami, "state")
    desk.rule("state", "دولة", extra: ["دول", "أمة"])
    desk.rule("state", "ولاية", extra: ["دُوَل", "حكومة"])
    expect desk.dossier("state").queries[0].answer?.dropped == ["دول", "أمة"]
  })
}

test "a spelling is listed by what it was, whether it's now the wording or an extra form" {
  play(() => {
    desk = Cast()
    desk.ask(desk.rami, "state", "حكومة")
    desk.rule("state", "دولة", extra: ["ولاية"])
    desk.confirm(desk.rami, "state")
    tab = desk.rami.open_tab(desk.term_path("state"))
    desk.rule("state", "كيان", extra: ["دولة"])
    expect was_ruled(tab) == ["دولة"] and tab.texts(css(".dropped [lang=ar]")) == ["ولاية"]
    desk.rule("state", "ولاية")
    expect was_ruled(tab) == ["دولة", "كيان"] and tab.texts(css(".dropped [lang=ar]")) == ["دولة"]
  })
}
