import test_tabs { css }
import server/scenarios
import ./cast { Cast }
import ./glossary
import ./main { play }
import ./notes
import ./term { Name }

with scenarios, test_tabs

// "science" and "flag" share their word. Nour has confirmed the first, and Rami the second.
fn desk_with_a_pair() -> Cast {
  desk = Cast()
  desk.ask(desk.nour, "science", "علم")
  desk.ask(desk.rami, "flag", "علم")
  desk.rule("science", "عِلْم")
  desk.rule("flag", "عَلَم", allowed: ["science"], guidance: "Print the vowels.")
  desk.confirm(desk.nour, "science")
  desk.confirm(desk.rami, "flag")
  desk
}

test "a respelling is a new ruling, which needs its tick and has to be confirmed" {
  play(() => {
    desk = desk_with_a_pair()
    _ = desk.hala.send(desk.noting("flag", "Ask the author."))
    (before, late) = (desk.dossier("flag"), desk.confirming(desk.rami, "flag"))
    expect desk.respell("flag", "knowledge") fails e and e.message.contains("Allow the pair")
    expect desk.dossier("flag") == before

    desk.respell("flag", "knowledge", allowed: ["science"])
    given = desk.dossier("knowledge").rulings[0]
    expect given.number == 2 and given.wording == "عَلَم" and given.guidance == "Print the vowels."
    expect desk.rami.send(late) fails e and e.message.contains("The ruling has changed")
    expect desk.statuses("knowledge") == [:returned] and desk.statuses("science") == [:confirmed]
    expect desk.hala.send(Server.notes.list(desk.book)).map(it => it.term) == ["knowledge"]

    expect desk.respell("knowledge", "flag") fails e and e.message.contains("Allow the pair")
    desk.respell("knowledge", "flag", allowed: ["science"])
    expect desk.dossier("flag").matter.ruling_number == 3 and desk.statuses("flag") == [:returned]
  })
}

test "capitals, spacing and invisible marks make no new ruling" {
  new_name: Name = each("Civil  Society", "civil society\u{200F}")
  play(() => {
    desk = Cast()
    desk.rule("community", "مجتمع")
    desk.ask(desk.rami, "civil society", "مجتمع")
    desk.rule("civil society", "مجتمع", allowed: ["community"])
    desk.confirm(desk.rami, "civil society")
    desk.respell("civil society", new_name)
    after = desk.dossier(new_name)
    expect after.matter.name == new_name and after.matter.ruling_number == 1
    expect after.shares_with.map(it => it.name) == ["community"]
    expect desk.statuses(new_name) == [:confirmed]
  })
}

test "a respelled term with no ruling still has none" {
  play(() => {
    desk = Cast()
    desk.ask(desk.rami, "natoin", "أمة")
    desk.respell("natoin", "nation")
    expect desk.dossier("nation").rulings.is_empty() and desk.statuses("nation") == [:waiting]
  })
}

test "a respelling is refused if it would send back more than the editor was told" {
  play(() => {
    desk = Cast()
    _ = desk.add_term("stat")
    before_ruling = desk.respelling("stat", "state")
    desk.rule("stat", "دولة")
    expect desk.hala.send(before_ruling) fails e and e.message.contains("changed since you saw it")

    before_upholding = desk.respelling("stat", "state")
    desk.ask(desk.rami, "stat", "دولة")
    desk.uphold(desk.rami, "stat")
    expect desk.hala.send(before_upholding) fails e
      and e.message.contains("changed since you saw it")
  })
}

test "the editor is told whose queries go back, and ticks each pair for the name that's typed" {
  play(() => {
    desk = desk_with_a_pair()
    desk.rule("lore", "علم", allowed: ["science", "flag"])
    desk.ask(desk.nour, "flag", "راية")
    tab = desk.hala.open_tab(desk.term_path("flag"))
    tab.click("Respell")
    tab.type("Source term", "")
    expect tab.count(css("dialog .clash")) == 0
    tab.type("Source term", "Flag ")
    expect tab.count(css("dialog .clash")) == 0
      and tab.has_text(css("dialog"), "no query goes back")

    tab.type("Source term", "banner")
    tab.click("Let “banner” and “lore” share it")
    tab.type("Source term", "knowledge")
    expect tab.texts(css("dialog .consequences p")) == [
      "This counts as a new ruling, with the same wording and guidance.",
      "A change sends 1 query back to rami.",
    ]

    for other in ["science", "lore"] {
      expect not tab.is_checked("Let “knowledge” and “{other}” share it")
    }

    tab.click("Let “knowledge” and “science” share it")
    tab.click("Save")
    expect tab.is_visible("“lore” has the same word. Allow the pair, or keep the term's name.")
    tab.click("Let “knowledge” and “lore” share it")
    tab.click("Save")
    expect tab.texts(css("h1")) == ["knowledge"]
    expect tab.texts(css(".sharing a")) == ["science", "lore"]
    expect desk.statuses("knowledge") == [:returned, :waiting]
  })
}

test "Save is stopped once if the term is ruled on while the dialog is open" {
  play(() => {
    desk = Cast()
    desk.ask(desk.rami, "stat", "دولة")
    tab = desk.hala.open_tab(desk.term_path("stat"))
    tab.click("Respell")
    tab.type("Source term", "state")
    desk.rule("stat", "دولة")
    test_tabs.wait(3s)
    tab.click("Save")
    expect tab.has_text(css("dialog"), "has changed since") and desk.statuses("stat") == [:ruled]
    tab.set_network(:lost_reply(1))
    tab.click("Save")
    test_tabs.wait(30s)
    expect desk.dossier("state").matter.ruling_number == 2
  })
}

test "a returned query names what its term was respelled from, and no wording to correct" {
  play(() => {
    desk = desk_with_a_pair()
    desk.respell("flag", "knowledge", allowed: ["science"])
    tab = desk.rami.open_tab("/books/{desk.book}")
    expect tab.texts(css(".respelled")) == ["The term was respelled from “flag”."]
    expect tab.texts(css(".wordings dt")) == ["Proposed", "Now ruled"]

    desk.respell("knowledge", "flag", allowed: ["science"])
    tab.reload()
    expect tab.texts(css(".respelled")) == ["The term was respelled from “knowledge”."]
    tab.click("Confirm flag")
    tab.click("Confirmed (1)")
    expect tab.count(css(".query")) == 1 and tab.count(css(".respelled")) == 0

    desk.respell("flag", "baner", allowed: ["science"])
    desk.respell("baner", "banner", allowed: ["science"])
    tab.visit(desk.term_path("banner"))
    expect tab.texts(css(".respelled"))
      == ["The term was respelled from “flag”, then from “baner”."]
  })
}

test "a correction outlasts a respelling, and a waiting query still waits" {
  had_confirmed = each(true, false)
  play(() => {
    desk = Cast()
    desk.ask(desk.rami, "sovereignity", "حكم")
    desk.rule("sovereignity", "سلطة")
    if had_confirmed { desk.confirm(desk.rami, "sovereignity") }
    desk.rule("sovereignity", "سيادة")
    desk.ask(desk.nour, "sovereignity", "ملك")
    desk.respell("sovereignity", "sovereignty")
    expect desk.statuses("sovereignty") == [:returned, :waiting]

    tab = desk.rami.open_tab("/books/{desk.book}")
    expect tab.texts(css(".respelled")) == ["The term was respelled from “sovereignity”."]
    expect tab.texts(css(".wordings dt")) == ["Proposed", "Was ruled", "Now ruled"]
    expect tab.texts(css(".wordings dd")) == ["حكم", "سلطة", "سيادة"]

    desk.uphold(desk.nour, "sovereignty", reply: "It stands.")
    upheld = desk.dossier("sovereignty").queries[1]
    expect upheld.status is :ruled and upheld.footing.ruling_number == 3
    expect upheld.answer is some(answer)
      and answer.earlier_names.is_empty()
      and answer.replaces.is_empty()

    desk.respell("sovereignty", "state sovereignty")
    later = desk.dossier("state sovereignty").queries[1].answer
    expect later?.reply == "It stands." and later?.replied_under == 3
  })
}

test "the history has each name as it was when the ruling was given" {
  play(() => {
    desk = desk_with_a_pair()
    desk.respell("flag", "banner", allowed: ["science"])
    desk.rule("banner", "راية")
    desk.respell("science", "knowledge")
    tab = desk.rami.open_tab(desk.term_path("banner"))
    expect tab.texts(css(".history small + small")) == [
      "Shared its word with science",
      "The term was then “flag”",
      "Shared its word with science",
    ]

    expect tab.has_text(css(".history"), "Ruling 2 · respelled from “flag”")
  })
}

test "respelling doesn't carry a pair or a confirmation over to another name" {
  play(() => {
    desk = Cast()
    desk.rule("science", "عِلْم")
    for name in ["flag", "state"] { desk.ask(desk.rami, name, "كلمة") }
    desk.rule("flag", "عَلَم", allowed: ["science"])
    desk.rule("state", "دولة")
    for name in ["flag", "state"] { desk.confirm(desk.rami, name) }

    expect desk.respell("flag", "knowledge") fails e and e.message.contains("“science”")
    desk.respell("state", "nation")
    expect desk.rami.send(Server.glossary.list(desk.book)).map(it => "{it.name} {it.standing.name}")
      == ["science settled", "flag settled", "nation to_confirm"]
  })
}

test "a term can be respelled, but not as another term" {
  play(() => {
    desk = Cast()
    desk.rule("sovereinty", "سيادة")
    _ = desk.add_term("state")
    expect desk.respell("sovereinty", "State") fails e
      and e.message == "The glossary already has that term."

    desk.respell("sovereinty", "sovereignty")
    expect desk.dossier("sovereignty").rulings.map(it => it.wording) == ["سيادة", "سيادة"]
  })
}

test "a respelling keeps the forms, and needs a tick for a word in any of them" {
  play(() => {
    desk = Cast()
    desk.rule("authority", "سلطة")
    desk.rule("power", "قوة", allowed: ["authority"], extra: ["قوى", "سُلْطة"])
    expect desk.respell("power", "might") fails e and e.message.contains("“authority” has the same")
    desk.respell("power", "might", allowed: ["authority"])
    expect desk.dossier("might").rulings[0].extra_forms == ["قوى", "سُلْطة"]
  })
}
