// What the editor sees and does, through the page.
import test_tabs { css }
import server/scenarios
import ./cast { Cast }
import ./main { play }

with scenarios, test_tabs

test "the editor is warned of a clash, and has to allow the pair" {
  play(() => {
    desk = Cast()
    desk.rule("science", "عِلْم")
    tab = desk.hala.open_tab("/books/{desk.book}/glossary")
    tab.click("Add a term")
    tab.type("Source term", "flag")
    tab.click("Go on to the ruling")
    tab.type("Arabic wording", "راية")
    expect tab.count(css(".clash")) == 0

    tab.type("Arabic wording", "عَـلَم")
    expect tab.texts(css(".clash p")) == ["“science” is already عِلْم"]
    tab.click("Give the ruling")
    expect tab.is_visible(
      "“science” already has this word. Allow the pair, or choose other wording."
    )

    tab.click("Let “flag” and “science” share it")
    tab.click("Give the ruling")
    expect tab.texts(css(".headword")) == ["عَـلَم"]
    expect tab.texts(css(".sharing")) == ["Allowed to share its word with science"]
    expect tab.count(css(".clash")) == 0

    tab.click("science")
    expect tab.texts(css(".sharing")) == ["Allowed to share its word with flag"]
  })
}

test "a changed ruling goes into the history, once, even if the reply is lost" {
  play(() => {
    desk = Cast()
    desk.rule("state", "حالة")
    desk.rule("state", "ولاية")
    tab = desk.hala.open_tab(desk.term_path("state"))
    tab.type("Arabic wording", "دولة")
    tab.set_network(:lost_reply(1))
    tab.click("Change the ruling")
    test_tabs.wait(30s)
    expect tab.texts(css(".headword")) == ["دولة"]
    expect tab.has_text(css(".in-force"), "Ruling 3")
    expect tab.texts(css(".history [lang=ar]")) == ["ولاية", "حالة"]
  })
}

test "the glossary is in order, and is searched without marks or stretching" {
  play(() => {
    desk = Cast()
    desk.rule("state", "دولة")
    desk.rule("science", "عِلْم")
    desk.rule("flag", "عَـلَم", allowed: ["science"])
    _ = desk.add_term("nation")
    tab = desk.rami.open_tab("/books/{desk.book}/glossary")
    expect tab.is_visible("4 terms, 3 with a ruling")
    expect tab.texts(css("tbody .term")) == ["flag", "nation", "science", "state"]
    expect tab.texts(css("tbody tr > :nth-child(2)")) == ["عَـلَم", "", "عِلْم", "دولة"]
    expect tab.texts(css("tbody tr > :nth-child(4)")) == ["science", "", "flag", ""]

    for typed in ["علم", "عُلم", "علـــم"] {
      tab.type(css("input[type=search]"), typed)
      test_tabs.wait(1s)
      expect tab.texts(css("tbody .term")) == ["flag", "science"]
    }
  })
}

test "the editor respells a term, and removes it" {
  play(() => {
    desk = Cast()
    _ = desk.add_term("stat")
    tab = desk.hala.open_tab(desk.term_path("stat"))
    tab.click("Respell")
    tab.type("Source term", "state")
    tab.click("Save")
    expect tab.texts(css("h1")) == ["state"]
    tab.click("Remove")
    tab.click("Remove it")
    expect tab.is_visible("0 terms, 0 with a ruling")
  })
}

test "the editor takes up a proposal, and is told whose queries a change sends back" {
  play(() => {
    desk = Cast()
    desk.ask(desk.rami, "state", "ولاية")
    desk.ask(desk.rami, "state", "حكومة")
    desk.rule("state", "ولاية")
    desk.ask(desk.nour, "state", "دَوْلة")
    tab = desk.hala.open_tab(desk.term_path("state"))
    expect tab.texts(css(".proposals button")) == ["دَوْلة"]
    expect tab.texts(css(".consequences p"))
      == ["This answers 1 waiting query.", "A change sends 2 queries back to rami."]
    tab.click("Use دَوْلة")
    tab.click("Change the ruling")
    expect tab.texts(css(".headword")) == ["دَوْلة"]
    expect tab.texts(css(".query .badge"))
      == ["Correction to confirm", "Correction to confirm", "Ruling to confirm"]
  })
}

test "the editor refiles a misspelled query, and upholds the ruling for it" {
  play(() => {
    desk = Cast()
    desk.rule("state", "دولة")
    desk.ask(desk.rami, "stat", "ولاية")
    tab = desk.hala.open_tab(desk.term_path("stat"))
    tab.click("Refile the query from rami")
    tab.type("Source term", "state")
    tab.press("enter")
    expect tab.texts(css("h1")) == ["state"]

    tab.click("Uphold the ruling for rami")
    tab.type("Your reply (optional)", "It suits this too.")
    tab.click("Uphold it")
    expect tab.is_visible("The editor's reply: It suits this too.")
    expect desk.statuses("state") == [:ruled] and tab.has_text(css(".in-force"), "Ruling 1")
  })
}

test "a tick covers only its own pair, if a third term takes the word meanwhile" {
  play(() => {
    desk = Cast()
    desk.rule("science", "عِلْم")
    _ = desk.add_term("flag")
    tab = desk.hala.open_tab(desk.term_path("flag"))
    tab.type("Arabic wording", "عَلَم")
    tab.type("Guidance for translators", "Print the vowels.")
    tab.click("Let “flag” and “science” share it")
    desk.rule("knowledge", "علم", allowed: ["science"])
    test_tabs.wait(3s)
    tab.click("Give the ruling")
    expect desk.dossier("flag").rulings.is_empty()

    tab.click("Let “flag” and “knowledge” share it")
    tab.click("Give the ruling")
    expect tab.texts(css(".sharing a")) == ["science", "knowledge"]
    expect tab.has_text(css(".in-force"), "Print the vowels.")
  })
}

test "a tick is cleared if either of its terms takes another name" {
  (name, new_name, pair, stays) = each(
    ("flag", "banner", "“banner” and “science”", false),
    ("science", "knowledge", "“flag” and “knowledge”", false),
    ("science", "Science", "“flag” and “Science”", true),
  )

  play(() => {
    desk = Cast()
    desk.rule("science", "عِلْم")
    _ = desk.add_term("flag")
    tab = desk.hala.open_tab(desk.term_path("flag"))
    tab.type("Arabic wording", "عَلَم")
    tab.click("Let “flag” and “science” share it")
    desk.respell(name, new_name)
    test_tabs.wait(3s)
    expect tab.is_checked("Let {pair} share it") == stays
  })
}

test "a tick is cleared if the pair meets on another word" {
  play(() => {
    desk = Cast()
    desk.rule("science", "عِلْم")
    _ = desk.add_term("flag")
    tab = desk.hala.open_tab(desk.term_path("flag"))
    tab.type("Arabic wording", "عَلَم")
    tab.click("Let “flag” and “science” share it")
    desk.rule("science", "راية")
    tab.type("Arabic wording", "راية")
    expect tab.texts(css(".clash p")) == ["“science” is already راية"]
    expect not tab.is_checked("Let “flag” and “science” share it")
  })
}
