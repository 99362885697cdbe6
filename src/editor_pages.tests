// What the editor sees and does, through the page.
import test_tabs { css }
import server/scenarios
import ./cast { Cast }
import ./main { play }

with scenarios, test_tabs

test "a changed ruling goes into the history, once, even if the reply is lost" {
  play(() => {
    desk = Cast()
    desk.rule("state", "حالة")
    desk.rule("state", "ولاية")
    tab = desk.hala.open_tab(desk.term_path("state"))
    tab.type("Arabic wording", "دولة")
    tab.set_network(:lost_reply(1))
    tab.click("Change the ruling")
    test_tabs.wait(30s)
    expect tab.texts(css(".headword")) == ["دولة"]
    expect tab.has_text(css(".in-force"), "Ruling 3")
    expect tab.texts(css(".history [lang=ar]")) == ["ولاية", "حالة"]
  })
}

test "the glossary is in order, and is searched without marks or stretching" {
  play(() => {
    desk = Cast()
    desk.rule("state", "دولة")
    desk.rule("science", "عِلْم")
    desk.rule("flag", "عَـلَم", allowed: ["science"])
    _ = desk.add_term("nation")
    tab = desk.rami.open_tab("/books/{desk.book}/glossary")
    expect tab.is_visible("4 terms, 3 with a ruling")
    expect tab.texts(css("tbody .term")) == ["flag", "nation", "science", "state"]
    expect tab.texts(css("tbody tr > :nth-child(2)")) == ["عَـلَم", "", "عِلْم", "دولة"]
    expect tab.texts(css("tbody tr > :nth-child(4)")) == ["science", "", "flag", ""]

    for typed in ["علم", "عُلم", "علـــم"] {
      tab.type(css("input[type=search]"), typed)
      test_tabs.wait(1s)
      expect tab.texts(css("tbody .term")) == ["flag", "science"]
    }
  })
}

test "the editor respells a term, and removes it" {
  play(() => {
    desk = Cast()
    _ = desk.add_term("stat")
    tab = desk.hala.open_tab(desk.term_path("stat"))
    tab.click("Respell")
    tab.type("Source term", "state")
    tab.click("Save")
    expect tab.texts(css("h1")) == ["state"]
    tab.click("Remove")
    tab.click("Remove it")
    expect tab.is_visible("0 terms, 0 with a ruling")
  })
}

test "the editor refiles a misspelled query, and upholds the ruling for it" {
  play(() => {
    desk = Cast()
    desk.rule("state", "دولة")
    desk.ask(desk.rami, "stat", "ولاية")
    tab = desk.hala.open_tab(desk.term_path("stat"))
    tab.click("Refile the query from rami")
    tab.type("Source term", "state")
    tab.press("enter")
    expect tab.texts(css("h1")) == ["state"]

    tab.click("Uphold the ruling for rami")
    tab.type("Your reply (optional)", "It suits this too.")
    tab.click("Uphold it")
    expect tab.is_visible("The editor's reply: It suits this too.")
    expect desk.statuses("state") == [:ruled] and tab.has_text(css(".in-force"), "Ruling 1")
  })
}
