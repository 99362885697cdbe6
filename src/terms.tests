import test_tabs { css }
import server/scenarios
import ./cast { Cast }
import ./main { play }

with scenarios, test_tabs

test "a ruling from a screen that's out of date is refused" {
  play(() => {
    desk = Cast()
    late = desk.ruling("state", "ولاية")
    desk.rule("state", "دولة")
    expect desk.hala.send(late) fails e and e.message.contains("changed since you saw it")
    expect desk.dossier("state").rulings.map(it => it.wording) == ["دولة"]
  })
}

test "wording is compared with every term but its own" {
  play(() => {
    desk = Cast()
    desk.rule("science", "عِلْم")
    no_rivals = Rivals { clashes: [], near: [] }
    expect desk.rami.send(Server.terms.rivals(desk.book, "flag", ["عـلم"])).clashes
        .map(it => it.name)
      == ["science"]
    expect desk.rami.send(Server.terms.rivals(desk.book, "Science", ["عـلم"])) == no_rivals
    expect desk.rami.send(Server.terms.rivals(desk.book, "", [""])) == no_rivals
    expect desk.rami.send(Server.terms.rivals(desk.book, "a".repeat(9_000), ["ع".repeat(9_000)]))
      == no_rivals
  })
}

test "a changed ruling goes into the history, once, even if the reply is lost" {
  play(() => {
    desk = Cast()
    desk.rule("state", "حالة")
    desk.rule("state", "ولاية")
    tab = desk.hala.open_tab(desk.term_path("state"))
    tab.type("Arabic wording", "دولة")
    tab.set_network(:lost_reply(1))
    tab.click("Change the ruling")
    test_tabs.wait(30s)
    expect tab.texts(css(".headword")) == ["دولة"]
    expect tab.has_text(css(".in-force"), "Ruling 3")
    expect tab.texts(css(".history [lang=ar]")) == ["ولاية", "حالة"]
  })
}
