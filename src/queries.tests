import test_tabs { css }
import server/scenarios { kill, start }
import ./cast { Cast }
import ./main { play }

with scenarios, test_tabs

test "a changed ruling goes back to everyone who asked about that term, and to nobody else" {
  play(() => {
    desk = Cast()
    desk.ask(desk.rami, "state", "ولاية")
    desk.ask(desk.nour, "State", "دولة")
    desk.ask(desk.nour, "nation", "أمة")
    desk.rule("state", "ولاية")
    desk.rule("nation", "أمة")
    desk.confirm(desk.rami, "state")
    desk.confirm(desk.nour, "nation")
    expect desk.statuses("state") == [:confirmed, :ruled]

    desk.rule("state", "دولة")
    kill()
    start([])
    expect desk.statuses("state") == [:returned, :returned]
    expect desk.statuses("nation") == [:confirmed]
    desk.confirm(desk.nour, "state")
    expect desk.statuses("state") == [:returned, :confirmed]
  })
}

test "a confirmation doesn't count again when the wording changes back" {
  play(() => {
    desk = Cast()
    desk.ask(desk.rami, "state", "دولة")
    desk.rule("state", "دولة")
    of_the_first = desk.confirming(desk.rami, "state")
    desk.rami.send(of_the_first)
    desk.rule("state", "ولاية")
    desk.rule("state", "دولة")
    expect desk.rami.send(of_the_first) fails e and e.message.contains("The ruling has changed")
    expect desk.statuses("state") == [:returned]
  })
}

test "a new vowel mark, or new guidance, is a change too" {
  play(() => {
    desk = Cast()
    desk.ask(desk.rami, "state", "دولة")
    desk.rule("state", "دولة")
    desk.confirm(desk.rami, "state")
    desk.rule("state", "دَولة")
    expect desk.statuses("state") == [:returned]
    desk.confirm(desk.rami, "state")
    desk.rule("state", "دَولة", guidance: "Only for a country.")
    expect desk.statuses("state") == [:returned]
  })
}

test "a ruling doesn't answer a query that the editor hasn't seen" {
  play(() => {
    desk = Cast()
    desk.ask(desk.rami, "state", "دولة")
    late = desk.ruling("state", "دولة")
    desk.ask(desk.nour, "state", "حالة")
    expect desk.hala.send(late) fails e and e.message.contains("changed since you saw it")
  })
}

test "upholding a ruling answers one query, which a later change still sends back" {
  play(() => {
    desk = Cast()
    desk.ask(desk.rami, "state", "دولة")
    too_soon = desk.upholding(desk.rami, "state")
    expect desk.hala.send(too_soon) fails e and e.message == "This term has no ruling to uphold."
    desk.rule("state", "دولة")
    desk.confirm(desk.rami, "state")

    desk.ask(desk.nour, "state", "ولاية")
    expect desk.confirm(desk.nour, "state") fails e and e.message.contains("hasn't answered")
    desk.uphold(desk.nour, "state", reply: "It stands.")
    expect desk.statuses("state") == [:confirmed, :ruled]

    desk.rule("state", "ولاية")
    expect desk.statuses("state") == [:returned, :returned]
    expect desk.dossier("state").queries[1].answer?.reply == "It stands."
  })
}

test "a query can be refiled or withdrawn only while it waits" {
  play(() => {
    desk = Cast()
    desk.rule("state", "دولة")
    desk.ask(desk.rami, "stat", "دولة")
    removing = Server.glossary.remove(desk.book, desk.term_id("stat"), Seen.of("stat"))
    expect desk.hala.send(removing) fails e and e.message.contains("Someone has asked")
    _ = desk.hala.send(Server.queries.refile(desk.book, desk.seen(desk.rami, "stat"), "state"))
    expect desk.statuses("stat").is_empty() and desk.statuses("state") == [:waiting]

    desk.rule("state", "دَولة")
    seen = desk.seen(desk.rami, "state")
    expect desk.hala.send(Server.queries.refile(desk.book, seen, "stat")) fails e
      and e.message.contains("answered already")
    expect desk.rami.send(Server.queries.withdraw(desk.book, seen.value.query_id)) fails e
      and e.message.contains("answered already")
  })
}

test "nobody withdraws or confirms for someone else, and the editor doesn't ask" {
  play(() => {
    desk = Cast()
    desk.ask(desk.rami, "state", "دولة")
    withdrawing = Server.queries.withdraw(desk.book, desk.seen(desk.rami, "state").value.query_id)
    for other in [desk.nour, desk.hala] {
      expect other.send(withdrawing) fails e and e.kind is :forbidden
    }

    desk.rule("state", "دولة")
    confirming = desk.confirming(desk.rami, "state")
    for other in [desk.nour, desk.hala] {
      expect other.send(confirming) fails e and e.kind is :forbidden
    }

    expect desk.ask(desk.hala, "state", "دولة") fails e and e.kind is :forbidden
  })
}

test "the editor refiles a misspelled query, and upholds the ruling for it" {
  play(() => {
    desk = Cast()
    desk.rule("state", "دولة")
    desk.ask(desk.rami, "stat", "ولاية")
    tab = desk.hala.open_tab(desk.term_path("stat"))
    tab.click("Refile the query from rami")
    tab.type("Source term", "state")
    tab.press("enter")
    expect tab.texts(css("h1")) == ["state"]

    tab.click("Uphold the ruling for rami")
    tab.type("Your reply (optional)", "It suits this too.")
    tab.click("Uphold it")
    expect tab.is_visible("The editor's reply: It suits this too.")
    expect desk.statuses("state") == [:ruled] and tab.has_text(css(".in-force"), "Ruling 1")
  })
}

test "Confirm is stopped once if the ruling has changed under the translator's eyes" {
  play(() => {
    desk = Cast()
    desk.ask(desk.rami, "state", "ولاية")
    desk.rule("state", "ولاية")
    tab = desk.rami.open_tab(desk.term_path("state"))
    desk.rule("state", "دولة")
    test_tabs.wait(3s)
    tab.click("Confirm state")
    expect tab.has_text(css("body"), "has changed since")
    expect desk.statuses("state") == [:returned]
    tab.click("Confirm state")
    expect desk.statuses("state") == [:confirmed]
  })
}
