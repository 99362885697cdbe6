import test_tabs { css }
import server/scenarios
import ./cast { Cast }
import ./main { play }
import ./team

with scenarios, test_tabs

// Rami has one query confirmed, one returned, one ruled and one waiting, which clashes. Nour has
// one returned and three waiting.
fn busy_desk() -> Cast {
  desk = Cast()
  desk.ask(desk.rami, "science", "علم")
  desk.rule("science", "عِلْم")
  desk.confirm(desk.rami, "science")
  desk.ask(desk.rami, "state", "ولاية")
  desk.ask(desk.nour, "state", "دولة")
  desk.rule("state", "ولاية")
  desk.rule("state", "دولة")
  desk.ask(desk.rami, "nation", "دولة")
  desk.rule("nation", "أمة")
  desk.ask(desk.rami, "flag", "عَلَم")
  desk.ask(desk.nour, "empire", "إمبراطورية")
  desk.ask(desk.nour, "province", "ولاية")
  desk.ask(desk.nour, "nation", "أمّة")
  desk
}

test "the editor's desk has everyone's queries, and counts the clashes" {
  play(() => {
    tab = busy_desk().hala.open_tab("/")
    expect tab.texts(css(".book .badge")) == ["4 to rule on"]
    tab.click("The Long Nation")
    expect tab.texts(css("nav .badge")) == ["4"]
    expect tab.texts(css("[role=tab]"))
      == ["To rule on (4)", "With translators (3)", "Confirmed (1)", "Near pairs (0)"]
    expect tab.texts(css(".attention")) == ["1 proposal lands on a word that another term has."]
    expect tab.texts(css(".query h3")) == ["flag", "empire", "province", "nation"]
    tab.click("With translators (3)")
    expect tab.texts(css(".query h3")) == ["state", "state", "nation"]
    expect tab.count(css(".query button")) == 0
  })
}

test "a translator's desk has their own queries, and a correction arrives by itself" {
  play(() => {
    desk = busy_desk()
    tab = desk.rami.open_tab("/books/{desk.book}")
    expect tab.texts(css("[role=tab]"))
      == ["To confirm (2)", "With the editor (1)", "Confirmed (1)"]
    expect tab.has_text(css(".attention"), "1 query has come back")
    tab.click("Confirm state")
    expect tab.texts(css(".query h3")) == ["nation"] and tab.count(css(".attention")) == 0

    desk.rule("science", "معرفة")
    test_tabs.wait(3s)
    expect tab.texts(css(".query h3")) == ["science", "nation"]
    expect tab.texts(css("nav .badge")) == ["2"]
  })
}

test "the glossary says how each term stands, and doesn't wait for someone who has left" {
  play(() => {
    desk = busy_desk()
    desk.confirm(desk.rami, "state")
    _ = desk.add_term("tribe")
    tab = desk.hala.open_tab("/books/{desk.book}/glossary")
    expect tab.texts(css("tbody .term"))[3..] == ["province", "science", "state", "tribe"]
    expect tab.texts(css("tbody .status"))
      == ["Queried", "Queried", "Queried", "Queried", "Settled", "To confirm", "No ruling"]

    desk.take_off("nour")
    tab.reload()
    expect tab.texts(css("tbody .status"))[5] == "Settled"
    desk.hala.send(Server.team.add(desk.book, "nour@example.com"))
    expect desk.nour.send(Server.desk.open(desk.book, none, 1)).counts.returned == 1
  })
}

test "a tray's second page starts where its first one ends" {
  play(() => {
    desk = Cast()
    tab = desk.hala.open_tab("/books/{desk.book}")
    expect tab.is_visible("No query is waiting for you.")
    for number in 1..=22 { desk.ask(desk.rami, "term {number}", "كلمة") }
    tab.reload()
    expect tab.texts(css(".query h3")).last() == "term 20"
    tab.visit("/books/{desk.book}?page=9")
    expect tab.texts(css(".query h3")) == ["term 21", "term 22"]
  })
}

test "a proposal isn't flagged against a term that it's allowed to share with" {
  play(() => {
    desk = Cast()
    desk.rule("science", "عِلْم")
    desk.rule("flag", "عَلَم", allowed: ["science"])
    desk.ask(desk.rami, "flag", "علم")
    desk.ask(desk.rami, "knowledge", "علم")
    tab = desk.hala.open_tab("/books/{desk.book}")
    expect tab.has_text(css(".attention"), "1 proposal lands")
    expect tab.texts(css(".clash p")) == ["“science” is already عِلْم", "“flag” is already عَلَم"]
  })
}
