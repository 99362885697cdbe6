// Restoring a ruling from a term's screen.
import csv
import test_tabs { BrowserTab, css }
import server/scenarios { kill, start }
import ./cast { Cast }
import ./main { play }
import ./term_page { extra_forms_box, restore }

with scenarios, test_tabs

fn forms_in_force(tab: BrowserTab) -> List<Text> { tab.texts(css(".in-force [lang=ar]")) }

test "the editor is asked first, and the whole team then has the ruling back, after a restart too" {
  play(() => {
    desk = Cast()
    forms: List<Text> = ["دَوْلة", "دُوَل", "ولايـة"]
    desk.rule("state", "دَوْلة", guidance: "Print the vowels.", extra: forms[1..])
    desk.rule("state", "كيان")
    before = desk.dossier("state")
    tab = desk.hala.open_tab(desk.term_path("state"))
    tab.click("Restore ruling 1")
    expect tab.texts(css("dialog [lang=ar]")) == forms
    expect tab.texts(css(".restored p")) == ["Print the vowels."]
    tab.click("Cancel")
    expect forms_in_force(tab) == ["كيان"] and desk.dossier("state") == before

    restore(tab, 1)
    expect forms_in_force(tab) == forms and tab.is_visible("Ruling 1 is restored.")
    expect tab.value("Arabic wording") == "دَوْلة" and tab.value(extra_forms_box) == "دُوَل\nولايـة"
    expect not tab.is_visible("Restore ruling 1")

    kill()
    start([])
    reader = desk.rami.open_tab(desk.term_path("state"))
    expect forms_in_force(reader) == forms
    expect reader.texts(css(".in-force p")) == ["Print the vowels."]
    expect reader.has_text(css(".in-force"), "Ruling 3 · ruling 1 restored by hala · ")
    expect reader.texts(css(".history [lang=ar]")) == ["كيان"] + forms
    expect reader.count(css(".history button")) == 0
    reader.click("Glossary")
    expect reader.texts(css("td [lang=ar]")) == forms and reader.is_visible("Print the vowels.")
    expect csv.rows(desk.rami.get("/books/{desk.book}/glossary.csv").body, ',')[1..]
      == [["state", "دَوْلة", "Print the vowels.", "", "دُوَل\nولايـة"]]

    tab.reload()
    restore(tab, 2)
    expect forms_in_force(tab) == ["كيان"] and tab.count(css(".in-force p")) == 0
    expect tab.has_text(css(".history"), "Ruling 3 · ruling 1 restored by hala")
  })
}

test "the editor's own changes don't stop a restoring, and the term keeps its name" {
  play(() => {
    desk = Cast()
    desk.rule("nation", "أمة")
    tab = desk.hala.open_tab(desk.term_path("nation"))
    tab.type("Arabic wording", "شعب")
    tab.click("Change the ruling")
    tab.click("Respell")
    tab.type("Source term", "the nation")
    tab.click("Save")
    expect tab.is_visible("Restore ruling 1") and not tab.is_visible("Restore ruling 2")
    restore(tab, 1)
    expect forms_in_force(tab) == ["أمة"] and tab.texts(css("h1")) == ["the nation"]
    expect not tab.has_text(css(".in-force"), "respelled")

    restore(tab, 2)
    tab.type("Guidance for translators", "No vowels.")
    tab.click("Change the ruling")
    expect tab.has_text(css(".in-force"), "Ruling 6") and forms_in_force(tab) == ["شعب"]
  })
}

test "a query that waits through a restoring can then be upheld" {
  play(() => {
    desk = Cast()
    desk.rule("power", "قوة")
    desk.rule("power", "سلطة")
    desk.ask(desk.rami, "power", "نفوذ")
    tab = desk.hala.open_tab(desk.term_path("power"))
    restore(tab, 1)
    expect tab.is_visible("Awaiting a ruling")
    expect desk.hala.open_tab("/books/{desk.book}").is_visible("To rule on (1)")

    tab.click("Uphold the ruling for rami")
    tab.click("Uphold it")
    asker = desk.rami.open_tab("/books/{desk.book}")
    expect asker.texts(css(".wordings dt")) == ["Proposed", "Ruled"]
    expect asker.texts(css(".wordings dd")) == ["نفوذ", "قوة"]
    asker.click("Confirm power")
    expect desk.statuses("power") == [:confirmed]
  })
}

test "agreeing is refused after another tab's ruling, whether or not the page has heard of it" {
  (has_heard, is_same_ruling) = (each(false, true), each(false, true))
  play(() => {
    desk = Cast()
    desk.rule("flag", "علم")
    desk.rule("flag", "راية")
    tab = desk.hala.open_tab(desk.term_path("flag"))
    tab.click("Restore ruling 1")
    if not has_heard {
      tab.set_network(:offline)
      tab.click("Restore it")
    }

    if is_same_ruling { desk.restore("flag", 1) } else { desk.rule("flag", "لواء") }
    tab.set_network(:ok)
    test_tabs.wait(5s)
    if has_heard { tab.click("Restore it") }
    expect tab.has_text(css("body"), "The term has changed since you saw it")
    expect tab.count(css("dialog")) == 0 and desk.dossier("flag").rulings.size == 3
    if is_same_ruling { return }

    expect forms_in_force(tab) == ["لواء"]
    restore(tab, 1)
    test_tabs.wait(15s)
    expect forms_in_force(tab) == ["علم"] and not tab.has_text(css("body"), "has changed")
  })
}

test "the editor is shown clashes, near words and whose queries go back, and ticks each pair" {
  play(() => {
    desk = Cast()
    desk.ask(desk.rami, "flag", "علم")
    desk.rule("flag", "عَلَم", extra: ["لواء"])
    desk.rule("flag", "راية")
    desk.rule("science", "عِلْم")
    desk.rule("brigade", "اللواء")
    tab = desk.hala.open_tab(desk.term_path("flag"))
    tab.click("Restore ruling 1")
    expect tab.texts(css("dialog .clash p")) == ["“science” is already عِلْم"]
    expect tab.texts(css("dialog .near p")) == ["Near “brigade”, which is اللواء"]
    expect tab.has_text(css("dialog"), "A change sends 1 query back to rami.")
    tab.click("Let “flag” and “science” share it")
    tab.click("Cancel")

    restore(tab, 1)
    expect tab.has_text(css("dialog"), "“science” already has this word. Allow the pair")
    expect desk.dossier("flag").rulings.size == 2
    tab.click("Let “flag” and “science” share it")
    tab.set_network(:lost_reply(1))
    tab.click("Restore it")
    test_tabs.wait(30s)
    expect forms_in_force(tab)[..2] == ["عَلَم", "لواء"]
      and tab.texts(css(".sharing a")) == ["science"]
    expect desk.dossier("flag").rulings.size == 3 and tab.count(css("dialog")) == 0
  })
}

test "the history names who restored a ruling and when, and who first gave it" {
  play(() => {
    desk = Cast()
    desk.rule("freedom", "حرية")
    desk.rule("freedom", "تحرر")
    path = desk.term_path("freedom")
    test_tabs.wait(3h)
    desk.hand_over_to("nour")
    restore(desk.nour.open_tab(path), 1)
    test_tabs.wait(1h)
    tab = desk.rami.open_tab(path)
    expect tab.texts(css(".dossier small")) == [
      "Ruling 3 · ruling 1 restored by nour · 1 hour ago",
      "Ruling 2 · hala · 4 hours ago",
      "Ruling 1 · hala · 4 hours ago",
    ]
  })
}
