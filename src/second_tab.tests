// What the ruling form does when the ruling is changed somewhere else.
import test_tabs { BrowserTab, css }
import server/scenarios
import ./cast { Cast }
import ./main { play }

with scenarios, test_tabs

fn boxes(tab: BrowserTab) -> (Text, Text) {
  (tab.value("Arabic wording"), tab.value("Guidance for translators"))
}

fn in_force(desk: Cast) -> (Int, Text, Text) {
  given = desk.dossier("state").rulings[0]
  (given.number, given.wording, given.guidance)
}

fn is_warned(tab: BrowserTab) -> Bool { tab.has_text(css("aside"), "has changed since you") }

test "guidance that's typed in a second tab doesn't bring back old wording" {
  play(() => {
    desk = Cast()
    desk.rule("state", "ولاية")
    (first, second) =
      (desk.hala.open_tab(desk.term_path("state")), desk.hala.open_tab(desk.term_path("state")))
    first.type("Arabic wording", "دولة")
    first.click("Change the ruling")
    test_tabs.wait(3s)
    expect second.texts(css(".headword")) == ["دولة"]
    expect boxes(second) == ("دولة", "")

    second.type("Guidance for translators", "No vowels.")
    second.click("Change the ruling")
    expect in_force(desk) == (3, "دولة", "No vowels.")
  })
}

test "wording that was typed before the change stays, and its first save is stopped" {
  play(() => {
    desk = Cast()
    desk.rule("state", "ولاية")
    tab = desk.hala.open_tab(desk.term_path("state"))
    tab.type("Arabic wording", "حكومة")
    desk.rule("state", "دولة", guidance: "No vowels.")
    test_tabs.wait(3s)
    tab.click("Change the ruling")
    expect is_warned(tab) and in_force(desk) == (2, "دولة", "No vowels.")
    tab.click("Change the ruling")
    expect in_force(desk) == (3, "حكومة", "No vowels.")
  })
}
