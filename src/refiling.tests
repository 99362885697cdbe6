// What becomes of a half-typed ruling when the editor refiles a query.
import test_tabs { BrowserTab, css }
import server/scenarios
import ./cast { Cast, extra_forms_box }
import ./main { play }

with scenarios, test_tabs

const labels: List<Text> = ["Arabic wording", extra_forms_box, "Guidance for translators"]
const typed: List<Text> = ["حُكُومة", "حكومات", "Only for the apparatus."]

fn boxes(tab: BrowserTab) -> List<Text> { labels.map(it => tab.value(it)) }

fn fill_in(tab: BrowserTab) {
  for i, label in labels { tab.type(label, typed[i]) }
}

fn refile(tab: BrowserTab, name: Str) {
  tab.click("Refile the query from rami")
  tab.type("Source term", name)
  tab.press("enter")
}

test "the ruling that was being typed is there after Back, and not in the other term's form" {
  has_another_query = each(true, false)
  play(() => {
    desk = Cast()
    desk.rule("state", "دولة")
    desk.ask(desk.rami, "state", "حالة")
    if has_another_query { desk.ask(desk.nour, "state", "ولاية") }
    tab = desk.hala.open_tab(desk.term_path("state"))
    fill_in(tab)
    refile(tab, "condition")
    expect tab.texts(css("h1")) == ["condition"] and boxes(tab) == ["", "", ""]
    tab.back()
    expect tab.texts(css("h1")) == ["state"] and boxes(tab) == typed

    tab.click("Change the ruling")
    given = desk.dossier("state").rulings[0]
    expect [given.wording] + given.extra_forms + [given.guidance] == typed
    expect desk.statuses("state") == if has_another_query { [:ruled] } else { [] }
    expect desk.statuses("condition") == [:waiting]
  })
}
