// What becomes of a half-typed ruling when the editor refiles a query.
import test_tabs { BrowserTab, css }
import server/scenarios
import ./cast { Cast, extra_forms_box }
import ./main { play }
import ./term { Remark }

with scenarios, test_tabs

const labels: List<Text> = ["Arabic wording", extra_forms_box, "Guidance for translators"]
const typed: List<Text> = ["حُكُومة", "حكومات", "Only for the apparatus."]

fn boxes(tab: BrowserTab) -> List<Text> { labels.map(it => tab.value(it)) }

fn fill_in(tab: BrowserTab) {
  for i, label in labels { tab.type(label, typed[i]) }
}

fn refile(tab: BrowserTab, name: Str) {
  tab.click("Refile the query from rami")
  tab.type("Source term", name)
  tab.press("enter")
}

test "the ruling that was being typed is there after Back, and not in the other term's form" {
  has_another_query = each(true, false)
  play(() => {
    desk = Cast()
    desk.rule("state", "دولة")
    desk.ask(desk.rami, "state", "حالة")
    if has_another_query { desk.ask(desk.nour, "state", "ولاية") }
    tab = desk.hala.open_tab(desk.term_path("state"))
    fill_in(tab)
    refile(tab, "condition")
    expect tab.texts(css("h1")) == ["condition"] and boxes(tab) == ["", "", ""]
    tab.back()
    expect tab.texts(css("h1")) == ["state"] and boxes(tab) == typed

    tab.click("Change the ruling")
    expect desk.in_force("state") == (2, typed[..2], typed[2])
    expect desk.statuses("state") == if has_another_query { [:ruled] } else { [] }
    expect desk.statuses("condition") == [:waiting]
  })
}

type WayOut = link | refiling
type WayBack = back | reload_and_back | link
type Meanwhile = nothing | query | ruling

// Stet quotes the text in a notice where it doesn't put it back.
test "typing is never lost by leaving the term, and never comes back over a later ruling" {
  (way_out, way_back, meanwhile) = (each(WayOut.all), each(WayBack.all), each(Meanwhile.all))
  set_time_limit(5m)
  play(() => {
    desk = Cast()
    desk.rule("state", "كيان")
    desk.rule("condition", "دولة")
    tab = desk.hala.open_tab(desk.term_path("state"))
    tab.type("Arabic wording", "دولة")
    tab.click("Let “state” and “condition” share it")
    tab.click("Change the ruling")
    desk.ask(desk.rami, "state", "حالة")
    test_tabs.wait(20s)

    // The guidance is left alone, so a ruling that changes only that touches none of their text.
    for i in 0..2 { tab.type(labels[i], typed[i]) }
    match way_out {
      :link => tab.click("condition")
      :refiling => refile(tab, "condition")
    }

    expect tab.texts(css("h1")) == ["condition"] and boxes(tab) == ["دولة", "", ""]
    guidance: Remark = if meanwhile is :ruling { "No vowels." } else { "" }
    match meanwhile {
      :nothing => {}
      :query => desk.ask(desk.nour, "state", "ولاية")
      :ruling => desk.rule("state", "دولة", guidance: guidance)
    }

    test_tabs.wait(3s)
    if way_back is :reload_and_back { tab.reload() }
    if way_back is :link { tab.click("state") } else { tab.back() }
    test_tabs.wait(3s)
    if way_back is :link or meanwhile is :ruling {
      expect boxes(tab) == ["دولة", "", Text(guidance)]
      expect typed[..2].all(it => tab.screen().contains(it))
    } else {
      expect boxes(tab) == typed[..2] + [""]
    }
  })
}

test "a tick doesn't come back for other names or words, and the typing isn't lost with it" {
  change = each("its name", "their name", "their words")
  play(() => {
    desk = Cast()
    desk.rule("government", "حكومة")
    desk.ask(desk.rami, "state", "حالة")
    tab = desk.hala.open_tab(desk.term_path("state"))
    fill_in(tab)
    tab.click("Let “state” and “government” share it")
    refile(tab, "condition")
    match change {
      "its name" => desk.respell("state", "polity")
      "their name" => desk.respell("government", "cabinet")
      else => desk.rule("government", "حكومة", extra: ["حكومات"])
    }

    tab.back()
    test_tabs.wait(3s)
    expect tab.count(css(".clash input:checked")) == 0 and tab.screen().contains(typed[2])
  })
}
