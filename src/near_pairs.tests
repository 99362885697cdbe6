import test_tabs { css }
import server/scenarios
import ./cast { Cast, extra_forms_box }
import ./main { play }

with scenarios, test_tabs

test "a near proposal is warned of as it's typed and while it waits, and can be sent" {
  play(() => {
    desk = Cast()
    desk.rule("state", "دولة", extra: ["ولاية"])
    tab = desk.rami.open_tab("/books/{desk.book}/ask?term=polity")
    tab.type("The sentence", "The polity endures.")
    tab.type("Your proposal", "دَوْلة")
    expect tab.count(css(".clash")) == 1 and tab.count(css(".near")) == 0
    tab.type("Your proposal", "الدولة")
    expect tab.count(css(".clash")) == 0
    expect tab.texts(css(".near p")) == ["Near “state”, which is دولة"]

    tab.click("Send to the editor")
    expect tab.texts(css(".query .near p")) == ["Near “state”, which is دولة"]
    desk.rule("polity", "كيان")
    tab.reload()
    expect tab.count(css(".query")) == 1 and tab.count(css(".near")) == 0
  })
}

test "a near ruling is warned of in any form, and needs no tick" {
  play(() => {
    desk = Cast()
    desk.rule("state", "دولة", extra: ["ولاية"])
    desk.rule("polity", "كيان")
    tab = desk.hala.open_tab(desk.term_path("polity"))
    tab.type(extra_forms_box, "الكيان")
    expect tab.count(css(".near")) == 0
    tab.type(extra_forms_box, "الكيان\nالولايه")
    expect tab.texts(css(".near p")) == ["Near “state”, which is ولاية"]
    tab.click("Change the ruling")
    expect tab.texts(css(".in-force [lang=ar]")) == ["كيان", "الكيان", "الولايه"]
  })
}
