// Rulings that have more forms than their wording.
import test_tabs { css }
import server/scenarios
import ./cast { Cast }
import ./main { play }
import ./term_page { extra_forms_box }

with scenarios, test_tabs

test "a blank form is left out, and two of one term's forms may be one word" {
  play(() => {
    desk = Cast()
    desk.rule("lion", "أَسَد", extra: ["", "أُسْد", " \u{200F}"])
    expect desk.dossier("lion").rulings.map(it => (it.wording, it.extra_forms))
      == [("أَسَد", ["أُسْد"])]
    expect desk.flags("lion", "أُسْد") == [] and desk.flags("cat", "أسد") == ["lion: أَسَد أُسْد"]

    five: List<Text> = ["ليث", " سبع ", "", "ضرغام", "هزبر", "ع".repeat(120)]
    desk.rule("lion", "أَسَد", extra: five)
    expect desk.dossier("lion").rulings[0].extra_forms == five.filter(it => it != "")
  })
}

test "a repeat, a sixth extra form, or one that isn't a wording is refused" {
  (lines, reason) = each(
    ("أَسَد", "the same form twice"),
    ("ليث\nسبع\nليث", "the same form twice"),
    ("ليث\nسبع\nضرغام\nهزبر\nغضنفر\nقسورة", "up to 5 extra forms"),
    ("lions", "Enter Arabic wording"),
    ("ع".repeat(121)[..], "Enter Arabic wording"),
  )

  play(() => {
    desk = Cast()
    expect desk.rule("lion", "أَسَد", extra: [lines]) fails e and e.message.contains(reason)
    expect desk.dossier("lion").rulings.is_empty()
  })
}

test "adding, changing, reordering or dropping forms is a new ruling, and repeating them isn't" {
  play(() => {
    desk = Cast()
    desk.ask(desk.rami, "state", "دولة")
    desk.rule("state", "دولة", extra: ["دول"])
    changes: List<List<Text>> = [["دول", "ولاية"], ["دُوَل", "ولاية"], ["ولاية", "دُوَل"], []]
    for extra in changes {
      desk.confirm(desk.rami, "state")
      desk.rule("state", "دولة", extra: extra)
      expect desk.statuses("state") == [:returned]
      expect desk.rule("state", "دولة", extra: extra + [""]) fails e
        and e.message == "That's the ruling already."
    }
  })
}

test "the box says why its forms are refused, and saves them as they're typed" {
  play(() => {
    desk = Cast()
    _ = desk.add_term("lion")
    tab = desk.hala.open_tab(desk.term_path("lion"))
    tab.type("Arabic wording", "أَسَد")
    tab.type(extra_forms_box, "lions")
    tab.click("Give the ruling")
    expect tab.texts(css("aside .field-error"))
      == ["Enter Arabic wording on each line, of up to 120 characters."]

    tab.type(extra_forms_box, "أُسْد \n\nليث\n")
    expect tab.count(css(".clash")) == 0
    tab.click("Give the ruling")
    expect desk.dossier("lion").rulings.map(it => it.extra_forms) == [["أُسْد ", "ليث"]]
    expect tab.value(extra_forms_box) == "أُسْد \nليث"
  })
}

test "wherever a ruling is shown, so are its forms, in order" {
  play(() => {
    desk = Cast()
    desk.ask(desk.rami, "state", "حكومة")
    desk.rule("state", "دولة", extra: ["ولاية", "دول"])
    desk.rule("state", "دولة", guidance: "No vowels.", extra: ["ولاية", "دول"])
    tab = desk.rami.open_tab(desk.term_path("state"))
    expect tab.texts(css(".in-force [lang=ar]")) == ["دولة", "ولاية", "دول"]
    expect tab.texts(css(".history [lang=ar]")) == ["دولة", "ولاية", "دول"]
    expect tab.texts(css(".ruled [lang=ar]")) == ["دولة", "ولاية", "دول"]
    tab.click("Glossary")
    expect tab.texts(css("tbody [lang=ar]")) == ["دولة", "ولاية", "دول"]
    tab.click("Ask")
    tab.type("Source term", "state")
    expect tab.texts(css("[role=option] [lang=ar]")) == ["دولة", "ولاية", "دول"]
    expect tab.texts(css(".known [lang=ar]")) == ["دولة", "ولاية", "دول"]
  })
}
