// Rulings that have more forms than their wording.
import calls { Seen }
import test_tabs { css }
import server/scenarios
import ./cast { Cast }
import ./main { play }
import ./ruling { Decision }
import ./term_page { extra_forms_box }
import ./terms

with scenarios, test_tabs

test "a blank form is left out, and two of one term's forms may be one word" {
  play(() => {
    desk = Cast()
    desk.rule("lion", "أَسَد", extra: ["", "أُسْد", " \u{200F}"])
    expect desk.dossier("lion").rulings.map(it => (it.wording, it.extra_forms))
      == [("أَسَد", ["أُسْد"])]
    expect desk.flags("lion", "أُسْد") == [] and desk.flags("cat", "أسد") == ["lion: أَسَد أُسْد"]

    five: List<Text> = ["ليث", " سبع ", "", "ضرغام", "هزبر", "ع".repeat(120)]
    desk.rule("lion", "أَسَد", extra: five)
    expect desk.dossier("lion").rulings[0].extra_forms == five.filter(it => it != "")
  })
}

test "a repeat, a sixth extra form, or one that isn't a wording is refused" {
  (lines, reason) = each(
    ("أَسَد", "the same form twice"),
    ("ليث\nسبع\nليث", "the same form twice"),
    ("ليث\nسبع\nضرغام\nهزبر\nغضنفر\nقسورة", "up to 5 extra forms"),
    ("lions", "Enter Arabic wording"),
    ("ع".repeat(121)[..], "Enter Arabic wording"),
  )

  play(() => {
    desk = Cast()
    expect desk.rule("lion", "أَسَد", extra: [lines]) fails e and e.message.contains(reason)
    expect desk.dossier("lion").rulings.is_empty()
  })
}

test "adding, changing, reordering or dropping forms is a new ruling, and repeating them isn't" {
  play(() => {
    desk = Cast()
    desk.ask(desk.rami, "state", "دولة")
    desk.rule("state", "دولة", extra: ["دول"])
    changes: List<List<Text>> = [["دول", "ولاية"], ["دُوَل", "ولاية"], ["ولاية", "دُوَل"], []]
    for extra in changes {
      desk.confirm(desk.rami, "state")
      desk.rule("state", "دولة", extra: extra)
      expect desk.statuses("state") == [:returned]
      expect desk.rule("state", "دولة", extra: extra + [""]) fails e
        and e.message == "That's the ruling already."
    }
  })
}

test "a respelling keeps the forms, and needs a tick for a word in any of them" {
  play(() => {
    desk = Cast()
    desk.rule("authority", "سلطة")
    desk.rule("power", "قوة", allowed: ["authority"], extra: ["قوى", "سُلْطة"])
    expect desk.respell("power", "might") fails e and e.message.contains("“authority” has the same")
    desk.respell("power", "might", allowed: ["authority"])
    expect desk.dossier("might").rulings[0].extra_forms == ["قوى", "سُلْطة"]
  })
}

test "the box says why its forms are refused, and saves them as they're typed" {
  play(() => {
    desk = Cast()
    _ = desk.add_term("lion")
    tab = desk.hala.open_tab(desk.term_path("lion"))
    tab.type("Arabic wording", "أَسَد")
    tab.type(extra_forms_box, "lions")
    tab.click("Give the ruling")
    expect tab.texts(css("aside .field-error"))
      == ["Enter Arabic wording on each line, of up to 120 characters."]

    tab.type(extra_forms_box, "أُسْد \n\nليث\n")
    expect tab.count(css(".clash")) == 0
    tab.click("Give the ruling")
    expect desk.dossier("lion").rulings.map(it => it.extra_forms) == [["أُسْد ", "ليث"]]
    expect tab.value(extra_forms_box) == "أُسْد \nليث"
  })
}

test "wherever a ruling is shown, so are its forms, in order" {
  play(() => {
    desk = Cast()
    desk.ask(desk.rami, "state", "حكومة")
    desk.rule("state", "دولة", extra: ["ولاية", "دول"])
    desk.rule("state", "دولة", guidance: "No vowels.", extra: ["ولاية", "دول"])
    tab = desk.rami.open_tab(desk.term_path("state"))
    expect tab.texts(css(".in-force [lang=ar]")) == ["دولة", "ولاية", "دول"]
    expect tab.texts(css(".history [lang=ar]")) == ["دولة", "ولاية", "دول"]
    expect tab.texts(css(".ruled [lang=ar]")) == ["دولة", "ولاية", "دول"]
    tab.click("Glossary")
    expect tab.texts(css("tbody [lang=ar]")) == ["دولة", "ولاية", "دول"]
    tab.click("Ask")
    tab.type("Source term", "state")
    expect tab.texts(css("[role=option] [lang=ar]")) == ["دولة", "ولاية", "دول"]
    expect tab.texts(css(".known [lang=ar]")) == ["دولة", "ولاية", "دول"]
  })
}

test "a returned query lists a dropped form until its asker confirms, whatever comes between" {
  play(() => {
    desk = Cast()
    desk.ask(desk.rami, "state", "حكومة")
    desk.rule("state", "دولة", extra: ["دول", "ولاية"])
    desk.confirm(desk.rami, "state")
    desk.rule("state", "دولة", extra: ["دول"])
    desk.rule("state", "دولة", guidance: "No vowels.", extra: ["دول"])
    desk.respell("state", "the state")
    desk.rule("province", "ولاية")

    tab = desk.rami.open_tab(desk.term_path("the state"))
    expect tab.has_text(css(".in-force"), "Ruling 4")
    expect tab.texts(css(".query .badge")) == ["Correction to confirm"]
    expect tab.texts(css(".wordings dt")) == ["Proposed", "Dropped", "Now ruled"]
    expect tab.texts(css(".ruled [lang=ar]")) == ["دولة", "دول"]
    expect tab.texts(css(".dropped [lang=ar]")) == ["ولاية"]
    expect tab.texts(css(".history li:last-child [lang=ar]")) == ["دولة", "دول", "ولاية"]
    tab.click("Confirm the state")
    expect tab.texts(css(".wordings dt")) == ["Proposed", "Ruled"]
  })
}

test "dropped forms go by their spelling, from when a query that was never confirmed was answered" {
  play(() => {
    desk = Cast()
    desk.rule("state", "دولة", extra: ["ملك"])
    desk.rule("state", "دولة", extra: ["دول", "ولاية", "حكومة"])
    desk.ask(desk.rami, "state", "حكومة")
    desk.uphold(desk.rami, "state")
    desk.rule("state", "دولة", extra: ["دول", "أمة"])
    desk.rule("state", "ولاية", extra: ["دُوَل", "حكومة"])
    expect desk.dossier("state").queries[0].answer?.dropped == ["دول", "أمة"]
  })
}
