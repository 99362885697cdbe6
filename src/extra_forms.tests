// Rulings that have more forms than their wording.
import calls { Seen }
import test_tabs { css }
import server/scenarios
import ./cast { Cast, extra_forms_box }
import ./main { play }
import ./ruling { Decision }
import ./terms

with scenarios, test_tabs

// Each term that a proposal would be flagged against, with the forms that it lands on.
fn flags(desk: Cast, name: Str, proposal: Str) -> List<Text> {
  desk.rami.send(Server.terms.rivals(desk.book, name, [proposal])).clashes
    .map(it => "{it.name}: {it.forms.join(" ")}")
}

test "an extra form's word is taken, and a tick for it allows no other" {
  play(() => {
    desk = Cast()
    desk.rule("power", "قوة", extra: ["سُلْطة"])
    expect flags(desk, "authority", "سلطة") == ["power: سُلْطة"]
    expect desk.rule("authority", "سلطة") fails e and e.message.contains("“power” already has")
    desk.rule("authority", "سلطة", allowed: ["power"])
    desk.rule("authority", "سلطة", guidance: "Of an office.")
    expect flags(desk, "authority", "سلطة") == []

    expect flags(desk, "authority", "قوة") == ["power: قوة"]
    expect desk.rule("authority", "سلطة", extra: ["قوة"]) fails e
      and e.message.contains("“power” already has")
    desk.rule("authority", "سلطة", allowed: ["power"], extra: ["قوة"])
    expect desk.dossier("authority").rulings.map(it => it.allowed_with)
      == [["power"], ["power"], ["power"]]
  })
}

test "a pair that parts on one word needs a tick to meet on it again, though it kept another" {
  play(() => {
    desk = Cast()
    desk.rule("power", "قوة", extra: ["سلطة"])
    desk.rule("authority", "سلطة", allowed: ["power"], extra: ["قوة"])
    desk.rule("power", "سلطة", extra: ["قوة"])
    desk.rule("power", "سلطة")
    expect desk.rule("power", "سلطة", extra: ["قوة"]) fails e
      and e.message.contains("“authority” already has")
  })
}

test "a tick doesn't count for a word that the other term has gained since" {
  play(() => {
    desk = Cast()
    desk.rule("influence", "نفوذ")
    _ = desk.add_term("sway")
    seen = Seen.of(desk.dossier("sway").matter)
    late = Decision {
      wording: "نفوذ",
      extra_forms: "تأثير",
      guidance: "",
      allowed: desk.ticks(["influence"], ["نفوذ"]),
    }

    desk.rule("influence", "نفوذ", extra: ["تأثير"])
    expect desk.hala.send(Server.terms.rule(desk.book, seen, late)) fails e
      and e.message.contains("“influence” already has")
    expect desk.dossier("sway").rulings.is_empty()
  })
}

test "a blank form is left out, and two of one term's forms may be one word" {
  play(() => {
    desk = Cast()
    desk.rule("lion", "أَسَد", extra: ["", "أُسْد", " \u{200F}"])
    expect desk.dossier("lion").rulings.map(it => (it.wording, it.extra_forms))
      == [("أَسَد", ["أُسْد"])]
    expect flags(desk, "lion", "أُسْد") == [] and flags(desk, "cat", "أسد") == ["lion: أَسَد أُسْد"]

    five: List<Text> = ["ليث", " سبع ", "", "ضرغام", "هزبر", "ع".repeat(120)]
    desk.rule("lion", "أَسَد", extra: five)
    expect desk.dossier("lion").rulings[0].extra_forms == five.filter(it => it != "")
  })
}

test "a repeat, a sixth extra form, or one that isn't a wording is refused" {
  (lines, reason) = each(
    ("أَسَد", "the same form twice"),
    ("ليث\nسبع\nليث", "the same form twice"),
    ("ليث\nسبع\nضرغام\nهزبر\nغضنفر\nقسورة", "up to 5 extra forms"),
    ("lions", "Enter Arabic wording"),
    ("ع".repeat(121)[..], "Enter Arabic wording"),
  )

  play(() => {
    desk = Cast()
    expect desk.rule("lion", "أَسَد", extra: [lines]) fails e and e.message.contains(reason)
    expect desk.dossier("lion").rulings.is_empty()
  })
}

test "adding, changing, reordering or dropping forms is a new ruling, and repeating them isn't" {
  play(() => {
    desk = Cast()
    desk.ask(desk.rami, "state", "دولة")
    desk.rule("state", "دولة", extra: ["دول"])
    changes: List<List<Text>> = [["دول", "ولاية"], ["دُوَل", "ولاية"], ["ولاية", "دُوَل"], []]
    for extra in changes {
      desk.confirm(desk.rami, "state")
      desk.rule("state", "دولة", extra: extra)
      expect desk.statuses("state") == [:returned]
      expect desk.rule("state", "دولة", extra: extra + [""]) fails e
        and e.message == "That's the ruling already."
    }
  })
}

test "a respelling keeps the forms, and needs a tick for a word in any of them" {
  play(() => {
    desk = Cast()
    desk.rule("authority", "سلطة")
    desk.rule("power", "قوة", allowed: ["authority"], extra: ["قوى", "سُلْطة"])
    expect desk.respell("power", "might") fails e and e.message.contains("“authority” has the same")
    desk.respell("power", "might", allowed: ["authority"])
    expect desk.dossier("might").rulings[0].extra_forms == ["قوى", "سُلْطة"]
  })
}

test "a tick is cleared when its pair gains a word, and one fresh tick allows both" {
  play(() => {
    desk = Cast()
    desk.rule("influence", "نفوذ")
    _ = desk.add_term("sway")
    tab = desk.hala.open_tab(desk.term_path("sway"))
    tab.type("Arabic wording", "نفوذ")
    tab.type(extra_forms_box, "تأثير")
    tab.click("Let “sway” and “influence” share it")
    desk.rule("influence", "نفوذ", extra: ["تأثير"])
    test_tabs.wait(3s)
    tab.click("Give the ruling")
    expect desk.dossier("sway").rulings.is_empty()

    expect tab.texts(css(".clash p")) == ["“influence” is already نفوذ and تأثير"]
    tab.click("Let “sway” and “influence” share them")
    tab.click("Give the ruling")
    expect tab.texts(css(".sharing")) == ["Allowed to share نفوذ and تأثير with influence"]
  })
}

test "a reload doesn't put a tick back under a warning that shows more" {
  play(() => {
    desk = Cast()
    desk.rule("influence", "نفوذ", extra: ["سطوة"])
    _ = desk.add_term("sway")
    tab = desk.hala.open_tab(desk.term_path("sway"))
    tab.type("Arabic wording", "نفوذ")
    tab.type(extra_forms_box, "سطوة\nتأثير")
    tab.click("Let “sway” and “influence” share them")
    tab.set_network(:offline)
    desk.rule("influence", "نفوذ", extra: ["سطوة", "تأثير"])
    tab.set_network(:ok)
    tab.reload()
    test_tabs.wait(3s)
    expect not tab.is_checked("Let “sway” and “influence” share them")
  })
}

test "the box says why its forms are refused, and saves them as they're typed" {
  play(() => {
    desk = Cast()
    _ = desk.add_term("lion")
    tab = desk.hala.open_tab(desk.term_path("lion"))
    tab.type("Arabic wording", "أَسَد")
    tab.type(extra_forms_box, "lions")
    tab.click("Give the ruling")
    expect tab.texts(css("aside .field-error"))
      == ["Enter Arabic wording on each line, of up to 120 characters."]

    tab.type(extra_forms_box, "أُسْد \n\nليث\n")
    expect tab.count(css(".clash")) == 0
    tab.click("Give the ruling")
    expect desk.dossier("lion").rulings.map(it => it.extra_forms) == [["أُسْد ", "ليث"]]
    expect tab.value(extra_forms_box) == "أُسْد \nليث"
  })
}

test "wherever a ruling is shown, so are its forms, in order" {
  play(() => {
    desk = Cast()
    desk.ask(desk.rami, "state", "حكومة")
    desk.rule("state", "دولة", extra: ["ولاية", "دول"])
    desk.rule("state", "دولة", guidance: "No vowels.", extra: ["ولاية", "دول"])
    tab = desk.rami.open_tab(desk.term_path("state"))
    expect tab.texts(css(".in-force [lang=ar]")) == ["دولة", "ولاية", "دول"]
    expect tab.texts(css(".history [lang=ar]")) == ["دولة", "ولاية", "دول"]
    expect tab.texts(css(".ruled [lang=ar]")) == ["دولة", "ولاية", "دول"]
    tab.click("Glossary")
    expect tab.texts(css("tbody [lang=ar]")) == ["دولة", "ولاية", "دول"]
    tab.click("Ask")
    tab.type("Source term", "state")
    expect tab.texts(css("[role=option] [lang=ar]")) == ["دولة", "ولاية", "دول"]
    expect tab.texts(css(".known [lang=ar]")) == ["دولة", "ولاية", "دول"]
  })
}

test "a returned query lists a dropped form until its asker confirms, whatever comes between" {
  play(() => {
    desk = Cast()
    desk.ask(desk.rami, "state", "حكومة")
    desk.rule("state", "دولة", extra: ["دول", "ولاية"])
    desk.confirm(desk.rami, "state")
    desk.rule("state", "دولة", extra: ["دول"])
    desk.rule("state", "دولة", guidance: "No vowels.", extra: ["دول"])
    desk.respell("state", "the state")
    desk.rule("province", "ولاية")

    tab = desk.rami.open_tab(desk.term_path("the state"))
    expect tab.has_text(css(".in-force"), "Ruling 4")
    expect tab.texts(css(".query .badge")) == ["Correction to confirm"]
    expect tab.texts(css(".wordings dt")) == ["Proposed", "Dropped", "Now ruled"]
    expect tab.texts(css(".ruled [lang=ar]")) == ["دولة", "دول"]
    expect tab.texts(css(".dropped [lang=ar]")) == ["ولاية"]
    expect tab.texts(css(".history li:last-child [lang=ar]")) == ["دولة", "دول", "ولاية"]
    tab.click("Confirm the state")
    expect tab.texts(css(".wordings dt")) == ["Proposed", "Ruled"]
  })
}

test "dropped forms go by their spelling, from when a query that was never confirmed was answered" {
  play(() => {
    desk = Cast()
    desk.rule("state", "دولة", extra: ["ملك"])
    desk.rule("state", "دولة", extra: ["دول", "ولاية", "حكومة"])
    desk.ask(desk.rami, "state", "حكومة")
    desk.uphold(desk.rami, "state")
    desk.rule("state", "دولة", extra: ["دول", "أمة"])
    desk.rule("state", "ولاية", extra: ["دُوَل", "حكومة"])
    expect desk.dossier("state").queries[0].answer?.dropped == ["دول", "أمة"]
  })
}
