// The ruling form: what its boxes hold, when a save is stopped, and what becomes of the typing when
// the editor leaves.
import test_tabs { BrowserTab, css }
import server/scenarios
import ./cast { Cast }
import ./main { play }
import ./term { Name, Remark, Wording }
import ./term_page { boxes, extra_forms_box, fill_in, half_typed, is_warned, refile, restore }

with scenarios, test_tabs

test "guidance that's typed in a second tab doesn't bring back old wording" {
  play(() => {
    desk = Cast()
    desk.rule("state", "ولاية")
    (first, second) =
      (desk.hala.open_tab(desk.term_path("state")), desk.hala.open_tab(desk.term_path("state")))
    first.type("Arabic wording", "دولة")
    first.click("Change the ruling")
    test_tabs.wait(3s)
    expect first.is_focused("Change the ruling") and first.is_visible("Your ruling is given.")
    expect second.texts(css(".headword")) == ["دولة"]
    expect boxes(second) == ["دولة", "", ""]

    second.type("Guidance for translators", "No vowels.")
    second.click("Change the ruling")
    expect desk.in_force("state") == (3, ["دولة"], "No vowels.")
  })
}

test "a box keeps the keyboard when the form follows a ruling, from here or elsewhere" {
  play(() => {
    desk = Cast()
    _ = desk.add_term("state")
    tab = desk.hala.open_tab(desk.term_path("state"))
    tab.type("Arabic wording", "ولاية")
    tab.press("enter")
    expect tab.texts(css(".headword")) == ["ولاية"] and tab.is_focused("Arabic wording")
    for i, label in ["Guidance for translators", "Private note"] {
      tab.focus(label)
      desk.rule("state", "دولة", guidance: "Note {i}.")
      test_tabs.wait(3s)
      expect boxes(tab) == ["دولة", "", "Note {i}."] and tab.is_focused(label)
    }
  })
}

test "the keyboard isn't carried from one term's form to another's" {
  play(() => {
    desk = Cast()
    desk.rule("state", "دولة")
    desk.rule("polity", "دولة", allowed: ["state"])
    tab = desk.hala.open_tab(desk.term_path("state"))
    tab.click("polity")
    tab.focus("Guidance for translators")
    tab.back()
    expect tab.texts(css("h1")) == ["state"] and not tab.is_focused("Guidance for translators")
  })
}

test "wording that was typed before the change stays, and its first save is stopped" {
  play(() => {
    desk = Cast()
    desk.rule("state", "ولاية")
    tab = desk.hala.open_tab(desk.term_path("state"))
    tab.type("Arabic wording", "حكومة")
    desk.rule("state", "دولة", guidance: "No vowels.")
    test_tabs.wait(3s)
    tab.click("Change the ruling")
    expect is_warned(tab) and desk.in_force("state") == (2, ["دولة"], "No vowels.")
    tab.click("Change the ruling")
    expect desk.in_force("state") == (3, ["حكومة"], "No vowels.")
  })
}

test "a proposal that was picked stays, even if it was the wording in force" {
  proposal: Wording = each("حكومة", "ولاية")
  play(() => {
    desk = Cast()
    desk.rule("state", "ولاية")
    desk.ask(desk.rami, "state", proposal)
    tab = desk.hala.open_tab(desk.term_path("state"))
    tab.click("Use {proposal}")
    desk.rule("state", "دولة")
    test_tabs.wait(3s)
    tab.click("Change the ruling")
    expect is_warned(tab) and boxes(tab) == [Text(proposal), "", ""]
  })
}

test "a query still stops the first save, if it comes with a ruling or after one" {
  comes_with_it = each(false, true)
  play(() => {
    desk = Cast()
    desk.rule("state", "ولاية")
    tab = desk.hala.open_tab(desk.term_path("state"))
    if comes_with_it { tab.set_network(:offline) }
    desk.rule("state", "دولة")
    test_tabs.wait(3s)
    desk.ask(desk.rami, "state", "حكومة")
    tab.set_network(:ok)
    test_tabs.wait(1m)
    tab.type("Guidance for translators", "No vowels.")
    tab.click("Change the ruling")
    expect is_warned(tab) and desk.statuses("state") == [:waiting]
    tab.click("Change the ruling")
    expect desk.in_force("state") == (3, ["دولة"], "No vowels.")
  })
}

test "a save that a change overtakes is refused once, and then has the new wording" {
  play(() => {
    desk = Cast()
    desk.rule("state", "ولاية")
    tab = desk.hala.open_tab(desk.term_path("state"))
    tab.type("Guidance for translators", "No vowels.")
    tab.set_network(:offline)
    tab.click("Change the ruling")
    desk.rule("state", "دولة")
    tab.set_network(:ok)
    test_tabs.wait(1m)
    expect is_warned(tab)
    tab.click("Change the ruling")
    expect desk.in_force("state") == (3, ["دولة"], "No vowels.")
  })
}

test "what a reload puts back is still the editor's own" {
  has_followed = each(false, true)
  play(() => {
    desk = Cast()
    desk.rule("state", "ولاية")
    tab = desk.hala.open_tab(desk.term_path("state"))
    if has_followed { desk.rule("state", "حالة") }
    test_tabs.wait(3s)
    tab.type("Arabic wording", "حكومة")
    tab.reload()
    desk.rule("state", "دولة", guidance: "No vowels.")
    test_tabs.wait(3s)
    expect boxes(tab) == ["حكومة", "", "No vowels."]
  })
}

test "a ruling from another tab is warned of, even if it comes with the answer to a note" {
  play(() => {
    desk = Cast()
    desk.rule("state", "ولاية")
    tab = desk.hala.open_tab(desk.term_path("state"))
    tab.type("Arabic wording", "حكومة")
    tab.type("Private note", "Ask the author.")
    tab.set_network(:late_request(2s))
    tab.click("Save the note")
    desk.rule("state", "دولة")
    tab.set_network(:ok)
    test_tabs.wait(1m)
    tab.click("Change the ruling")
    expect is_warned(tab) and desk.in_force("state") == (2, ["دولة"], "")
  })
}

test "wording that was typed before a restoring stays, and its first save is stopped" {
  has_typed = each(true, false)
  play(() => {
    desk = Cast()
    desk.rule("state", "دَوْلة", guidance: "Print the vowels.", extra: ["دُوَل"])
    desk.rule("state", "كيان")
    tab = desk.hala.open_tab(desk.term_path("state"))
    if has_typed { tab.type("Arabic wording", "دولة") }
    restore(tab, 1)
    tab.type("Guidance for translators", "Print every vowel.")
    tab.double_click("Change the ruling")
    expect is_warned(tab) == has_typed
    if not has_typed {
      expect desk.in_force("state") == (4, ["دَوْلة", "دُوَل"], "Print every vowel.")
      return
    }

    expect desk.in_force("state") == (3, ["دَوْلة", "دُوَل"], "Print the vowels.")
    test_tabs.wait(1s)
    tab.click("Change the ruling")
    expect desk.in_force("state") == (4, ["دولة", "دُوَل"], "Print every vowel.")
  })
}

test "a proposal that was picked before a restoring doesn't replace it unannounced" {
  play(() => {
    desk = Cast()
    desk.rule("power", "قوة")
    desk.rule("power", "سلطة")
    desk.ask(desk.rami, "power", "نفوذ")
    tab = desk.hala.open_tab(desk.term_path("power"))
    tab.click("Use نفوذ")
    restore(tab, 1)
    tab.type("Guidance for translators", "No vowels.")
    tab.click("Change the ruling")
    expect is_warned(tab) and desk.in_force("power") == (3, ["قوة"], "")
    expect desk.statuses("power") == [:waiting] and tab.value("Arabic wording") == "نفوذ"
  })
}

test "upholding the ruling in the same tab doesn't stop the save" {
  play(() => {
    desk = Cast()
    desk.rule("state", "دولة")
    for translator in [desk.rami, desk.nour] { desk.ask(translator, "state", "ولاية") }
    tab = desk.hala.open_tab(desk.term_path("state"))
    tab.type("Guidance for translators", "No vowels.")
    tab.click("Uphold the ruling for rami")
    tab.click("Uphold it")
    tab.click("Change the ruling")
    expect not is_warned(tab) and desk.in_force("state") == (2, ["دولة"], "No vowels.")
    expect tab.texts(css(".query .badge")) == ["Correction to confirm", "Ruling to confirm"]
    expect desk.statuses("state") == [:returned, :ruled]
  })
}

test "a query that comes in after the editor began stops their first save" {
  play(() => {
    desk = Cast()
    desk.rule("state", "دولة")
    tab = desk.hala.open_tab(desk.term_path("state"))
    tab.type("Guidance for translators", "No vowels.")
    desk.ask(desk.rami, "state", "ولاية")
    test_tabs.wait(3s)
    tab.click("Change the ruling")
    expect is_warned(tab) and desk.statuses("state") == [:waiting]
    tab.click("Change the ruling")
    expect desk.in_force("state") == (2, ["دولة"], "No vowels.")
    expect desk.statuses("state") == [:ruled]
  })
}

test "respelling a name's capitals in the same tab doesn't stop the save" {
  play(() => {
    desk = Cast()
    desk.rule("state", "دولة")
    tab = desk.hala.open_tab(desk.term_path("state"))
    tab.type("Guidance for translators", "No vowels.")
    tab.click("Respell")
    tab.type("Source term", "State")
    tab.click("Save")
    tab.click("Change the ruling")
    expect not is_warned(tab) and desk.in_force("State") == (2, ["دولة"], "No vowels.")
  })
}

test "refiling a query under its own term leaves the typing, and doesn't stop the save" {
  play(() => {
    desk = Cast()
    desk.rule("state", "دولة")
    desk.ask(desk.rami, "state", "ولاية")
    tab = desk.hala.open_tab(desk.term_path("state"))
    tab.type("Guidance for translators", "No vowels.")
    refile(tab, "STATE")
    expect boxes(tab) == ["دولة", "", "No vowels."] and desk.statuses("state") == [:waiting]
    tab.click("Change the ruling")
    expect not is_warned(tab) and desk.in_force("state") == (2, ["دولة"], "No vowels.")
    expect desk.statuses("state") == [:ruled]
  })
}

test "each proposal is offered once, and each asker is named once, in the order that they came" {
  play(() => {
    desk = Cast()
    desk.ask(desk.nour, "state", "ولاية")
    desk.ask(desk.rami, "state", "دولة")
    desk.ask(desk.nour, "state", "دولة")
    desk.ask(desk.rami, "state", "دَوْلة")
    tab = desk.hala.open_tab(desk.term_path("state"))
    expect tab.texts(css(".proposals button")) == ["ولاية", "دولة", "دَوْلة"]
    expect tab.texts(css(".consequences p")) == ["This answers 4 waiting queries."]
    tab.click("Use دولة")
    tab.click("Give the ruling")
    expect tab.texts(css(".consequences p")) == ["A change sends 4 queries back to nour, rami."]
    desk.take_off("nour")
    test_tabs.wait(3s)
    expect tab.texts(css(".consequences p")) == ["A change sends 2 queries back to rami."]
  })
}

test "the editor takes up a proposal, and is told whose queries a change sends back" {
  play(() => {
    desk = Cast()
    desk.ask(desk.rami, "state", "ولاية")
    desk.ask(desk.rami, "state", "حكومة")
    desk.rule("state", "ولاية")
    desk.ask(desk.nour, "state", "دَوْلة")
    tab = desk.hala.open_tab(desk.term_path("state"))
    expect tab.texts(css(".proposals button")) == ["دَوْلة"]
    expect tab.texts(css(".consequences p"))
      == ["This answers 1 waiting query.", "A change sends 2 queries back to rami."]
    tab.click("Use دَوْلة")
    tab.click("Change the ruling")
    expect tab.texts(css(".headword")) == ["دَوْلة"]
    expect tab.texts(css(".query .badge"))
      == ["Correction to confirm", "Correction to confirm", "Ruling to confirm"]
  })
}

test "the ruling that was being typed is there after Back, and not in the other term's form" {
  has_another_query = each(true, false)
  play(() => {
    desk = Cast()
    desk.rule("state", "دولة")
    desk.ask(desk.rami, "state", "حالة")
    if has_another_query { desk.ask(desk.nour, "state", "ولاية") }
    tab = desk.hala.open_tab(desk.term_path("state"))
    fill_in(tab, half_typed)
    refile(tab, "condition")
    expect tab.texts(css("h1")) == ["condition"] and boxes(tab) == ["", "", ""]
    tab.back()
    expect tab.texts(css("h1")) == ["state"] and boxes(tab) == half_typed

    tab.click("Change the ruling")
    expect desk.in_force("state") == (2, half_typed[..2], half_typed[2])
    expect desk.statuses("state") == if has_another_query { [:ruled] } else { [] }
    expect desk.statuses("condition") == [:waiting]
  })
}

type WayOut = link | refiling
type WayBack = back | reload_and_back | link
type Meanwhile = nothing | query | ruling

// Stet quotes the text in a notice where it doesn't put it back.
test "typing is never lost by leaving the term, and never comes back over a later ruling" {
  (way_out, way_back, meanwhile) = (each(WayOut.all), each(WayBack.all), each(Meanwhile.all))
  set_time_limit(5m)
  play(() => {
    desk = Cast()
    desk.rule("state", "كيان")
    desk.rule("condition", "دولة")
    tab = desk.hala.open_tab(desk.term_path("state"))
    tab.type("Arabic wording", "دولة")
    tab.click("Let “state” and “condition” share it")
    tab.click("Change the ruling")
    desk.ask(desk.rami, "state", "حالة")
    test_tabs.wait(20s)

    // The guidance is left alone, so a ruling that changes only that touches none of their text.
    fill_in(tab, half_typed[..2])
    match way_out {
      :link => tab.click("condition")
      :refiling => refile(tab, "condition")
    }

    expect tab.texts(css("h1")) == ["condition"] and boxes(tab) == ["دولة", "", ""]
    guidance: Remark = if meanwhile is :ruling { "No vowels." } else { "" }
    match meanwhile {
      :nothing => {}
      :query => desk.ask(desk.nour, "state", "ولاية")
      :ruling => desk.rule("state", "دولة", guidance: guidance)
    }

    test_tabs.wait(3s)
    if way_back is :reload_and_back { tab.reload() }
    if way_back is :link { tab.click("state") } else { tab.back() }
    test_tabs.wait(3s)
    if way_back is :link or meanwhile is :ruling {
      expect boxes(tab) == ["دولة", "", Text(guidance)]
      expect half_typed[..2].all(it => tab.screen().contains(it))
    } else {
      expect boxes(tab) == half_typed[..2] + [""]
    }
  })
}

// The rest of this file compares the form with a plain model.
table Choice | wording: Str | forms: Str | guidance: Str {
  first      | "ولاية"      | ""         | ""
  second     | "دولة"       | "دول"      | "No vowels."
  third      | "دَوْلة"       | "دول\nأمة" | "Only for a country."
}

type Step =
  | type_wording(Choice)
  | type_forms(Choice)
  | type_guidance(Choice)
  | pick_proposal
  | rule_elsewhere(wording: Choice, forms: Choice, guidance: Choice)
  | restore_here(pick: u8)
  | respell_here
  | save

// A wording, its extra forms and its guidance.
type Boxes = (Choice, Choice, Choice)

// Each `typed_` field is none while the editor hasn't changed that box.
data Form {
  name: Name = "state",
  rulings: List<Boxes> = [(:first, :first, :first)],
  has_proposal: Bool = true,
  typed_wording: Choice? = none,
  typed_forms: Choice? = none,
  typed_guidance: Choice? = none,
  owes_warning: Bool = false,
}

fn Form.ruled(self) -> Boxes { @rulings[@rulings.size - 1] }

fn Form.shown(self) -> Boxes {
  (wording, forms, guidance) = @ruled()
  (@typed_wording else wording, @typed_forms else forms, @typed_guidance else guidance)
}

// However a ruling comes, the editor is owed a warning of it just if they had begun their own.
fn Form.add_ruling(edit self, given: Boxes) {
  @rulings.push(given)
  @owes_warning =
    @typed_wording is not none or @typed_forms is not none or @typed_guidance is not none
}

fn take_step(desk: Cast, tab: BrowserTab, edit form: Form, step: Step) {
  match step {
    :type_wording(choice) => {
      if choice == form.shown().0 { return }
      tab.type("Arabic wording", choice.wording)
      form.typed_wording = if choice == form.ruled().0 { none } else { choice }
    }
    :type_forms(choice) => {
      if choice == form.shown().1 { return }
      tab.type(extra_forms_box, choice.forms)
      form.typed_forms = if choice == form.ruled().1 { none } else { choice }
    }
    :type_guidance(choice) => {
      if choice == form.shown().2 { return }
      tab.type("Guidance for translators", choice.guidance)
      form.typed_guidance = if choice == form.ruled().2 { none } else { choice }
    }
    :pick_proposal => {
      if not form.has_proposal { return }
      tab.click("Use {Choice.second.wording}")
      form.typed_wording = :second
    }
    :rule_elsewhere(wording, forms, guidance) => {
      if (wording, forms, guidance) == form.ruled() { return }
      desk.rule(form.name, Text(wording.wording), guidance: Text(guidance.guidance), extra: [
        forms.forms,
      ])
      test_tabs.wait(3s)
      form.add_ruling((wording, forms, guidance))
      form.has_proposal = false
    }
    :restore_here(pick) => {
      at = Int(pick) % form.rulings.size
      chosen = form.rulings[at]
      if chosen == form.ruled() { return }

      // The first try is stopped if another tab has ruled.
      for _ in 0..2 {
        if desk.dossier(form.name).rulings.size > form.rulings.size { break }
        tab.click("Restore ruling {at + 1}")
        tab.click("Restore it")
      }

      form.add_ruling(chosen)
    }
    :respell_here => {
      form.name = "state {form.rulings.size}"
      tab.click("Respell")
      tab.type("Source term", form.name)
      tab.click("Save")
      form.add_ruling(form.ruled())
    }
    :save => {
      tab.click("Change the ruling")
      expect is_warned(tab) == form.owes_warning
      if not form.owes_warning and form.shown() != form.ruled() {
        form = Form { name: form.name, rulings: form.rulings + [form.shown()], has_proposal: false }
      }

      form.owes_warning = false
    }
  }
}

test "each box has what the editor typed there, or else the ruling in force" (steps: [Step; 16]) {
  set_time_limit(5m)
  play(() => {
    desk = Cast()
    desk.rule("state", "ولاية")
    desk.ask(desk.rami, "state", Text(Choice.second.wording))
    tab = desk.hala.open_tab(desk.term_path("state"))
    var form = Form {}

    // The last save shows whether a warning was still owed.
    for step in steps[..] + [Step.save] {
      take_step(desk, tab, edit form, step)
      shown = form.shown()
      expect boxes(tab) == [shown.0.wording, shown.1.forms, shown.2.guidance]
      (wording, forms, guidance) = form.ruled()
      spellings = [Text(wording.wording)] + forms.forms.lines().map(it => Text(it))
      expect desk.in_force(form.name) == (form.rulings.size, spellings, guidance.guidance)
    }
  })
}
