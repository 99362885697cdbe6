// What the ruling form does when the ruling is changed some other way, in this tab or another.
import test_tabs { BrowserTab, css }
import server/scenarios
import ./cast { Cast, extra_forms_box }
import ./main { play }
import ./term { Name, Wording }

with scenarios, test_tabs

fn boxes(tab: BrowserTab) -> (Text, Text) {
  (tab.value("Arabic wording"), tab.value("Guidance for translators"))
}

fn is_warned(tab: BrowserTab) -> Bool { tab.has_text(css("aside"), "has changed since you") }

test "guidance that's typed in a second tab doesn't bring back old wording" {
  play(() => {
    desk = Cast()
    desk.rule("state", "ولاية")
    (first, second) =
      (desk.hala.open_tab(desk.term_path("state")), desk.hala.open_tab(desk.term_path("state")))
    first.type("Arabic wording", "دولة")
    first.click("Change the ruling")
    test_tabs.wait(3s)
    expect first.is_focused("Change the ruling") and first.is_visible("Your ruling is given.")
    expect second.texts(css(".headword")) == ["دولة"]
    expect boxes(second) == ("دولة", "")

    second.type("Guidance for translators", "No vowels.")
    second.click("Change the ruling")
    expect desk.in_force("state") == (3, ["دولة"], "No vowels.")
  })
}

test "a box keeps the keyboard when the form follows a ruling, from here or elsewhere" {
  play(() => {
    desk = Cast()
    _ = desk.add_term("state")
    tab = desk.hala.open_tab(desk.term_path("state"))
    tab.type("Arabic wording", "ولاية")
    tab.press("enter")
    expect tab.texts(css(".headword")) == ["ولاية"] and tab.is_focused("Arabic wording")
    for i, label in ["Guidance for translators", "Private note"] {
      tab.focus(label)
      desk.rule("state", "دولة", guidance: "Note {i}.")
      test_tabs.wait(3s)
      expect boxes(tab) == ("دولة", "Note {i}.") and tab.is_focused(label)
    }
  })
}

test "wording that was typed before the change stays, and its first save is stopped" {
  play(() => {
    desk = Cast()
    desk.rule("state", "ولاية")
    tab = desk.hala.open_tab(desk.term_path("state"))
    tab.type("Arabic wording", "حكومة")
    desk.rule("state", "دولة", guidance: "No vowels.")
    test_tabs.wait(3s)
    tab.click("Change the ruling")
    expect is_warned(tab) and desk.in_force("state") == (2, ["دولة"], "No vowels.")
    tab.click("Change the ruling")
    expect desk.in_force("state") == (3, ["حكومة"], "No vowels.")
  })
}

test "a proposal that was picked stays, even if it was the wording in force" {
  proposal: Wording = each("حكومة", "ولاية")
  play(() => {
    desk = Cast()
    desk.rule("state", "ولاية")
    desk.ask(desk.rami, "state", proposal)
    tab = desk.hala.open_tab(desk.term_path("state"))
    tab.click("Use {proposal}")
    desk.rule("state", "دولة")
    test_tabs.wait(3s)
    tab.click("Change the ruling")
    expect is_warned(tab) and boxes(tab) == (Text(proposal), "")
  })
}

test "a query still stops the first save, if it comes with a ruling or after one" {
  comes_with_it = each(false, true)
  play(() => {
    desk = Cast()
    desk.rule("state", "ولاية")
    tab = desk.hala.open_tab(desk.term_path("state"))
    if comes_with_it { tab.set_network(:offline) }
    desk.rule("state", "دولة")
    test_tabs.wait(3s)
    desk.ask(desk.rami, "state", "حكومة")
    tab.set_network(:ok)
    test_tabs.wait(1m)
    tab.type("Guidance for translators", "No vowels.")
    tab.click("Change the ruling")
    expect is_warned(tab) and desk.statuses("state") == [:waiting]
    tab.click("Change the ruling")
    expect desk.in_force("state") == (3, ["دولة"], "No vowels.")
  })
}

test "a save that a change overtakes is refused once, and then has the new wording" {
  play(() => {
    desk = Cast()
    desk.rule("state", "ولاية")
    tab = desk.hala.open_tab(desk.term_path("state"))
    tab.type("Guidance for translators", "No vowels.")
    tab.set_network(:offline)
    tab.click("Change the ruling")
    desk.rule("state", "دولة")
    tab.set_network(:ok)
    test_tabs.wait(1m)
    expect is_warned(tab)
    tab.click("Change the ruling")
    expect desk.in_force("state") == (3, ["دولة"], "No vowels.")
  })
}

test "what a reload puts back is still the editor's own" {
  has_followed = each(false, true)
  play(() => {
    desk = Cast()
    desk.rule("state", "ولاية")
    tab = desk.hala.open_tab(desk.term_path("state"))
    if has_followed { desk.rule("state", "حالة") }
    test_tabs.wait(3s)
    tab.type("Arabic wording", "حكومة")
    tab.reload()
    desk.rule("state", "دولة", guidance: "No vowels.")
    test_tabs.wait(3s)
    expect boxes(tab) == ("حكومة", "No vowels.")
  })
}

test "a ruling from another tab is warned of, even if it comes with the answer to a note" {
  play(() => {
    desk = Cast()
    desk.rule("state", "ولاية")
    tab = desk.hala.open_tab(desk.term_path("state"))
    tab.type("Arabic wording", "حكومة")
    tab.type("Private note", "Ask the author.")
    tab.set_network(:late_request(2s))
    tab.click("Save the note")
    desk.rule("state", "دولة")
    tab.set_network(:ok)
    test_tabs.wait(1m)
    tab.click("Change the ruling")
    expect is_warned(tab) and desk.in_force("state") == (2, ["دولة"], "")
  })
}

table Choice | wording: Str | forms: Str | guidance: Str {
  first      | "ولاية"      | ""         | ""
  second     | "دولة"       | "دول"      | "No vowels."
  third      | "دَوْلة"       | "دول\nأمة" | "Only for a country."
}

type Step =
  | type_wording(Choice)
  | type_forms(Choice)
  | type_guidance(Choice)
  | pick_proposal
  | rule_elsewhere(wording: Choice, forms: Choice, guidance: Choice)
  | restore_here(pick: u8)
  | respell_here
  | save

// A wording, its extra forms and its guidance.
type Boxes = (Choice, Choice, Choice)

// Each `typed_` field is none while the editor hasn't changed that box.
data Form {
  name: Name = "state",
  rulings: List<Boxes> = [(:first, :first, :first)],
  has_proposal: Bool = true,
  typed_wording: Choice? = none,
  typed_forms: Choice? = none,
  typed_guidance: Choice? = none,
  owes_warning: Bool = false,
}

fn Form.ruled(self) -> Boxes { @rulings[@rulings.size - 1] }

fn Form.shown(self) -> Boxes {
  (wording, forms, guidance) = @ruled()
  (@typed_wording else wording, @typed_forms else forms, @typed_guidance else guidance)
}

// However a ruling comes, the editor is owed a warning of it just if they had begun their own.
fn Form.add_ruling(edit self, given: Boxes) {
  @rulings.push(given)
  @owes_warning =
    @typed_wording is not none or @typed_forms is not none or @typed_guidance is not none
}

fn take_step(desk: Cast, tab: BrowserTab, edit form: Form, step: Step) {
  match step {
    :type_wording(choice) => {
      if choice == form.shown().0 { return }
      tab.type("Arabic wording", choice.wording)
      form.typed_wording = if choice == form.ruled().0 { none } else { choice }
    }
    :type_forms(choice) => {
      if choice == form.shown().1 { return }
      tab.type(extra_forms_box, choice.forms)
      form.typed_forms = if choice == form.ruled().1 { none } else { choice }
    }
    :type_guidance(choice) => {
      if choice == form.shown().2 { return }
      tab.type("Guidance for translators", choice.guidance)
      form.typed_guidance = if choice == form.ruled().2 { none } else { choice }
    }
    :pick_proposal => {
      if not form.has_proposal { return }
      tab.click("Use {Choice.second.wording}")
      form.typed_wording = :second
    }
    :rule_elsewhere(wording, forms, guidance) => {
      if (wording, forms, guidance) == form.ruled() { return }
      desk.rule(form.name, Text(wording.wording), guidance: Text(guidance.guidance), extra: [
        forms.forms,
      ])
      test_tabs.wait(3s)
      form.add_ruling((wording, forms, guidance))
      form.has_proposal = false
    }
    :restore_here(pick) => {
      at = Int(pick) % form.rulings.size
      chosen = form.rulings[at]
      if chosen == form.ruled() { return }

      // The first try is stopped if another tab has ruled.
      for _ in 0..2 {
        if desk.dossier(form.name).rulings.size > form.rulings.size { break }
        tab.click("Restore ruling {at + 1}")
        tab.click("Restore it")
      }

      form.add_ruling(chosen)
    }
    :respell_here => {
      form.name = "state {form.rulings.size}"
      tab.click("Respell")
      tab.type("Source term", form.name)
      tab.click("Save")
      form.add_ruling(form.ruled())
    }
    :save => {
      tab.click("Change the ruling")
      expect is_warned(tab) == form.owes_warning
      if not form.owes_warning and form.shown() != form.ruled() {
        form = Form { name: form.name, rulings: form.rulings + [form.shown()], has_proposal: false }
      }

      form.owes_warning = false
    }
  }
}

test "each box has what the editor typed there, or else the ruling in force" (steps: [Step; 16]) {
  set_time_limit(5m)
  play(() => {
    desk = Cast()
    desk.rule("state", "ولاية")
    desk.ask(desk.rami, "state", Text(Choice.second.wording))
    tab = desk.hala.open_tab(desk.term_path("state"))
    var form = Form {}

    // The last save shows whether a warning was still owed.
    for step in steps[..] + [Step.save] {
      take_step(desk, tab, edit form, step)
      expect boxes(tab) == (form.shown().0.wording, form.shown().2.guidance)
      expect tab.value(extra_forms_box) == form.shown().1.forms
      (wording, forms, guidance) = form.ruled()
      spellings = [Text(wording.wording)] + forms.forms.lines().map(it => Text(it))
      expect desk.in_force(form.name) == (form.rulings.size, spellings, guidance.guidance)
    }
  })
}
