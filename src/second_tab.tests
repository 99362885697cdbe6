// What the ruling form does when the ruling is changed somewhere else.
import test_tabs { BrowserTab, css }
import server/scenarios
import ./cast { Cast, extra_forms_box }
import ./main { play }
import ./term { Wording }

with scenarios, test_tabs

fn boxes(tab: BrowserTab) -> (Text, Text) {
  (tab.value("Arabic wording"), tab.value("Guidance for translators"))
}

fn in_force(desk: Cast) -> (Int, Text, Text) {
  given = desk.dossier("state").rulings[0]
  (given.number, given.wording, given.guidance)
}

fn is_warned(tab: BrowserTab) -> Bool { tab.has_text(css("aside"), "has changed since you") }

test "guidance that's typed in a second tab doesn't bring back old wording" {
  play(() => {
    desk = Cast()
    desk.rule("state", "ولاية")
    (first, second) =
      (desk.hala.open_tab(desk.term_path("state")), desk.hala.open_tab(desk.term_path("state")))
    first.type("Arabic wording", "دولة")
    first.click("Change the ruling")
    test_tabs.wait(3s)
    expect first.is_focused("Change the ruling") and first.is_visible("Your ruling is given.")
    expect second.texts(css(".headword")) == ["دولة"]
    expect boxes(second) == ("دولة", "")

    second.type("Guidance for translators", "No vowels.")
    second.click("Change the ruling")
    expect in_force(desk) == (3, "دولة", "No vowels.")
  })
}

test "wording that was typed before the change stays, and its first save is stopped" {
  play(() => {
    desk = Cast()
    desk.rule("state", "ولاية")
    tab = desk.hala.open_tab(desk.term_path("state"))
    tab.type("Arabic wording", "حكومة")
    desk.rule("state", "دولة", guidance: "No vowels.")
    test_tabs.wait(3s)
    tab.click("Change the ruling")
    expect is_warned(tab) and in_force(desk) == (2, "دولة", "No vowels.")
    tab.click("Change the ruling")
    expect in_force(desk) == (3, "حكومة", "No vowels.")
  })
}

test "a proposal that was picked stays, even if it was the wording in force" {
  proposal: Wording = each("حكومة", "ولاية")
  play(() => {
    desk = Cast()
    desk.rule("state", "ولاية")
    desk.ask(desk.rami, "state", proposal)
    tab = desk.hala.open_tab(desk.term_path("state"))
    tab.click("Use {proposal}")
    desk.rule("state", "دولة")
    test_tabs.wait(3s)
    tab.click("Change the ruling")
    expect is_warned(tab) and boxes(tab) == (Text(proposal), "")
  })
}

test "a query still stops the first save, if it comes with a ruling or after one" {
  comes_with_it = each(false, true)
  play(() => {
    desk = Cast()
    desk.rule("state", "ولاية")
    tab = desk.hala.open_tab(desk.term_path("state"))
    if comes_with_it { tab.set_network(:offline) }
    desk.rule("state", "دولة")
    test_tabs.wait(3s)
    desk.ask(desk.rami, "state", "حكومة")
    tab.set_network(:ok)
    test_tabs.wait(1m)
    tab.type("Guidance for translators", "No vowels.")
    tab.click("Change the ruling")
    expect is_warned(tab) and desk.statuses("state") == [:waiting]
    tab.click("Change the ruling")
    expect in_force(desk) == (3, "دولة", "No vowels.")
  })
}

test "a save that a change overtakes is refused once, and then has the new wording" {
  play(() => {
    desk = Cast()
    desk.rule("state", "ولاية")
    tab = desk.hala.open_tab(desk.term_path("state"))
    tab.type("Guidance for translators", "No vowels.")
    tab.set_network(:offline)
    tab.click("Change the ruling")
    desk.rule("state", "دولة")
    tab.set_network(:ok)
    test_tabs.wait(1m)
    expect is_warned(tab)
    tab.click("Change the ruling")
    expect in_force(desk) == (3, "دولة", "No vowels.")
  })
}

test "what a reload puts back is still the editor's own" {
  has_followed = each(false, true)
  play(() => {
    desk = Cast()
    desk.rule("state", "ولاية")
    tab = desk.hala.open_tab(desk.term_path("state"))
    if has_followed { desk.rule("state", "حالة") }
    test_tabs.wait(3s)
    tab.type("Arabic wording", "حكومة")
    tab.reload()
    desk.rule("state", "دولة", guidance: "No vowels.")
    test_tabs.wait(3s)
    expect boxes(tab) == ("حكومة", "No vowels.")
  })
}

table Choice | wording: Str | forms: Str | guidance: Str {
  first      | "ولاية"      | ""         | ""
  second     | "دولة"       | "دول"      | "No vowels."
  third      | "دَوْلة"       | "دول\nأمة" | "Only for a country."
}

type Step =
  | type_wording(Choice)
  | type_forms(Choice)
  | type_guidance(Choice)
  | rule_elsewhere(wording: Choice, forms: Choice, guidance: Choice)
  | save

// Each `typed_` field is none while the editor hasn't changed that box.
data Form {
  number: Int = 1,
  wording: Choice = :first,
  forms: Choice = :first,
  guidance: Choice = :first,
  typed_wording: Choice? = none,
  typed_forms: Choice? = none,
  typed_guidance: Choice? = none,
  owes_warning: Bool = false,
}

fn Form.ruled(self) -> (Choice, Choice, Choice) { (@wording, @forms, @guidance) }

fn Form.shown(self) -> (Choice, Choice, Choice) {
  (@typed_wording else @wording, @typed_forms else @forms, @typed_guidance else @guidance)
}

fn take_step(desk: Cast, tab: BrowserTab, edit form: Form, step: Step) {
  match step {
    :type_wording(choice) => {
      if choice == form.shown().0 { return }
      tab.type("Arabic wording", choice.wording)
      form.typed_wording = if choice == form.wording { none } else { choice }
    }
    :type_forms(choice) => {
      if choice == form.shown().1 { return }
      tab.type(extra_forms_box, choice.forms)
      form.typed_forms = if choice == form.forms { none } else { choice }
    }
    :type_guidance(choice) => {
      if choice == form.shown().2 { return }
      tab.type("Guidance for translators", choice.guidance)
      form.typed_guidance = if choice == form.guidance { none } else { choice }
    }
    :rule_elsewhere(wording, forms, guidance) => {
      if (wording, forms, guidance) == form.ruled() { return }
      desk.rule("state", Text(wording.wording), guidance: Text(guidance.guidance), extra: [
        forms.forms,
      ])
      test_tabs.wait(3s)
      owes_warning = form.typed_wording is not none
        or form.typed_forms is not none
        or form.typed_guidance is not none
      form = Form { ..form, number: form.number + 1, wording, forms, guidance, owes_warning }
    }
    :save => {
      tab.click("Change the ruling")
      expect is_warned(tab) == form.owes_warning
      (wording, forms, guidance) = form.shown()
      if not form.owes_warning and form.shown() != form.ruled() {
        form = Form { number: form.number + 1, wording, forms, guidance }
      }

      form.owes_warning = false
    }
  }
}

test "each box has what the editor typed there, or else the ruling in force" (steps: [Step; 16]) {
  set_time_limit(5m)
  play(() => {
    desk = Cast()
    desk.rule("state", "ولاية")
    tab = desk.hala.open_tab(desk.term_path("state"))
    var form = Form {}
    for step in steps {
      take_step(desk, tab, edit form, step)
      expect boxes(tab) == (form.shown().0.wording, form.shown().2.guidance)
      expect tab.value(extra_forms_box) == form.shown().1.forms
      expect desk.dossier("state").rulings[0].extra_forms.join("\n") == form.forms.forms
      expect in_force(desk) == (form.number, form.wording.wording, form.guidance.guidance)
    }
  })
}
