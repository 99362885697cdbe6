// What scenes read and do on a term's screen.
import test_tabs { BrowserTab, css }

pub const extra_forms_box = "Extra forms (up to five, one to a line)"

// What's in the ruling form: the wording, the extra forms and the guidance.
pub fn boxes(tab: BrowserTab) -> List<Text> {
  [tab.value("Arabic wording"), tab.value(extra_forms_box), tab.value("Guidance for translators")]
}

pub const half_typed: List<Text> = ["حُكُومة", "حكومات", "Only for the apparatus."]

// Types each text in the next of the form's boxes.
pub fn fill_in(tab: BrowserTab, texts: [Text]) {
  labels = ["Arabic wording", extra_forms_box, "Guidance for translators"]
  for i, text in texts { tab.type(labels[i], text) }
}

pub fn is_warned(tab: BrowserTab) -> Bool { tab.has_text(css("aside"), "has changed since you") }

pub fn restore(tab: BrowserTab, number: Int) {
  tab.click("Restore ruling {number}")
  tab.click("Restore it")
}

pub fn refile(tab: BrowserTab, name: Str) {
  tab.click("Refile the query from rami")
  tab.type("Source term", name)
  tab.press("enter")
}
