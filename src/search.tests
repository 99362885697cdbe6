// Searching the glossary and the editor's notes.
import test_tabs { BrowserTab, css }
import server/scenarios
import ./cast { Cast }
import ./main { play }

with scenarios, test_tabs

// Returns the terms that are found.
fn search(tab: BrowserTab, typed: Str) -> List<Text> {
  tab.type(css("input[type=search]"), typed)
  test_tabs.wait(1s)
  tab.texts(css("main .term")).sorted()
}

test "letter shapes pasted from a PDF find the ruling, as it's spelled" {
  screen = each("glossary", "notes")
  play(() => {
    desk = Cast()
    desk.rule("peace", "سَلام")
    desk.rule("war", "حرب")
    for name in ["peace", "war"] { _ = desk.hala.send(desk.noting(name, "Ask the author.")) }
    tab = desk.hala.open_tab("/books/{desk.book}/{screen}")
    for typed in ["\u{FEB3}\u{FEFC}\u{FEE1}", "سلام", "pea"] {
      expect search(tab, typed) == ["peace"]
      expect tab.texts(css("main [lang=ar]")) == ["سَلام"]
    }
  })
}
