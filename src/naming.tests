// Which names are one term, whatever their capitals, spacing and shapes of punctuation.
import test_tabs { css }
import server/scenarios
import ./cast { Cast }
import ./main { play }
import ./term { Name }

with scenarios, test_tabs

test "a curly apostrophe names the same term, and respelling it so makes no ruling" {
  play(() => {
    desk = Cast()
    desk.rule("people's will", "إرادة الشعب")
    asker = desk.rami.open_tab("/books/{desk.book}/ask")
    asker.type("Source term", "people’s will")
    expect asker.texts(css(".known [lang=ar]")) == ["إرادة الشعب"]
    asker.type("The sentence", "The people’s will endures.")
    asker.type("Your proposal", "مشيئة الشعب")
    asker.click("Send to the editor")
    expect asker.texts(css("h1")) == ["people's will"] and desk.names() == ["people's will"]
    expect asker.texts(css(".query mark")) == ["people’s will"]

    tab = desk.hala.open_tab(desk.term_path("people's will"))
    tab.click("Uphold the ruling for rami")
    tab.click("Uphold it")
    desk.confirm(desk.rami, "people's will")
    tab.click("Respell")
    tab.type("Source term", "people’s will")
    expect tab.has_text(css("dialog"), "no query goes back")
    tab.click("Save")
    expect desk.names() == ["people’s will"] and desk.dossier("people’s will").rulings.size == 1
    expect desk.add_term("people's will") == desk.term_id("people’s will")
    expect desk.statuses("people’s will") == [:confirmed]
  })
}

test "any hyphen names the same term, but a space or a missing apostrophe makes another" {
  play(() => {
    desk = Cast()
    for name in ["nation-state", "nation\u{2010}state", "nation\u{2011}state", "nation state"] {
      _ = desk.add_term(Text(name))
    }

    for name in ["people's will", "peoples will"] { _ = desk.add_term(Text(name)) }
    expect desk.names() == ["nation-state", "nation state", "people's will", "peoples will"]
  })
}

test "a term is listed once, whatever its capitals and spaces" {
  play(() => {
    desk = Cast()
    expect desk.add_term("Civil society") == desk.add_term(" civil  SOCIETY ")
    expect desk.add_term("Civil society") == desk.add_term("\u{200E}civil society\u{200F}")
    expect desk.names() == ["Civil society"]
  })
}

test "a term's ruling is shown for just the names that the server would file under it" {
  set_time_limit(5m)
  play(() => {
    desk = Cast()
    desk.rule("naïve belief", "اعتقاد ساذج")
    ruled_id = desk.term_id("naïve belief")
    tab = desk.rami.open_tab("/books/{desk.book}/ask")
    for first in ["naïve", " NAÏVE", "nai\u{0308}ve", "\u{200E}naïve", "naive"] {
      for gap in [" ", "  ", "\u{00A0}", "-"] {
        for last in ["belief", "be\u{00AD}lief ", "beliefs"] {
          name: Name = "{first}{gap}{last}"
          tab.type("Source term", name)
          expect tab.is_visible(css(".known")) == (desk.add_term(name) == ruled_id)
        }
      }
    }
  })
}
