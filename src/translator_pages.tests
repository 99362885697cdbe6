// What a translator sees and does, through the page.
import test_tabs { css }
import server/scenarios
import ./cast { Cast }
import ./main { play }
import ./term { Name }

with scenarios, test_tabs

test "a translator is warned of a clash, asks anyway, and withdraws" {
  play(() => {
    desk = Cast()
    desk.rule("science", "عِلْم")
    tab = desk.rami.open_tab("/books/{desk.book}/ask")
    tab.type("Source term", "Science")
    expect tab.has_text(css(".known"), "عِلْم")

    tab.type("Source term", "flag")
    tab.type("The sentence", "Flag after flag came down.")
    tab.type("Your proposal", "alam")
    tab.click("Send to the editor")
    expect tab.is_visible("Enter Arabic wording, of up to 120 characters.")

    tab.type("Your proposal", "عَــلَم")
    expect tab.texts(css(".clash p")) == ["“science” is already عِلْم"]
    tab.click("Send to the editor")
    expect tab.texts(css(".query blockquote")) == ["Flag after flag came down."]
    expect tab.texts(css(".query mark")) == ["Flag", "flag"]
    expect tab.texts(css(".wordings dd")) == ["عَــلَم"]
    expect tab.texts(css(".query .clash p")) == ["“science” is already عِلْم"]
    expect not tab.is_visible("Give the ruling") and not tab.is_visible("Respell")

    tab.click("Withdraw flag")
    tab.click("Withdraw it")
    expect tab.count(css(".query")) == 0
  })
}

test "a returned query shows each wording since its asker last confirmed, and the new one" {
  play(() => {
    desk = Cast()
    desk.ask(desk.rami, "state", "حكومة")
    desk.rule("state", "حالة")
    desk.confirm(desk.rami, "state")
    desk.rule("state", "ولاية")
    desk.rule("state", "دولة")
    expect not desk.nour.open_tab(desk.term_path("state")).is_visible("Confirm state")

    tab = desk.rami.open_tab(desk.term_path("state"))
    expect tab.texts(css(".query .badge")) == ["Correction to confirm"]
    expect tab.texts(css(".wordings dt")) == ["Proposed", "Was ruled", "Now ruled"]
    expect tab.texts(css(".wordings [lang=ar]")) == ["حكومة", "حالة", "ولاية", "دولة"]
    tab.click("Confirm state")
    expect tab.texts(css(".query .badge")) == ["Confirmed"]
  })
}

test "Confirm is stopped once if the ruling has changed under the translator's eyes" {
  play(() => {
    desk = Cast()
    desk.ask(desk.rami, "state", "ولاية")
    desk.rule("state", "ولاية")
    tab = desk.rami.open_tab(desk.term_path("state"))
    desk.rule("state", "دولة")
    test_tabs.wait(3s)
    tab.click("Confirm state")
    expect tab.has_text(css("body"), "has changed since")
    expect desk.statuses("state") == [:returned]
    tab.click("Confirm state")
    expect desk.statuses("state") == [:confirmed]
  })
}

test "a correction shows the ruling before it, if none was confirmed, and its guidance" {
  play(() => {
    desk = Cast()
    desk.ask(desk.rami, "church & state", "الكنيسة والحكم")
    desk.rule("church & state", "الكنيسة والدولة")
    desk.rule("church & state", "الدين والدولة", guidance: "It isn't about one church.")
    tab = desk.rami.open_tab("/books/{desk.book}")
    expect tab.texts(css(".wordings dd")) == ["الكنيسة والحكم", "الكنيسة والدولة", "الدين والدولة"]
    expect tab.is_visible("Guidance: It isn't about one church.")

    tab.click("church & state")
    tab.click("Ask about it")
    expect tab.value("Source term") == "church & state"
  })
}

test "a translator is shown the ruling on a term that was entered with a space after it" {
  play(() => {
    desk = Cast()
    desk.rule("state ", "دولة")
    expect desk.add_term("state") == desk.term_id("state ")
    tab = desk.rami.open_tab(desk.term_path("state "))
    tab.click("Ask about it")
    expect tab.texts(css(".known [lang=ar]")) == ["دولة"]
  })
}

test "a term's ruling is shown for just the names that the server would file under it" {
  set_time_limit(5m)
  play(() => {
    desk = Cast()
    desk.rule("naïve belief", "اعتقاد ساذج")
    ruled_id = desk.term_id("naïve belief")
    tab = desk.rami.open_tab("/books/{desk.book}/ask")
    for first in ["naïve", " NAÏVE", "nai\u{0308}ve", "\u{200E}naïve", "naive"] {
      for gap in [" ", "  ", "\u{00A0}", "-"] {
        for last in ["belief", "be\u{00AD}lief ", "beliefs"] {
          name: Name = "{first}{gap}{last}"
          tab.type("Source term", name)
          expect tab.is_visible(css(".known")) == (desk.add_term(name) == ruled_id)
        }
      }
    }
  })
}
