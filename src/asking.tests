// Asking about a term, through the page.
import test_tabs { css }
import server/scenarios
import ./cast { Cast }
import ./main { play }

with scenarios, test_tabs

test "a translator is warned of a clash, asks anyway, and withdraws" {
  play(() => {
    desk = Cast()
    desk.rule("science", "عِلْم")
    tab = desk.rami.open_tab("/books/{desk.book}/ask")
    tab.type("Source term", "Science")
    expect tab.has_text(css(".known"), "عِلْم")

    tab.type("Source term", "flag")
    tab.type("The sentence", "Flag after flag came down.")
    tab.type("Your proposal", "alam")
    tab.click("Send to the editor")
    expect tab.is_visible("Enter Arabic wording, of up to 120 characters.")

    tab.type("Your proposal", "عَــلَم")
    expect tab.texts(css(".clash p")) == ["“science” is already عِلْم"]
    tab.click("Send to the editor")
    expect tab.texts(css(".query blockquote")) == ["Flag after flag came down."]
    expect tab.texts(css(".query mark")) == ["Flag", "flag"]
    expect tab.texts(css(".wordings dd")) == ["عَــلَم"]
    expect tab.texts(css(".query .clash p")) == ["“science” is already عِلْم"]
    expect not tab.is_visible("Give the ruling") and not tab.is_visible("Respell")

    tab.click("Withdraw flag")
    tab.click("Withdraw it")
    expect tab.count(css(".query")) == 0
  })
}

test "a translator is shown the ruling on a term that was entered with a space after it" {
  play(() => {
    desk = Cast()
    desk.rule("state ", "دولة")
    expect desk.add_term("state") == desk.term_id("state ")
    tab = desk.rami.open_tab(desk.term_path("state "))
    tab.click("Ask about it")
    expect tab.texts(css(".known [lang=ar]")) == ["دولة"]
  })
}
