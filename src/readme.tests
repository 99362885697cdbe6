// The steps under "Try it" in README.md.
import test_tabs { css, open_tab }
import server/scenarios { checkpoint }
import ./account { mailed_code, sign_in_by_form }
import ./main { play }
import ./term_page { is_warned }

test "a newcomer can follow the README's example" with scenarios, test_tabs {
  play(() => {
    editor = open_tab("/")
    sign_in_by_form(editor, "admin", "a-password")
    editor.click("New book")
    editor.type("Title", "The Long Nation")
    editor.click("Open the book")

    rami = open_tab("/", browser: "private")
    rami.click("Create an account")
    rami.type("Email", "rami@example.com")
    rami.type("Name", "Rami")
    rami.type("Password", "another-password")
    since = checkpoint()
    rami.click("Join")
    rami.type("Code", mailed_code("rami", since))
    rami.click("Join")
    editor.type("Their email", "rami@example.com")
    editor.click("Add to the team")
    test_tabs.wait(3s)

    rami.click("The Long Nation")
    rami.click("Ask")
    rami.type("Source term", "science")
    rami.type("The sentence", "History is not a science.")
    rami.type("Your proposal", "عِلْم")
    rami.click("Send to the editor")
    test_tabs.wait(3s)

    editor.click(css("nav a", showing: "Desk"))
    editor.click("Rule on science")
    editor.click("Use عِلْم")
    editor.click("Give the ruling")
    test_tabs.wait(3s)
    expect rami.texts(css(".query .badge")) == ["Ruling to confirm"]
    rami.click("Confirm science")
    expect rami.texts(css(".query .badge")) == ["Confirmed"]

    editor.click("Glossary")
    editor.click("Add a term")
    editor.type("Source term", "flag")
    editor.click("Go on to the ruling")
    editor.type("Arabic wording", "عَلَم")
    expect editor.is_visible("This word is taken")
    editor.click("Give the ruling")
    expect editor.has_text(css("aside"), "“science” already has this word")
    editor.click("Let “flag” and “science” share it")
    editor.click("Give the ruling")

    editor.click("science")
    editor.type("Arabic wording", "معرفة")
    editor.click("Change the ruling")
    expect not is_warned(editor)
    test_tabs.wait(3s)

    expect rami.texts(css(".query .badge")) == ["Correction to confirm"]
    expect rami.texts(css(".wordings dt")) == ["Proposed", "Was ruled", "Now ruled"]
    expect rami.texts(css(".wordings dd")) == ["عِلْم", "عِلْم", "معرفة"]
    rami.click("Confirm science")
    expect rami.has_text(css("body"), "has changed since")
    rami.click("Confirm science")
    expect rami.texts(css(".query .badge")) == ["Confirmed"]
    rami.click("Glossary")
    expect rami.texts(css("tbody .status")) == ["Settled", "Settled"]
  })
}
