// Names, titles and sentences that have nothing but spaces and invisible marks.
import test_tabs { css }
import server/scenarios
import ./books
import ./cast { Cast }
import ./glossary
import ./main { play }
import ./queries

with scenarios, test_tabs

const blank_texts: List<Text> = [" ", "\u{200F}", "\u{200B} \u{200E}"]

type Way = asking | adding | refiling | respelling

test "a term's name that doesn't show is refused as a blank one is" {
  way = each(Way.asking, Way.adding, Way.refiling, Way.respelling)
  play(() => {
    desk = Cast()
    desk.ask(desk.rami, "state", "دولة")
    path = desk.term_path("state")
    before = (desk.rami.send(Server.glossary.list(desk.book)), desk.dossier("state"))
    tab = match way {
      :asking => desk.rami.open_tab("/books/{desk.book}/ask")
      :adding => desk.hala.open_tab("/books/{desk.book}/glossary")
      :refiling | :respelling => desk.hala.open_tab(path)
    }

    match way {
      :asking => {
        tab.type("The sentence", "The state endures.")
        tab.type("Your proposal", "دولة")
      }
      :adding => tab.click("Add a term")
      :refiling => tab.click("Refile the query from rami")
      :respelling => tab.click("Respell")
    }

    for blank in blank_texts {
      tab.type("Source term", blank)
      tab.press("enter")
      expect tab.texts(css(".field-error")) == ["Enter a term of up to 80 characters."]
      expect (desk.rami.send(Server.glossary.list(desk.book)), desk.dossier("state")) == before
    }

    tab.type("Source term", "state\u{200F}")
    tab.press("enter")
    expect tab.count(css(".field-error")) == 0 and tab.address() == path
    expect desk.add_term("state") == before.1.matter.id
  })
}

test "the server refuses it too" {
  play(() => {
    desk = Cast()
    desk.ask(desk.rami, "state", "دولة")
    before = (desk.rami.send(Server.glossary.list(desk.book)), desk.dossier("state"))
    for (sender, call) in [
      (desk.rami, desk.asking("BLANK", "دولة")),
      (desk.hala, Server.glossary.add(desk.book, "BLANK")),
      (desk.hala, Server.queries.refile(desk.book, desk.seen(desk.rami, "state"), "BLANK")),
    ] {
      for blank in blank_texts {
        expect sender.post(call.path, call.body.replace("BLANK", blank)).contains("Enter a term")
      }
    }

    expect desk.respell("state", "\u{200F}") fails e and e.message.contains("Enter a term")
    expect (desk.rami.send(Server.glossary.list(desk.book)), desk.dossier("state")) == before
  })
}

test "a person's name that doesn't show is refused as a blank one is" {
  is_invited = each(false, true)
  play(() => {
    tab = if is_invited { Cast().hala.open_tab("/people") } else { test_tabs.open_tab("/") }
    if is_invited {
      tab.type("Their email", "dima@example.com")
    } else {
      tab.click("Create an account")
      tab.type("Email", "dima@example.com")
      tab.type("Password", "a-password")
    }

    for blank in blank_texts {
      tab.type(css("[name=name]"), blank)
      tab.press("enter")
      expect tab.texts(css(".field-error")) == ["Enter a name of up to 100 characters."]
    }
  })
}

test "a title that doesn't show is refused as a blank one is" {
  is_new = each(false, true)
  play(() => {
    desk = Cast()
    tab = desk.hala.open_tab(if is_new { "/" } else { "/books/{desk.book}/team" })
    if is_new { tab.click("New book") }
    for blank in blank_texts {
      tab.type("Title", blank)
      tab.press("enter")
      expect tab.texts(css(".field-error")) == ["Enter a title of up to 160 characters."]
      expect desk.hala.send(Server.books.mine()).map(it => it.details.title) == ["The Long Nation"]
    }
  })
}

test "a sentence that doesn't show is refused as a blank one is" {
  play(() => {
    desk = Cast()
    tab = desk.rami.open_tab("/books/{desk.book}/ask?term=state")
    tab.type("Your proposal", "دولة")
    for blank in blank_texts {
      tab.type("The sentence", blank)
      tab.click("Send to the editor")
      expect tab.texts(css(".field-error")) == ["Quote the sentence, in up to 2,000 characters."]
      expect desk.rami.send(Server.glossary.list(desk.book)).is_empty()
    }
  })
}
