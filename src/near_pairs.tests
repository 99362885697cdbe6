import test_tabs { css }
import server/scenarios
import ./account { signed_in }
import ./books
import ./cast { Cast }
import ./desk
import ./main { play }
import ./term_page { extra_forms_box }
import ./terms

with scenarios, test_tabs

test "a near proposal is warned of as it's typed and while it waits, and can be sent" {
  play(() => {
    desk = Cast()
    desk.rule("state", "دولة", extra: ["ولاية"])
    tab = desk.rami.open_tab("/books/{desk.book}/ask?term=polity")
    tab.type("The sentence", "The polity endures.")
    tab.type("Your proposal", "دَوْلة")
    expect tab.count(css(".clash")) == 1 and tab.count(css(".near")) == 0
    tab.type("Your proposal", "الدولة")
    expect tab.count(css(".clash")) == 0
    expect tab.texts(css(".near p")) == ["Near “state”, which is دولة"]

    tab.click("Send to the editor")
    expect tab.texts(css(".query .near p")) == ["Near “state”, which is دولة"]
    desk.rule("polity", "كيان")
    tab.reload()
    expect tab.count(css(".query")) == 1 and tab.count(css(".near")) == 0
  })
}

test "a near ruling is warned of in any form, and needs no tick" {
  play(() => {
    desk = Cast()
    desk.rule("state", "دولة", extra: ["ولاية"])
    desk.rule("polity", "كيان")
    tab = desk.hala.open_tab(desk.term_path("polity"))
    tab.type(extra_forms_box, "الكيان")
    expect tab.count(css(".near")) == 0
    tab.type(extra_forms_box, "الكيان\nالولايه")
    expect tab.texts(css(".near p")) == ["Near “state”, which is ولاية"]
    tab.click("Change the ruling")
    expect tab.texts(css(".in-force [lang=ar]")) == ["كيان", "الكيان", "الولايه"]
  })
}

fn names_listed(cast: Cast) -> List<Text> {
  cast.near_pairs().map(it => "{it.first.name} {it.second.name}")
}

test "the desk counts the near pairs, and shows each once, with its forms and its two terms" {
  play(() => {
    desk = Cast()
    tab = desk.hala.open_tab("/books/{desk.book}")
    tab.click("Near pairs (0)")
    expect tab.is_visible("No near pair is waiting for you.")

    desk.rule("state", "دولة", extra: ["دول", "الدول"])
    desk.rule("polity", "الدولة", extra: ["«دول»"])
    desk.rule("authority", "سلطة")
    desk.rule("power", "قوة / سلطة")
    test_tabs.wait(3s)
    expect tab.is_visible("Near pairs (1)")
    expect tab.texts(css(".pair a")) == ["state", "polity"]
    expect tab.texts(css(".pair [lang=ar]")) == ["دولة", "دول", "الدول", "الدولة", "«دول»"]
    tab.click("polity")
    expect tab.address() == desk.term_path("polity")
  })
}

test "the list marks just the forms that are near one of the other term's" {
  play(() => {
    desk = Cast()
    desk.rule("state", "دولة", extra: ["دول", "كيان سياسي"])
    desk.rule("government", "حكومة", extra: ["«دولة»"])
    tab = desk.hala.open_tab("/books/{desk.book}?tray=near_pairs")
    expect tab.texts(css(".pair [lang=ar]")) == ["دولة", "دول", "كيان سياسي", "حكومة", "«دولة»"]
    expect tab.texts(css(".pair mark")) == ["near دولة", "near «دولة»"]

    // Two of one term's forms may be near each other, and a third term's don't count.
    desk.rule("government", "حكومة", extra: ["الحكومة", "«دولة»", "الدَّوله"])
    desk.rule("nations", "الدول")
    test_tabs.wait(3s)
    expect tab.texts(css(".pair mark [lang=ar]")) == ["دولة", "«دولة»", "الدَّوله", "دول", "الدول"]
  })
}

test "two terms that share a word aren't a near pair, and nor are two in different books" {
  play(() => {
    desk = Cast()
    other = Cast {
      ..desk,
      book: desk.hala.send(Server.books.open(books.Details { title: "Salt", author: "" })),
    }

    other.rule("the state", "الدولة")
    desk.rule("state", "دولة", extra: ["كيان"])
    desk.rule("polity", "الدولة", allowed: ["state"], extra: ["كِيان"])
    expect names_listed(desk) == []
    desk.rule("state", "دولة")
    expect names_listed(desk) == ["state polity"]
  })
}

test "the list's second page starts where its first one ends" {
  play(() => {
    desk = Cast()
    for number in 1..=7 { desk.rule("term {number}", "دولة{"!".repeat(number)}") }
    expect names_listed(desk).last() == "term 5 term 7"
    tab = desk.hala.open_tab("/books/{desk.book}?tray=near_pairs&page=2")
    expect tab.is_visible("Near pairs (21)") and tab.texts(css(".pair a")) == ["term 6", "term 7"]
  })
}

test "neither a translator nor an admin can read the list, accept a pair or take that back" {
  play(() => {
    desk = Cast()
    desk.rule("state", "دولة")
    desk.rule("polity", "الدولة")
    reading = Server.desk.open(desk.book, :near_pairs, 1)
    expect desk.rami.send(reading) fails e and e.kind is :forbidden
    expect signed_in("admin").send(reading) fails e and e.kind is :not_found
    expect not desk.rami.open_tab("/books/{desk.book}").screen().contains("Near pairs")

    expect desk.rami.send(desk.accepting()) fails e and e.kind is :forbidden
    expect signed_in("admin").send(desk.accepting()) fails e and e.kind is :not_found
    desk.hala.send(desk.accepting())
    expect desk.rami.send(desk.taking_back("state")) fails e and e.kind is :forbidden
    expect signed_in("admin").send(desk.taking_back("state")) fails e and e.kind is :not_found
    tab = desk.rami.open_tab(desk.term_path("state"))
    expect tab.texts(css(".accepted a")) == ["polity"] and tab.count(css(".accepted button")) == 0
  })
}

// Rami has confirmed "state", and "polity" is near it.
fn desk_with_a_near_pair() -> Cast {
  desk = Cast()
  desk.ask(desk.rami, "state", "دولة")
  desk.rule("state", "دولة")
  desk.confirm(desk.rami, "state")
  desk.rule("polity", "الدولة")
  desk
}

test "accepting a pair adds no ruling, sends nothing back and allows no word" {
  play(() => {
    desk = desk_with_a_near_pair()
    tab = desk.hala.open_tab("/books/{desk.book}?tray=near_pairs")
    tab.click("Accept state and polity")
    expect tab.is_visible("Near pairs (0)") and tab.count(css(".pair")) == 0
    expect desk.dossier(each("state", "polity")).matter.ruling_number == 1
    expect desk.statuses("state") == [:confirmed]
    expect desk.rule("polity", "دولة") fails e and e.message.contains("“state” already has")

    tab.visit(desk.term_path("state"))
    expect tab.texts(css(".accepted p")) == ["Accepted as near polity, which is الدولة"]
    tab.click("polity")
    expect tab.texts(css(".accepted p")) == ["Accepted as near state, which is دولة"]
    expect tab.count(css(".near")) == 0
    tab.click("Take back the acceptance of state")
    expect tab.count(css(".accepted")) == 0 and tab.count(css(".near")) == 1
    expect names_listed(desk) == ["state polity"]
  })
}

test "an acceptance quiets only its own spellings, between its own terms" {
  (name, proposal, near) = each(
    ("polity", "الدولة", ""),
    ("state", "دولة", ""),
    ("polity", "الدَّولة", "state"),
    ("government", "الدولة", "state"),
  )

  play(() => {
    desk = desk_with_a_near_pair()
    desk.hala.send(desk.accepting())
    desk.ask(desk.nour, name, proposal)
    warned = desk.nour.send(Server.terms.rivals(desk.book, name, [proposal])).near
    expect warned.map(it => it.name).join(", ") == near
    expect desk.dossier(name).queries.last()?.near == warned
  })
}

test "another form or name ends an acceptance for good, and refuses an older screen" {
  play(() => {
    desk = desk_with_a_near_pair()
    late = desk.accepting()
    desk.hala.send(desk.accepting())
    desk.rule("polity", "الدولة", guidance: "With its article.")
    expect names_listed(desk) == []
    desk.rule("polity", "الدَّولة")
    expect names_listed(desk) == ["state polity"]
    desk.rule("polity", "الدولة")
    expect desk.hala.send(late) fails e and e.message.contains("changed since you saw it")
    expect names_listed(desk) == ["state polity"] and desk.dossier("state").accepted.is_empty()

    desk.hala.send(desk.accepting())
    desk.hala.send(desk.taking_back("polity"))
    expect names_listed(desk) == ["state polity"]
    desk.hala.send(desk.accepting())
    desk.respell("state", "statehood")
    expect names_listed(desk) == ["statehood polity"]
    desk.respell("statehood", "state")
    expect names_listed(desk) == ["state polity"]
  })
}

test "guidance, capitals, spacing or a new editor neither refuses an acceptance nor ends it" {
  is_accepted_first = each(false, true)
  play(() => {
    desk = desk_with_a_near_pair()
    accepting = desk.accepting()
    if is_accepted_first { desk.hala.send(accepting) }
    desk.rule("state", "دولة", guidance: "No vowels.")
    desk.respell("polity", " Polity")
    desk.hand_over_to("nour")
    if not is_accepted_first { desk.nour.send(accepting) }
    expect names_listed(Cast { ..desk, hala: desk.nour }) == []
  })
}

test "Accept is stopped once if the forms have changed under the editor's eyes" {
  play(() => {
    desk = desk_with_a_near_pair()
    tab = desk.hala.open_tab("/books/{desk.book}?tray=near_pairs")
    desk.rule("polity", "الدولة", extra: ["كيان"])
    test_tabs.wait(3s)
    tab.click("Accept state and polity")
    expect tab.has_text(css("body"), "has changed since") and names_listed(desk).size == 1
    tab.click("Accept state and polity")
    expect names_listed(desk) == []
  })
}

test "an older screen can't take back the acceptance that followed a new form" {
  play(() => {
    desk = desk_with_a_near_pair()
    desk.hala.send(desk.accepting())
    late = desk.taking_back("state")
    desk.rule("polity", "الدولة", extra: ["كيان"])
    desk.hala.send(desk.accepting())
    expect desk.hala.send(late) fails e and e.message.contains("changed since you saw it")
    expect names_listed(desk) == []
    expect desk.dossier("state").accepted.map(it => it.second.name) == ["polity"]
  })
}
