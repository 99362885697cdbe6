import test_tabs { css }
import server/scenarios
import ./account { signed_in }
import ./cast { Cast }
import ./glossary
import ./main { play }
import ./notes
import ./people { invited }

test "a new editor gets the book's rulings, but not its notes" with scenarios, test_tabs {
  play(() => {
    (desk, (omar, _)) = (Cast(), invited("omar", :editor))
    desk.rule("state", "دولة")
    _ = desk.hala.send(desk.noting("state", "Ask the author."))
    late = desk.ruling("state", "ولاية")

    tab = signed_in("admin").open_tab("/people")
    tab.type("New editor of The Long Nation", "omar")
    tab.click("Hand over The Long Nation")
    expect tab.is_visible("Edited by omar")
    expect omar.send(Server.glossary.list(desk.book)).map(it => it.wording) == ["دولة"]
    expect omar.send(Server.notes.list(desk.book)).is_empty()
    expect desk.hala.send(late) fails e and e.kind is :not_found
  })
}

test "only an admin hands a book over, and only to an editor" with scenarios {
  play(() => {
    (desk, admin) = (Cast(), signed_in("admin"))
    ((omar, omar_id), (_, dima_id)) = (invited("omar", :editor), invited("dima"))
    seen = Seen.of(admin.send(Server.handover.list())[0])
    expect omar.send(Server.handover.list()) fails e and e.kind is :forbidden
    expect omar.send(Server.handover.give(seen, omar_id)) fails e and e.kind is :forbidden
    expect admin.send(Server.handover.give(seen, dima_id)) fails e and e.kind is :invalid
    expect admin.send(Server.glossary.list(desk.book)) fails e and e.kind is :not_found
  })
}

// Rami and Nour have each confirmed a ruling that has since been changed.
fn desk_with_corrections() -> Cast {
  desk = Cast()
  for translator in [desk.nour, desk.rami] { desk.ask(translator, "state", "ولاية") }
  desk.rule("state", "ولاية")
  for translator in [desk.nour, desk.rami] { desk.confirm(translator, "state") }
  desk.rule("state", "دولة")
  desk
}

test "a translator who becomes the editor still gets their query back" with scenarios, test_tabs {
  had_left = each(false, true)
  play(() => {
    desk = desk_with_corrections()
    desk.ask(desk.nour, "nation", "أمة")
    if had_left { desk.take_off("rami") }
    desk.hand_over_to("rami")

    tab = desk.rami.open_tab("/")
    expect tab.texts(css(".book .badge")) == ["1 to rule on", "1 to confirm"]
    tab.click("The Long Nation")
    expect tab.texts(css("nav .badge")) == ["2"]
    expect tab.has_text(css(".attention"), "1 query has come back")
    tab.click("To confirm (1)")
    expect not tab.has_text(css(".byline"), "has left")
    tab.click("Confirm state")
    expect tab.texts(css("nav .badge")) == ["1"] and tab.count(css(".attention")) == 0
    expect tab.is_visible("With translators (1)")
  })
}

test "a translator who becomes the editor is on the team once" with scenarios, test_tabs {
  play(() => {
    desk = Cast()
    desk.hand_over_to("rami")
    tab = desk.rami.open_tab("/books/{desk.book}/team")
    expect tab.texts(css(".list bdi")) == ["rami", "nour"]

    desk.hand_over_to("hala")
    tab.reload()
    expect tab.texts(css(".list bdi")) == ["hala", "nour", "rami"]
  })
}

test "an editor's open desk becomes a translator's when the book is handed on"
    with scenarios, test_tabs {
  play(() => {
    desk = desk_with_corrections()
    desk.hand_over_to("rami")
    tab = desk.rami.open_tab("/books/{desk.book}")
    tab.click("With translators (1)")
    desk.hand_over_to("hala")
    test_tabs.wait(3s)
    expect not tab.is_visible("With translators (1)")
    expect tab.count(css(`[role=tab][tabindex="0"]`)) == 1
    tab.click("To confirm (1)")
    expect tab.is_visible("Confirm state")
  })
}
