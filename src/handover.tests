import test_tabs
import server/scenarios
import ./account { signed_in }
import ./cast { Cast }
import ./glossary
import ./main { play }
import ./notes
import ./people { invited }

test "a new editor gets the book's rulings, but not its notes" with scenarios, test_tabs {
  play(() => {
    (desk, (omar, _)) = (Cast(), invited("omar", :editor))
    desk.rule("state", "دولة")
    _ = desk.hala.send(desk.noting("state", "Ask the author."))
    late = desk.ruling("state", "ولاية")

    tab = signed_in("admin").open_tab("/people")
    tab.type("New editor of The Long Nation", "omar")
    tab.click("Hand over The Long Nation")
    expect tab.is_visible("Edited by omar")
    expect omar.send(Server.glossary.list(desk.book)).map(it => it.wording) == ["دولة"]
    expect omar.send(Server.notes.list(desk.book)).is_empty()
    expect desk.hala.send(late) fails e and e.kind is :not_found
  })
}

test "only an admin hands a book over, and only to an editor" with scenarios {
  play(() => {
    (desk, admin) = (Cast(), signed_in("admin"))
    ((omar, omar_id), (_, dima_id)) = (invited("omar", :editor), invited("dima"))
    seen = Seen.of(admin.send(Server.handover.list())[0])
    expect omar.send(Server.handover.list()) fails e and e.kind is :forbidden
    expect omar.send(Server.handover.give(seen, omar_id)) fails e and e.kind is :forbidden
    expect admin.send(Server.handover.give(seen, dima_id)) fails e and e.kind is :invalid
    expect admin.send(Server.glossary.list(desk.book)) fails e and e.kind is :not_found
  })
}
