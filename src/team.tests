import test_tabs { css }
import server/scenarios
import ./account { joined, signed_in }
import ./books
import ./cast { Cast }
import ./main { play }
import ./people { id_of, invited }

test "the editor adds a translator by their address, and takes them off" with scenarios, test_tabs {
  play(() => {
    (desk, dima) = (Cast(), joined("dima"))
    tab = desk.hala.open_tab("/books/{desk.book}/team")
    tab.type("Their email", "Dima@Example.com")
    tab.click("Add to the team")
    expect tab.texts(css(".translator bdi")) == ["dima", "nour", "rami"]
    expect dima.send(Server.books.mine()).size == 1

    tab.click("Remove dima")
    tab.click("Take them off")
    expect tab.texts(css(".translator bdi")) == ["nour", "rami"]
    expect dima.send(Server.books.mine()).is_empty()
    expect dima.open_tab("/books/{desk.book}/team")
      .is_visible("That book isn't one of yours. Ask its editor to add you.")
  })
}

test "the editor is told why someone can't be added" with scenarios {
  play(() => {
    desk = Cast()
    for (name, reason) in [("nobody", "Invite them"), ("rami", "already"), ("hala", "already")] {
      expect desk.hala.send(Server.team.add(desk.book, "{name}@example.com")) fails e
        and e.message.contains(reason)
    }
  })
}

test "neither a translator nor another editor can change the team" with scenarios, test_tabs {
  play(() => {
    (desk, (omar, omar_id)) = (Cast(), invited("omar", :editor))
    tab = desk.rami.open_tab("/books/{desk.book}/team")
    expect not tab.is_visible("Add to the team") and not tab.is_visible("Remove nour")
    for call in [
      Server.team.add(desk.book, "omar@example.com"),
      Server.team.remove(desk.book, omar_id),
    ] {
      expect desk.rami.send(call) fails e and e.kind is :forbidden
      expect omar.send(call) fails e and e.kind is :not_found
    }
  })
}

test "an editor who is demoted loses their books" with scenarios {
  play(() => {
    (omar, omar_id) = invited("omar", :editor)
    id = omar.send(Server.books.open(books.Details { title: "Salt", author: "" }))
    signed_in("admin").send(Server.people.set_role(omar_id, :translator))
    expect omar.send(Server.books.mine()).is_empty()
    expect omar.send(Server.team.list(id)) fails e and e.kind is :not_found
  })
}

test "another editor can't take someone off the team by deleting their invitation" with scenarios {
  play(() => {
    (desk, (omar, _)) = (Cast(), invited("omar", :editor))
    desk.hala.send(Server.people.invite("dima", "dima@example.com", :translator))
    desk.hala.send(Server.team.add(desk.book, "dima@example.com"))
    deleting = Server.people.withdraw(id_of(omar, "dima"))
    expect omar.send(deleting) fails e and e.message.contains("on a book")
    expect desk.hala.send(Server.team.list(desk.book)).map(it => it.name)
      == ["dima", "nour", "rami"]

    desk.take_off("dima")
    omar.send(deleting)
    expect not omar.send(Server.people.list()).any(it => it.email == "dima@example.com")
  })
}

test "deleting an invitation doesn't leave a book with no editor" with scenarios {
  play(() => {
    (desk, admin) = (Cast(), signed_in("admin"))
    admin.send(Server.people.invite("omar", "omar@example.com", :editor))
    desk.hand_over_to("omar")
    deleting = Server.people.withdraw(id_of(admin, "omar"))
    expect admin.send(deleting) fails e and e.message.contains("on a book")
    expect desk.rami.send(Server.books.one(desk.book)).editor == "omar"

    desk.hand_over_to("hala")
    admin.send(deleting)
  })
}
