import test_tabs { css, open_tab }
import server/scenarios { TestClient, anonymous, checkpoint }
import ./account { mailed_code, signed_in }
import ./cast { Cast }
import ./main { play }
import ./people
import ./reset
import ./roles { Role }

// Returns someone whom the admin has invited, and their account's id.
pub fn invited(name: Str, role: Role = :translator) -> (TestClient, Text) {
  (admin, since) = (signed_in("admin"), checkpoint())
  admin.send(Server.people.invite(name, "{name}@example.com", role))
  anonymous().send(Server.reset.set_password(mailed_code(name, since), "a-password"))
  (signed_in(name), id_of(admin, name))
}

pub fn id_of(staff: TestClient, name: Str) -> Text {
  everyone = staff.send(Server.people.list())
  copy (everyone.first_where(it => it.email == "{name}@example.com") else panic("not listed")).id
}

test "an admin invites someone as staff, demotes them, and disables them"
    with scenarios, test_tabs {
  play(() => {
    (office, since) = (signed_in("admin").open_tab("/account"), checkpoint())
    office.click("People")
    office.type("Their name", "ann")
    office.type("Their email", "ann@example.com")
    office.type("Their role", "editor")
    office.click("Invite")
    anonymous().send(Server.reset.set_password(mailed_code("ann", since), "a-password"))

    ann = signed_in("ann")
    expect ann.send(Server.people.list()).size == 2
    office.click("Make ann@example.com translator")
    expect ann.send(Server.people.list()) fails e and e.kind is :forbidden
    office.click("Disable ann@example.com")
    expect ann.send(Server.people.list()) fails e and e.kind is :signed_out
  })
}

test "staff can't give a role, or change their equals or an admin" with scenarios {
  play(() => {
    ((ann, _), _) = (invited("ann", :editor), invited("bo", :editor))
    inviting = Server.people.invite("cy", "cy@example.com", :editor)
    expect ann.send(inviting) fails e and e.kind is :forbidden
    for person in ann.send(Server.people.list()) {
      expect ann.send(Server.people.set_disabled(person.id, true)) fails e and e.kind is :forbidden
    }
  })
}

test "an admin can disable another, even the first, but not themselves" with scenarios {
  play(() => {
    ((ann, ann_id), first) = (invited("ann", :admin), signed_in("admin"))
    ann.send(Server.people.set_disabled(id_of(ann, "admin"), true))
    expect first.send(Server.people.list()) fails e and e.kind is :signed_out
    expect ann.send(Server.people.set_disabled(ann_id, true)) fails e and e.kind is :forbidden
  })
}

test "an editor can't disable or enable a translator, on their own book or another's"
    with scenarios {
  play(() => {
    (desk, (omar, _), admin) = (Cast(), invited("omar", :editor), signed_in("admin"))
    id = id_of(admin, "rami")
    for editor in [desk.hala, omar] {
      expect editor.send(Server.people.set_disabled(id, true)) fails e and e.kind is :forbidden
    }

    expect desk.rami.send(Server.account.my_name()) == "rami"
    admin.send(Server.people.set_disabled(id, true))
    for editor in [desk.hala, omar] {
      expect editor.send(Server.people.set_disabled(id, false)) fails e and e.kind is :forbidden
    }

    signing_in = Server.account.sign_in("rami@example.com", "a-password")
    expect anonymous().send(signing_in) fails e and e.kind is :forbidden
    admin.send(Server.people.set_disabled(id, false))
    expect signed_in("rami").send(Server.account.my_name()) == "rami"
  })
}

test "an editor can't enable, delete or renew a disabled invitation" with scenarios {
  play(() => {
    ((omar, _), admin) = (invited("omar", :editor), signed_in("admin"))
    inviting = Server.people.invite("dima", "dima@example.com", :translator)
    omar.send(inviting)
    id = id_of(admin, "dima")
    admin.send(Server.people.set_disabled(id, true))
    expect omar.send(Server.people.withdraw(id)) fails e and e.kind is :forbidden
    expect omar.send(Server.people.set_disabled(id, false)) fails e and e.kind is :forbidden
    expect omar.send(inviting) fails e and e.kind is :invalid
    expect admin.send(Server.people.list()).filter(it => it.is_disabled).map(it => it.id) == [id]

    for is_disabled in [false, true] { admin.send(Server.people.set_disabled(id, is_disabled)) }
    admin.send(Server.people.withdraw(id))
    omar.send(inviting)
  })
}

test "only an admin is offered Disable, Enable, or Delete for a disabled invitation"
    with scenarios, test_tabs {
  play(() => {
    (desk, admin) = (Cast(), signed_in("admin"))
    admin.send(Server.people.invite("dima", "dima@example.com", :translator))
    admin.send(Server.people.invite("ziad", "ziad@example.com", :translator))
    admin.send(Server.people.invite("omar", "omar@example.com", :editor))
    office = admin.open_tab("/people")
    office.click("Disable dima@example.com")
    office.click("Disable nour@example.com")

    tab = desk.hala.open_tab("/people")
    expect tab.texts(css(".list button")) == ["Delete"]
    tab.click("Delete ziad@example.com")
    office.click("Enable nour@example.com")
    office.click("Delete dima@example.com")
    left = admin.send(Server.people.list())
    expect left.map(it => it.name) == ["Admin", "hala", "rami", "nour", "omar"]
    expect not left.any(it => it.is_disabled)
  })
}
