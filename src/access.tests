import server/access_test { Customer }
import server/scenarios { TestClient, anonymous }
import server/two_worlds
import ./account { joined, signed_in }
import ./books
import ./cast { Cast }
import ./glossary
import ./main { play }
import ./people { invited }
import ./queries
import ./team
import ./term { Name }
import ./terms

// These fail if a user can see or change what's another's, or use what their role may not. They
// find each export by themselves. One is about accounts, and the other has every other route.
test "each route for accounts keeps users apart" with scenarios {
  set_time_limit(5m)
  access_test.run(play, set_up_users, [
    :shared("/_calls/account/join"),
    :shared("/_calls/reset/*"),
    :untested("/* except {account_routes}"),
  ])
}

test "each other route keeps books apart, and translators from the editor's work" with scenarios {
  set_time_limit(5m)
  access_test.run(play, set_up_book, [:untested(account_routes)])
}

// Opening a book is here because the second test needs each team to have just one.
const account_routes = """
  /_calls/account/* /_calls/people/* /_calls/reset/* /_calls/session /_calls/sign_out
  /_calls/books/open /_calls/handover/*
  """

// The tests above let a `:shared` route send anything. This one plays a scene twice, changing only
// a secret, and fails if any route then sends an outsider something different.
test "only staff can tell what a member's email address is" with scenarios {
  set_time_limit(5m)
  two_worlds.run(play, worlds => {
    (admin, (bo, _)) = (signed_in("admin"), invited("bo"))
    book = admin.send(Server.books.open(books.Details { title: "Salt", author: "" }))
    admin.send(Server.team.add(book, "bo@example.com"))
    desk = Cast { book, hala: admin, rami: bo, nour: bo }
    _ = worlds.secretly_either(
      owner: admin,
      outsiders: [bo, anonymous()],
      () => admin.post_call(Server.people.invite("Ann", "ann@example.com", :translator)),
      () => admin.post_call(Server.people.invite("Ann", "amy@example.com", :translator)),
    )

    // two_worlds can't make up these calls.
    desk.ask(bo, "salt", "ملح")
    salt = desk.term_id("salt")
    replies = [
      bo.post_call(desk.ruling("salt", "ملح")),
      bo.post_call(desk.restoring("salt", 1)),
      bo.post_call(desk.noting("salt", "Mine.")),
      bo.post_call(desk.respelling("salt", "sea salt")),
      bo.post_call(Server.glossary.remove(book, salt, calls.Seen.of("salt"))),
    ]

    expect replies.all(it => it.status() == 403)
    _ = bo.send(Server.terms.rivals(book, "ann@example.com", ["ann@example.com"]))
  })
}

// List what a lower role may use after `except`, so that a route that's added later is refused too.
const only_for_admins = """
  /_calls/people/* /_calls/handover/* except /_calls/people/list /_calls/people/invite
  /_calls/people/withdraw
  """

// This is called for each of two users, on one server. If the test can't make an export work, it
// prints a line to add here, and a release waits for that.
fn set_up_users(name: Str) -> Customer {
  (user, signed_out, admin) = (joined(name), joined("old-{name}"), signed_in("admin"))
  expect signed_out.post("/_calls/sign_out", "").status() == 204
  ((clerk, _), (leaver, leaver_id)) =
    (invited("clerk-{name}", :editor), invited("left-{name}", :editor))
  Customer {
    people: [user],
    staff: [copy admin, copy clerk],  // They may see every user's data.
    staff_only: ["/_calls/people/*", "/_calls/books/open", "/_calls/handover/*"],
    refused: [(signed_out, "/_calls/account/my_name"), (clerk, only_for_admins)],
    leavers: [(leaver, admin.new_call(Server.people.set_disabled(leaver_id, true)))],
  }
}

const only_for_editors = """
  /_calls/* except /_calls/account/* /_calls/reset/* /_calls/session /_calls/sign_out
  /_calls/books/mine /_calls/books/one /_calls/team/list /_calls/glossary/list
  /_calls/terms/one /_calls/terms/rivals /_calls/desk/open
  /_calls/queries/ask /_calls/queries/withdraw /_calls/queries/confirm
  """

fn set_up_book(name: Str) -> Customer {
  ((editor, _), translator) = (invited("editor-{name}", :editor), joined(name))
  (leaver, leaver_id) = invited("left-{name}")
  book = editor.send(Server.books.open(books.Details { title: "{name}'s book", author: name }))
  for who in ["{name}", "left-{name}"] { editor.send(Server.team.add(book, "{who}@example.com")) }

  use_each_route(Cast { book, hala: editor, rami: translator, nour: leaver }, name)
  Customer {
    people: [copy editor, copy translator],
    refused: [(translator, only_for_editors)],
    leavers: [(leaver, editor.new_call(Server.team.remove(book, leaver_id)))],
  }
}

// Sends the calls that the test couldn't make up by itself, and leaves a query in each state.
fn use_each_route(desk: Cast, name: Str) {
  Cast { book, hala, rami, nour } = desk
  science: Name = "{name}'s science"
  desk.ask(nour, science, "علم")
  desk.ask(rami, science, "علم")
  desk.rule(science, "عِلْم", guidance: "{name}'s guidance")
  _ = hala.send(desk.noting(science, "{name}'s note"))
  desk.confirm(rami, science)
  _ = rami.send(Server.terms.rivals(book, "flag", ["علم"]))

  desk.rule("{name}'s stat", "دولة")
  desk.respell("{name}'s stat", "{name}'s state")
  desk.rule("{name}'s state", "كيان")
  desk.restore("{name}'s state", 1)

  desk.rule("{name}'s polity", "الدولة")
  hala.send(desk.accepting())
  hala.send(desk.taking_back("{name}'s polity"))
  hala.send(desk.accepting())

  desk.ask(rami, "slip", "زلة")
  rami.send(Server.queries.withdraw(book, desk.seen(rami, "slip").value.query_id))
  desk.ask(rami, "slip", "معرفة")
  desk.ask(rami, science, "دراية")
  upholding = desk.upholding(rami, science, reply: "{name}'s reply")
  _ = hala.send(Server.queries.refile(book, desk.seen(rami, "slip"), science))
  hala.send(upholding)
  hala.send(Server.glossary.remove(book, desk.term_id("slip"), calls.Seen.of("slip")))
}
