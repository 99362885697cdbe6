// These tests break each rule on purpose. The mutations never do, so nothing else would notice if a
// rule were weakened or removed.

const halas_book = Book { title: "The Long Nation", author: "", editor_id: "hala" }
const seat = Seat { since: Moment.epoch() }

const waiting = Query {
  term_id: "science",
  asker_id: "rami",
  question: query.Question {
    sentence: "It is a science.",
    place: "",
    proposal: "عِلْم",
    comment: "",
  },
  asked_at: Moment.epoch(),
  first_ruling: 3,
}

// Rami confirmed the first of the term's two rulings.
const sent_back = Query { ..waiting, first_ruling: 1, confirmed_ruling: 1 }

fn ruling_of(wording: term.Wording, shares_with: List<Text> = []) -> term.Ruling {
  term.Ruling { wording, guidance: "", shares_with, editor_id: "hala", given_at: Moment.epoch() }
}

fn put_term(edit db: State, name: term.Name, rulings: List<term.Ruling>, revision: Int? = none) {
  db.terms.put(("book", name), Term { name, rulings, revision: revision else rulings.size })
}

fn put_query(edit db: State, id: Str, row: Query) { db.queries.put(("book", id), row) }

fn sample() -> State {
  var db = State {}
  db.books.insert("book", halas_book)
  for name in ["rami", "nour"] { db.seats.insert(("book", name), seat) }
  put_term(edit db, "science", [ruling_of("معرفة"), ruling_of("عِلْم")])
  put_query(edit db, "waiting", waiting)
  put_query(edit db, "sent back", sent_back)
  db
}

table role_of(user_id: Str) -> Role {
  "admin"          => :admin
  "hala" or "omar" => :editor
  else             => :translator
}

// Returns whether the rules let `user_id` make this edit to the sample.
fn is_allowed(user_id: Str, make_edit: fn(edit State)) -> Bool {
  is_allowed_as(user_id, role_of(user_id), make_edit)
}

fn is_allowed_as(
  user_id: Str,
  role: Role,
  before: State = sample(),
  make_edit: fn(edit State),
) -> Bool {
  var after = copy before
  var tx = saved_state.fake_tx(user_id, Moment.epoch(), role.rank())
  make_edit(edit after)
  saved_state.run_rules(before, after, edit tx)
  tx.broken_rule is none
}

test "only staff can set someone else's name" {
  expect is_allowed("rami", db => db.names.put("rami", "Rami"))
  expect not is_allowed("nour", db => db.names.put("rami", "Rami"))
  expect is_allowed("hala", db => db.names.put("rami", "Rami"))
}

test "no term or person is given a name that looks blank, but one that's saved can stay" {
  expect not is_allowed("rami", db => db.names.put("rami", "\u{200F}"))
  expect not is_allowed("hala", db => put_term(edit db, "\u{200F}", []))

  var before = sample()
  put_term(edit before, "\u{200F}", [])
  expect is_allowed_as("hala", :editor, before: before, db => put_term(edit db, "\u{200F}", [
    ruling_of("راية"),
  ]))
}

test "no new title or sentence looks blank, but one that's saved can stay" {
  untitled = Book { ..halas_book, title: "\u{200F}" }
  unquoted = Query {
    ..waiting,
    question: query.Question { ..waiting.question, sentence: "\u{200F}" },
  }

  expect not is_allowed("hala", db => db.books.put(each("book", "new"), untitled))
  expect not is_allowed("rami", db => put_query(edit db, "new", unquoted))

  var before = sample()
  before.books.put("book", untitled)
  put_query(edit before, "waiting", unquoted)
  expect is_allowed_as("hala", :editor, before: before, db => {
    db.books.put("book", Book { ..untitled, author: "E. M. Hart" })
    put_query(edit db, "waiting", Query { ..unquoted, first_ruling: 2 })
  })
}

test "only an editor opens a book, and in their own name" {
  expect is_allowed("hala", db => db.books.put("new", halas_book))
  expect not is_allowed("omar", db => db.books.put("new", halas_book))
  expect not is_allowed("rami", db => db.books.put("new", Book { ..halas_book, editor_id: "rami" }))
}

test "only its editor retitles a book, and nobody removes one" {
  user = each("hala", "omar", "rami", "admin")
  retitled = Book { ..halas_book, title: "Nations" }
  expect is_allowed(user, db => db.books.put("book", retitled)) == (user == "hala")
  expect not is_allowed(user, db => db.books.remove("book"))
}

test "only an admin hands a book over" {
  user = each("hala", "omar", "rami", "admin")
  omars_book = Book { ..halas_book, editor_id: "omar" }
  expect is_allowed(user, db => db.books.put("book", omars_book)) == (user == "admin")
}

test "only a book's editor chooses its translators" {
  user = each("hala", "omar", "rami", "admin")
  expect is_allowed(user, db => db.seats.put(("book", "omar"), seat)) == (user == "hala")
  expect is_allowed(user, db => db.seats.remove(("book", "nour"))) == (user == "hala")
}

test "nobody is deleted while they're on a book" {
  person = each("hala", "rami", "omar")
  var before = sample()
  before.names.put(person, "Someone")
  expect is_allowed_as("admin", :admin, before: before, db => db.names.remove(person))
    == (person == "omar")
}

test "a translator may raise a term, but only the editor rules on it" {
  user = each("hala", "omar", "rami", "admin")
  expect is_allowed(user, db => put_term(edit db, "flag", [])) == (user is "hala" | "rami")
  expect is_allowed(user, db => put_term(edit db, "flag", [ruling_of("راية")])) == (user == "hala")
}

test "an editor who is demoted can change nothing in their book" {
  role = each(Role.editor, Role.translator)
  verdicts = [
    is_allowed_as("hala", role, db => db.books.put("book", Book {
      ..halas_book,
      title: "Nations",
    })),
    is_allowed_as("hala", role, db => db.seats.remove(("book", "nour"))),
    is_allowed_as("hala", role, db => put_term(edit db, "flag", [ruling_of("راية")])),
    is_allowed_as("hala", role, db => put_query(edit db, "waiting", Query {
      ..waiting,
      first_ruling: 2,
    })),
  ]

  expect verdicts == [role is :editor; 4]
}

test "a ruling is never edited or erased" {
  (first, second) = (ruling_of("معرفة"), ruling_of("عِلْم"))
  expect is_allowed("hala", db => put_term(edit db, "science", [first, second, ruling_of("علم")]))
  expect not is_allowed(
    "hala",
    db => put_term(edit db, "science", [first, ruling_of("علم")], revision: 3),
  )
  expect not is_allowed("hala", db => put_term(edit db, "science", [first], revision: 3))
  expect not is_allowed("hala", db => db.terms.remove(("book", "science")))
}

test "a term that has a ruling only takes another name with a new one" {
  (name, is_ruled_again) = (each("knowledge", " Science\u{200F}"), each(false, true))
  var renamed = Term {
    name,
    rulings: [ruling_of("معرفة"), ruling_of("عِلْم")],
    revision: if name == "knowledge" { 3 } else { 2 },
  }

  if is_ruled_again { renamed.rulings.push(ruling_of("عِلْم")) }
  expect is_allowed("hala", db => db.terms.put(("book", "science"), renamed))
    == (is_ruled_again or name != "knowledge")
}

test "no term takes a name that another has, but namesakes that are saved can stay" {
  var before = sample()
  for name in ["people's will", "people’s will", "will"] { put_term(edit before, Text(name), []) }
  (id, name, is_free) = each(
    ("new", "people‘s will", false),
    ("will", "people‘s will", false),
    ("new", "peoples will", true),
    ("people’s will", "People’s Will", true),
  )

  expect is_allowed_as("hala", :editor, before: before, db => db.terms.put(("book", id), Term {
    name,
  })) == is_free
}

test "a ruled term's revision goes up just when its name or its forms change" {
  (name, wording, has_extra) = (each("science", "knowledge"), each("عِلْم", "علم"), each(false, true))
  var ruled = Term {
    name,
    rulings: [ruling_of("معرفة"), ruling_of("عِلْم"), ruling_of(wording)],
    revision: each(1, 2, 3),
  }

  if has_extra {
    ruled.rulings[2].extra_forms.push(term.Form { spelling: "علوم", shares_with: [] })
  }

  is_changed = name != "science" or wording != "عِلْم" or has_extra
  expect is_allowed("hala", db => db.terms.put(("book", "science"), ruled))
    == (ruled.revision == if is_changed { 3 } else { 2 })
}

test "only a book's editor accepts a near pair, as its terms stand, or takes that back" {
  user = each("hala", "omar", "rami", "admin")
  accepted = Acceptance { first_revision: each(0, 1, 2), second_revision: each(1, 2, 3) }
  key: (Text, Text, Text) = ("book", "lore", "science")
  var before = sample()
  put_term(edit before, "lore", [ruling_of("العلم")])
  expect is_allowed_as(user, role_of(user), before: before, db => db.acceptances.put(key, accepted))
    == (user == "hala" and accepted == Acceptance { first_revision: 1, second_revision: 2 })

  before.acceptances.put(key, accepted)
  expect is_allowed_as(user, role_of(user), before: before, db => db.acceptances.remove(key))
    == (user == "hala")
}

test "two terms share a word only if the editor has allowed that pair" {
  expect is_allowed("hala", db => put_term(edit db, "flag", [ruling_of("عَلَم", ["science"])]))
  unallowed = ruling_of("عَلَم", each([], ["flag"], ["banner"]))
  expect not is_allowed("hala", db => put_term(edit db, "flag", [unallowed]))
}

test "a pair that's allowed one word isn't allowed another" {
  (for_wording, for_extra) = (each(false, true), each(false, true))
  var before = sample()
  put_term(edit before, "lore", [
    term.Ruling {
      ..ruling_of("تراث"),
      extra_forms: [term.Form { spelling: "حكمة", shares_with: [] }],
    },
  ])
  given = term.Ruling {
    ..ruling_of("تُراث", if for_wording { ["lore"] } else { [] }),
    extra_forms: [
      term.Form { spelling: "حِكمة", shares_with: if for_extra { ["lore"] } else { [] } },
    ],
  }

  expect is_allowed_as("hala", :editor, before: before, db => put_term(edit db, "wisdom", [given]))
    == (for_wording and for_extra)
}

test "only a book's translator asks, and what they asked is never rewritten" {
  user = each("hala", "rami", "nour")
  expect is_allowed(user, db => put_query(edit db, "new", waiting)) == (user == "rami")
  expect not is_allowed("omar", db => put_query(edit db, "new", Query {
    ..waiting,
    asker_id: "omar",
  }))

  unvowelled = Query { ..waiting, question: query.Question { ..waiting.question, proposal: "علم" } }
  expect not is_allowed(user, db => put_query(edit db, "waiting", unvowelled))
}

test "only its asker withdraws a query, and only until it's answered" {
  user = each("hala", "rami", "nour")
  expect is_allowed(user, db => db.queries.remove(("book", "waiting"))) == (user == "rami")
  expect not is_allowed(user, db => db.queries.remove(("book", "sent back")))
}

test "only the editor answers a query, and only while it waits" {
  user = each("hala", "rami")
  upheld = Query { ..waiting, first_ruling: 2 }
  expect is_allowed(user, db => put_query(edit db, "waiting", upheld)) == (user == "hala")
  expect not is_allowed(user, db => put_query(edit db, "new", upheld))
  expect not is_allowed(user, db => put_query(edit db, "sent back", waiting))
}

test "only its asker confirms a query, and only the ruling in force" {
  (user, number) = (each("hala", "rami", "nour"), each(0, 2, 3))
  confirmed = Query { ..sent_back, confirmed_ruling: number }
  expect is_allowed(user, db => put_query(edit db, "sent back", confirmed))
    == (user == "rami" and number == 2)
}

test "a query isn't confirmed while it waits, or by an asker who has left" {
  too_soon = Query { ..waiting, confirmed_ruling: 2 }
  expect not is_allowed("rami", db => put_query(edit db, "waiting", too_soon))

  var without_rami = sample()
  without_rami.seats.remove(("book", "rami"))
  confirmed = Query { ..sent_back, confirmed_ruling: 2 }
  expect not is_allowed_as(
    "rami",
    :translator,
    before: without_rami,
    db => put_query(edit db, "sent back", confirmed),
  )
}

test "nobody erases a confirmation" {
  erased = Query { ..sent_back, confirmed_ruling: none }
  expect not is_allowed(each("hala", "rami", "omar"), db => put_query(edit db, "sent back", erased))
}

test "a query's term exists, and its next ruling will reach the query" {
  expect not is_allowed("rami", db => put_query(edit db, "new", Query {
    ..waiting,
    first_ruling: 4,
  }))

  expect not is_allowed("hala", db => put_query(edit db, "waiting", Query {
    ..waiting,
    term_id: "flag",
  }))
}

test "a term isn't removed while a query is about it" {
  is_asked_about = each(false, true)
  var before = sample()
  put_term(edit before, "flag", [])
  if is_asked_about {
    put_query(edit before, "new", Query { ..waiting, term_id: "flag", first_ruling: 1 })
  }

  expect is_allowed_as("hala", :editor, before: before, db => db.terms.remove(("book", "flag")))
    != is_asked_about
}

fn note_by(owner: Str, text: term.NoteText) -> Private<Note> {
  Private(owner, Note { text, saved_at: Moment.epoch() })
}

test "only its writer changes a note" {
  user = each("hala", "omar", "rami", "admin")
  key: (Text, Text, Text) = ("hala", "book", "science")
  expect is_allowed(user, db => db.notes.put(key, note_by(user, "New."))) == (user == "hala")
  expect not is_allowed(user, db => db.notes.put(key, note_by("omar", "New.")))

  var noted = sample()
  noted.notes.put(key, note_by("hala", "Ask the author."))
  verdicts = [
    is_allowed_as(
      user,
      role_of(user),
      before: noted,
      db => db.notes.put(key, note_by("hala", "New.")),
    ),
    is_allowed_as(user, role_of(user), before: noted, db => db.notes.remove(key)),
  ]

  expect verdicts == [user == "hala"; 2]
}
