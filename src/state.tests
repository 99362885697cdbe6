// These tests break each rule on purpose. The mutations never do, so nothing else would notice if a
// rule were weakened or removed.

const halas_book = Book { title: "The Long Nation", author: "", editor_id: "hala" }
const seat = Seat { since: Moment.epoch() }

fn sample() -> State {
  var db = State {}
  db.books.insert("book", halas_book)
  for name in ["rami", "nour"] { db.seats.insert(("book", name), seat) }
  db
}

table role_of(user_id: Str) -> Role {
  "admin"          => :admin
  "hala" or "omar" => :editor
  else             => :translator
}

// Returns whether the rules let `user_id` make this edit to the sample.
fn is_allowed(user_id: Str, make_edit: fn(edit State)) -> Bool {
  before = sample()
  var after = copy before
  var tx = saved_state.fake_tx(user_id, Moment.epoch(), role_of(user_id).rank())
  make_edit(edit after)
  saved_state.run_rules(before, after, edit tx)
  tx.broken_rule is none
}

test "only staff can set someone else's name" {
  expect is_allowed("rami", db => db.names.put("rami", "Rami"))
  expect not is_allowed("nour", db => db.names.put("rami", "Rami"))
  expect is_allowed("hala", db => db.names.put("rami", "Rami"))
}

test "only an editor opens a book, and in their own name" {
  expect is_allowed("hala", db => db.books.put("new", halas_book))
  expect not is_allowed("omar", db => db.books.put("new", halas_book))
  expect not is_allowed("rami", db => db.books.put("new", Book { ..halas_book, editor_id: "rami" }))
}

test "only its editor retitles a book, and nobody removes one" {
  user = each("hala", "omar", "rami", "admin")
  retitled = Book { ..halas_book, title: "Nations" }
  expect is_allowed(user, db => db.books.put("book", retitled)) == (user == "hala")
  expect not is_allowed(user, db => db.books.remove("book"))
}

test "only a book's editor chooses its translators" {
  user = each("hala", "omar", "rami", "admin")
  expect is_allowed(user, db => db.seats.put(("book", "omar"), seat)) == (user == "hala")
  expect is_allowed(user, db => db.seats.remove(("book", "nour"))) == (user == "hala")
}
