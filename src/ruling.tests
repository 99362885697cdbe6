import ./term { Term }

// In these tests, a term's id is its name.
fn glossary() -> State {
  var db = State {}
  for name in ["science", "flag", "knowledge"] { db.terms.insert(("book", name), Term { name }) }
  db.terms.insert(("other book", "banner"), Term { name: "banner" })
  db
}

fn is_given(
  edit db: State,
  id: Str,
  wording: Wording,
  allowed: List<Text> = [],
  book_id: Str = "book",
) -> Bool {
  decision = Decision {
    wording,
    extra_forms: "",
    guidance: "",
    allowed: allowed.map(name => Tick { id: name, name, forms: [Text(wording)] }),
  }

  give(edit db, book_id, id, decision, "hala", Moment.epoch()) catch _ { return false }
  true
}

test "a second term gets a word only if that pair is allowed" {
  var db = glossary()
  expect is_given(edit db, "science", "عِلْم")
  expect not is_given(edit db, "flag", each("عِلْم", "عَلَم", "علم", "عـلـم"), each([], ["knowledge"]))
  expect db.terms.get(("book", "flag")) == Term { name: "flag" }
  expect is_given(edit db, "flag", "عَـلَم", ["science"])
  expect db.terms.get(("book", "flag"))?.ruling()?.wording == "عَـلَم"
  expect db.terms.get(("book", "science"))?.ruling()?.wording == "عِلْم"
}

test "the Quran's sign for a long vowel doesn't hide a clash" {
  var db = glossary()
  expect is_given(edit db, "science", "سوء")
  expect not is_given(edit db, "flag", "سُو\u{0653}ء")
}

test "a third term needs both of its pairs allowed" {
  var db = glossary()
  expect is_given(edit db, "science", "علم") and is_given(edit db, "flag", "علم", ["science"])
  expect not is_given(edit db, "knowledge", "علم", each(["science"], ["flag"]))
  expect is_given(edit db, "knowledge", "علم", ["science", "flag"])
}

test "a pair stays allowed while it stays on its word, and no longer" {
  var db = glossary()
  expect is_given(edit db, "science", "علم") and is_given(edit db, "flag", "علم", ["science"])
  expect is_given(edit db, "science", "عِلْم") and is_given(edit db, "flag", "عَلَم")

  expect is_given(edit db, "flag", "راية")
  expect not is_given(edit db, "flag", "علم")
  expect not is_given(edit db, "science", "راية")
}

test "ticking a term that doesn't have the word allows nothing for later" {
  var db = glossary()
  expect is_given(edit db, "science", "علم", ["flag"])
  expect not is_given(edit db, "flag", "علم")
}

test "a word is free once its term has left it, and in another book" {
  var db = glossary()
  expect is_given(edit db, "flag", "علم")
  expect is_given(edit db, "banner", "علم", book_id: "other book")
  expect is_given(edit db, "flag", "راية")
  expect is_given(edit db, "science", "علم")
}

test "repeating a ruling isn't a change" {
  var db = glossary()
  expect is_given(edit db, "flag", "علم")
  expect not is_given(edit db, "flag", "علم")
}
