// What happens to a query: its asker sends, withdraws and confirms it, and the editor may answer it
// without a new ruling.
import calls { Seen }
import server/backend { Tx, User }
import ../share/blanks { looks_blank }
import ./access
import ./blank_text
import ./cards { Footing }
import ./glossary
import ./query { Query, Question }
import ./state { State }
import ./term { NewName, Remark }

// A query waits for the editor even if its term has a ruling, since the sentence may call for
// another. This returns the term's id.
export mutation ask(
  user: User,
  edit db: State,
  edit tx: Tx,
  book_id: Text,
  name: NewName,
  question: Question,
) -> Text {
  // A translator's query is never refused if its sentence shows, even if its proposal clashes.
  claim succeeds
    == (access.has_seat(old db, user, book_id)
      and not access.edits(old db, user, book_id)
      and not looks_blank(question.sentence))

  // It adds one query, in their name, with the proposal and all the rest as they were typed.
  claim if succeeds {
    any key, saved in db.queries.contents() {
      key.0 == book_id
        and (old db).queries.row(key) is none
        and db.queries.differs_only_at((old db).queries, key)
        and saved.question == question
        and saved.asker_id == user.id
        and saved.term_id == result
    }
  }

  translator = access.translator(db, user, book_id)
  blank_text.check_shows(:sentence, question.sentence)

  term_id = glossary.find_or_add(edit db, edit tx, translator, name)
  first_ruling = translator.term(db, term_id).ruling_number() + 1
  asked = Query { term_id, asker_id: translator.id, question, asked_at: tx.now, first_ruling }
  db.queries.insert(translator.key(tx.new_id()), asked)
  term_id
}

export mutation withdraw(user: User, edit db: State, book_id: Text, query_id: Text) {
  member = access.member(db, user, book_id)
  check_is_waiting(db, member, member.own_query(db, query_id))
  db.queries.remove(member.key(query_id))
}

export mutation confirm(user: User, edit db: State, book_id: Text, seen: Seen<Footing>) {
  // What's confirmed is the ruling that the translator was shown, and never one that came later.
  claim if succeeds {
    db.queries.row((book_id, seen.value.query_id))?.confirmed_ruling == seen.value.ruling_number
  }

  // It's accepted just when its asker, who is still on the book, confirms the term's latest ruling,
  // and that has answered them.
  claim succeeds
    == ((access.has_seat(old db, user, book_id) or access.edits(old db, user, book_id))
      and (old db).queries.row((book_id, seen.value.query_id)) is some(saved)
      and saved.asker_id == user.id
      and saved.term_id == seen.value.term_id
      and (old db).terms.row((book_id, saved.term_id)) is some(about)
      and about.rulings.size == seen.value.ruling_number
      and about.rulings.size >= saved.first_ruling)

  member = access.member(db, user, book_id)
  id = seen.value.query_id
  asked = member.own_query(db, id)
  footing = cards.footing(db, member, id, asked)
  seen.check_unchanged(
    footing,
    message: "The ruling has changed since you saw it. Read the new one first.",
  )
  if asked.status(footing.ruling_number) is :waiting {
    fail calls.invalid("The editor hasn't answered this query yet.")
  }

  db.queries.put(member.key(id), Query { ..asked, confirmed_ruling: footing.ruling_number })
}

// Answers one query with the ruling in force, which leaves everyone else's confirmation alone.
export mutation uphold(
  user: User,
  edit db: State,
  book_id: Text,
  seen: Seen<Footing>,
  reply: Remark,
) {
  // The reply is saved with the number of the ruling that it's about. `State.rules` lets neither
  // change afterwards.
  claim if succeeds {
    db.queries.row((book_id, seen.value.query_id)) is some(saved)
      and saved.reply == reply
      and db.terms.row((book_id, saved.term_id)) is some(about)
      and saved.first_ruling == about.rulings.size
  }

  editor = access.editor(db, user, book_id)
  id = seen.value.query_id
  asked = editor.query(db, id)
  footing = cards.footing(db, editor, id, asked)
  seen.check_unchanged(footing)
  check_is_waiting(db, editor, asked)
  if footing.ruling_number == 0 { fail calls.invalid("This term has no ruling to uphold.") }

  upheld = Query { ..asked, first_ruling: footing.ruling_number, reply, confirmed_ruling: none }
  db.queries.put(editor.key(id), upheld)
}

// For a query whose term is misspelled, or is used in another sense.
export mutation refile(
  user: User,
  edit db: State,
  edit tx: Tx,
  book_id: Text,
  seen: Seen<Footing>,
  name: NewName,
) -> Text {
  editor = access.editor(db, user, book_id)
  id = seen.value.query_id
  asked = editor.query(db, id)
  seen.check_unchanged(cards.footing(db, editor, id, asked))
  check_is_waiting(db, editor, asked)

  term_id = glossary.find_or_add(edit db, edit tx, editor, name)
  first_ruling = editor.term(db, term_id).ruling_number() + 1
  db.queries.put(editor.key(id), Query { ..asked, term_id, first_ruling, confirmed_ruling: none })
  term_id
}

fn check_is_waiting(db: State, member: access.Member, asked: Query) {
  if member.status_of(db, asked) is not :waiting {
    fail calls.invalid("That query has been answered already.")
  }
}
