// The translators on a book, whom its editor chooses.
import calls
import server/backend { Tx, User }
import ./access
import ./account
import ./book { Seat }
import ./state { State }

pub data Translator { key id: Text, name: Text }

export query list(user: User, db: State, book_id: Text) -> List<Translator> {
  member = access.member(db, user, book_id)
  translators =
    member.translator_ids(db).map(id => Translator { id, name: account.name_of(db, id) })
  translators.sorted_by(it => it.name[..])
}

export mutation add(user: User, edit db: State, edit tx: Tx, book_id: Text, email: Text) {
  editor = access.editor(db, user, book_id)
  person = tx.members.by_name(email.trim()) else fail calls.invalid(
    "Nobody has an account with that address. Invite them first.",
    field: "email",
  )

  if person.id == editor.id or db.seats.has(editor.key(person.id)) {
    fail calls.invalid("They're on this book already.", field: "email")
  }

  db.seats.insert(editor.key(person.id), Seat { since: tx.now })
}

// Their queries stay with the book, and are theirs again if they're added back.
export mutation remove(user: User, edit db: State, book_id: Text, translator_id: Text) {
  editor = access.editor(db, user, book_id)
  db.seats.remove(editor.key(translator_id))
}
