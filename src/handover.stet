// An admin hands a book to another editor, as when its own has left.
import calls { Seen }
import server/backend { Staff, Tx }
import ./access
import ./account
import ./book { Book }
import ./roles { Role }
import ./state { State }

pub data Assignment { key book_id: Text, title: Text, editor_id: Text, editor: Text }

export query list(staff: Staff, db: State) -> List<Assignment> {
  access.every_book(db, staff.role).map(((id, saved)) => assignment(db, id, saved))
}

fn assignment(db: State, book_id: Str, saved: Book) -> Assignment {
  Book { title, editor_id, .. } = saved
  Assignment { book_id, title, editor_id, editor: account.name_of(db, editor_id) }
}

export mutation give(
  _: Staff,
  edit db: State,
  edit tx: Tx,
  seen: Seen<Assignment>,
  editor_id: Text,
) {
  book_id = seen.value.book_id
  saved = access.book_to_hand_over(db, tx.role, book_id)
  seen.check_unchanged(assignment(db, book_id, saved))
  can_edit = tx.members.get(editor_id) is some(person)
    and person.role >= Role.editor.rank()
    and not person.disabled
  if not can_edit {
    fail calls.invalid("Choose an editor who can sign in.", field: "editor_id")
  }

  db.books.put(book_id, Book { ..saved, editor_id })
}
