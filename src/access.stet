// Who may see and do what. Queries and mutations get their rows from these functions, and don't
// test the user themselves.
import calls
import server/backend { User }
import ./book { Book }
import ./state { State }

// Someone who works on a book. Only this module can make one, so no export can skip the test.
pub check Member { pub readonly id: Text, pub readonly book_id: Text, pub readonly book: Book }

// Someone who isn't on a book is told the same as if it didn't exist.
pub fn member(db: State, user: User, book_id: Str) -> Member {
  if db.books.get(book_id) is some(found) and found.editor_id == user.id {
    return Member { id: user.id, book_id, book: found }
  }

  fail calls.not_found("That book isn't one of yours. Ask its editor to add you.")
}

// The ids of the books that the user works on.
pub fn book_ids(db: State, user: User) -> List<Text> {
  db.books.all_with_key(it => it.editor, user.id).keys()
}
