// The books that someone works on.
import calls { Edit }
import server/backend { Staff, Tx, User }
import ./access { Member }
import ./account
import ./blank_text
import ./book { Author, Book, Title }
import ./desk { ToDo }
import ./state { State }

pub data Details { title: Title, author: Author }

pub data Summary { key id: Text, details: Details, editor: Text, is_editor: Bool, to_do: ToDo }

export query mine(user: User, db: State) -> List<Summary> {
  access.book_ids(db, user).map(id => summarize(db, access.member(db, user, id)))
}

export query one(user: User, db: State, book_id: Text) -> Summary {
  summarize(db, access.member(db, user, book_id))
}

fn summarize(db: State, member: Member) -> Summary {
  Summary {
    id: member.book_id,
    details: details_of(member.book),
    editor: account.name_of(db, member.book.editor_id),
    is_editor: member.is_editor,
    to_do: desk.count_to_do(db, member),
  }
}

fn details_of(saved: Book) -> Details { Details { title: saved.title, author: saved.author } }

export mutation open(_: Staff, edit db: State, edit tx: Tx, details: Details) -> Text {
  blank_text.check_shows(:title, details.title)
  id = tx.new_id()
  db.books.insert(id, Book { title: details.title, author: details.author, editor_id: tx.user_id })
  id
}

export mutation retitle(
  user: User,
  edit db: State,
  book_id: Text,
  change: Edit<Details>,
) -> Details {
  editor = access.editor(db, user, book_id)
  details = change.over(details_of(editor.book))
  if details.title != editor.book.title { blank_text.check_shows(:title, details.title) }
  db.books.put(book_id, Book { ..editor.book, title: details.title, author: details.author })
  details
}
