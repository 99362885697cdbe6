// The books that someone works on.
import server/backend { Staff, Tx, User }
import ./access
import ./account
import ./book { Author, Book, Title }
import ./state { State }

pub data Details { title: Title, author: Author }

pub data Summary { key id: Text, details: Details, editor: Text }

export query mine(user: User, db: State) -> List<Summary> {
  access.book_ids(db, user).map(id => summarize(db, access.member(db, user, id)))
}

fn summarize(db: State, member: access.Member) -> Summary {
  Summary {
    id: member.book_id,
    details: Details { title: member.book.title, author: member.book.author },
    editor: account.name_of(db, member.book.editor_id),
  }
}

export mutation open(_: Staff, edit db: State, edit tx: Tx, details: Details) -> Text {
  id = tx.new_id()
  db.books.insert(id, Book { title: details.title, author: details.author, editor_id: tx.user_id })
  id
}
