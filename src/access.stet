// Who may see and do what. Queries and mutations get their rows from these functions, and don't
// test the user themselves.
import calls
import server/backend { User }
import server/private_rows
import ../share/term_names
import ./book { Book }
import ./query { Query, Status }
import ./roles { Role }
import ./state { Key, State }
import ./term { Note, Term }

// Someone who works on a book. Only this module can make one, so no export can skip the test.
pub check Member {
  pub readonly id: Text,
  pub readonly book_id: Text,
  pub readonly book: Book,
  pub readonly is_editor: Bool,
}

// Someone who isn't on a book is told the same as if it didn't exist.
const not_your_book = "That book isn't one of yours. Ask its editor to add you."

// For claims, these say who works on a book. The code doesn't use them, so one slip can't change
// both. Rank 0 is what anyone gets by joining, and what a demoted editor is left with.
pub spec fn edits(db: State, user: User, book_id: Str) -> Bool {
  db.books.row(book_id)?.editor_id == user.id and user.role > 0
}

pub spec fn has_seat(db: State, user: User, book_id: Str) -> Bool {
  db.books.row(book_id) is not none and db.seats.row((book_id, user.id)) is not none
}

pub fn member(db: State, user: User, book_id: Str) -> Member {
  claim succeeds == (edits(db, user, book_id) or has_seat(db, user, book_id))
  claim if succeeds { result.id == user.id and result.book_id == book_id }
  claim if succeeds { result.is_editor == edits(db, user, book_id) }

  found = db.books.get(book_id) else fail calls.not_found(not_your_book)
  is_editor = found.editor_id == user.id and user.role >= Role.editor.rank()
  if not is_editor and not db.seats.has((book_id, user.id)) { fail calls.not_found(not_your_book) }
  Member { id: user.id, book_id, book: found, is_editor }
}

pub fn editor(db: State, user: User, book_id: Str) -> Member {
  claim succeeds == edits(db, user, book_id)

  found = member(db, user, book_id)
  if not found.is_editor { fail calls.forbidden("Only the book's editor can do that.") }
  found
}

pub fn translator(db: State, user: User, book_id: Str) -> Member {
  claim succeeds == (has_seat(db, user, book_id) and not edits(db, user, book_id))

  found = member(db, user, book_id)
  if found.is_editor {
    fail calls.forbidden("Queries come from the translators. Add the term to the glossary instead.")
  }

  found
}

// The ids of the books that the user works on, newest first.
pub fn book_ids(db: State, user: User) -> List<Text> {
  var ids = db.seats.all_with_key(it => it.translator, user.id).keys().map(key => key.0)
  if user.role >= Role.editor.rank() {
    for id in db.books.all_with_key(it => it.editor, user.id).keys() {
      if not ids.has(id) { ids.push(id) }
    }
  }

  ids.sorted().reversed()
}

// An admin sees each book's title and editor, but nothing that's in it.
pub fn every_book(db: State, rank: Int) -> List<(Text, Book)> {
  roles.check_at_least(rank, :admin)
  db.books.all().to_list()
}

pub fn book_to_hand_over(db: State, rank: Int, book_id: Str) -> Book {
  roles.check_at_least(rank, :admin)
  db.books.get(book_id) else fail calls.not_found()
}

// The key of one of the book's rows.
pub fn Member.key(self, id: Str) -> Key { (@book_id, id) }

// A translator who is made the editor keeps their seat, for when the book is handed on.
pub fn Member.translator_ids(self, db: State) -> List<Text> {
  db.seats.all().under(@book_id).keys().map(key => key.1).filter(id => id != @book.editor_id)
}

pub fn Member.works_with(self, db: State, person_id: Str) -> Bool {
  person_id == @book.editor_id or db.seats.has(@key(person_id))
}

pub fn Member.terms(self, db: State) -> List<(Text, Term)> {
  claim every it in result { db.terms.row((@book_id, it.0)) == it.1 }
  claim every id: Text {
    if db.terms.row((@book_id, id)) is some(saved) { result.has((id, saved)) }
  }

  db.terms.all().under(@book_id).map(row => (row.key().1, row.value()))
}

pub fn Member.term(self, db: State, id: Str) -> Term {
  db.terms.get(@key(id)) else fail calls.not_found("That term isn't in this book's glossary.")
}

pub fn Member.id_of_term(self, db: State, name: Str) -> Text? {
  // A name goes to a term that it names, whenever the book has one.
  claim if result is some(id) {
    db.terms.row((@book_id, id)) is some(found)
      and term_names.key(found.name) == term_names.key(name)
  }

  claim every id: Text {
    if db.terms.row((@book_id, id)) is some(saved)
        and term_names.key(saved.name) == term_names.key(name) {
      result is not none
    }
  }

  keys = db.terms.all_with_key(it => it.name, (@book_id, term_names.key(name))).keys()
  if keys.is_empty() { return none }
  namesakes =
    keys.map(key => Text(db.terms.get(key)?.name else panic("the index has just found it")))
  keys[term_names.meant_by(name, namesakes)].1
}

pub fn Member.query(self, db: State, id: Str) -> Query {
  db.queries.get(@key(id)) else fail calls.not_found("That query has been withdrawn.")
}

pub fn Member.has_asked(self, asked: Query) -> Bool { asked.asker_id == @id }

pub fn Member.own_query(self, db: State, id: Str) -> Query {
  asked = @query(db, id)
  if not @has_asked(asked) {
    fail calls.forbidden("Only the translator who asked can do that.")
  }

  asked
}

// Everyone's queries about a term, with their ids, oldest first.
pub fn Member.queries_about(self, db: State, term_id: Str) -> List<(Text, Query)> {
  db.queries.all_with_key(it => it.term, @key(term_id)).map(row => (row.key().1, row.value()))
}

// The editor's desk has every query of the book, and a translator's has their own.
pub fn Member.queries_on_desk(self, db: State) -> List<(Text, Query)> {
  if @is_editor {
    return db.queries.all().under(@book_id).map(row => (row.key().1, row.value()))
  }

  db.queries.all_with_key(it => it.asker, @key(@id)).map(row => (row.key().1, row.value()))
}

pub fn Member.status_of(self, db: State, asked: Query) -> Status {
  asked.status(@term(db, asked.term_id).ruling_number())
}

pub fn Member.note_key(self, term_id: Str) -> (Text, Text, Text) { (@id, @book_id, term_id) }

// This is the only code that can look inside a note.
pub fn Member.note(self, db: State, term_id: Str) -> Note? {
  claim if result is not none { db.notes.row(@note_key(term_id))?.owner == @id }

  stored = try db.notes.get(@note_key(term_id))
  stored.read(private_rows.read_as(@id))
}
