// The editor's private notes, of which they have one for each term.
import calls { Edit }
import server/backend { Tx, User }
import server/private_rows { Private }
import ../share/form_search { Searchable }
import ./access
import ./state { State }
import ./term { Note, NoteText }

// `words` and `outlines` are a Searchable's.
pub data ListedNote {
  key term_id: Text,
  term: Text,
  forms: List<Text>,
  words: Text,
  outlines: List<Text>,
  text: Text,
  saved_at: Moment,
}

// The most recently saved is first.
export query list(user: User, db: State, book_id: Text) -> List<ListedNote> {
  editor = access.editor(db, user, book_id)
  listed = editor.terms(db).filter_map(((term_id, about)) => {
    Note { text, saved_at } = try editor.note(db, term_id)
    Searchable { words, outlines } = Searchable(about.words())
    ListedNote {
      term_id,
      term: about.name,
      forms: about.spellings(),
      words,
      outlines,
      text,
      saved_at,
    }
  })

  listed.sorted_by(it => it.saved_at).reversed()
}

export query text_of(user: User, db: State, book_id: Text, term_id: Text) -> NoteText {
  editor = access.editor(db, user, book_id)
  _ = editor.term(db, term_id)
  editor.note(db, term_id)?.text else ""
}

// Saving a blank note erases it.
export mutation save(
  user: User,
  edit db: State,
  edit tx: Tx,
  book_id: Text,
  term_id: Text,
  change: Edit<NoteText>,
) -> NoteText {
  editor = access.editor(db, user, book_id)
  text = change.over(text_of(user, db, book_id, term_id))
  if text.is_blank() {
    db.notes.remove(editor.note_key(term_id))
    return ""
  }

  db.notes.put(editor.note_key(term_id), Private(editor.id, Note { text, saved_at: tx.now }))
  text
}
