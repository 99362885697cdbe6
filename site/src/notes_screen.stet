// The editor's private notes: all of a book's, and the form for one term's.
import editing { Draft }
import icons { Icon }
import text_search
import widgets/relative_time { RelativeTime }
import widgets/toasts
import ../../share/form_search { Search }
import ../../src/notes { ListedNote }
import ../../src/term { NoteText }
import ./book_layout { BookLayout }
import ./wording { FormList, Prose }

view NotesScreen(book_id: Text) at "/books/{book_id}/notes" in BookLayout {
  live listed = await Server.notes.list(book_id)
  var search = ""
  live sought = Search(@search)
  live found = @listed.filter(it => {
    text_search.contains("{it.term} {it.forms.join(" ")} {it.text}", @search)
      or @sought.finds(it.words, it.outlines)
  })

  <title>"Your notes"</title>
  <header>
    <hgroup><h1>"Your notes"</h1><p>"Nobody else can read these."</p></hgroup>
    <div>
      <input
        type="search"
        aria-label="Search your notes"
        placeholder="Search"
        dir="auto"
        value={edit @search}
      />
    </div>
  </header>
  if @found.is_empty() {
    <div class="empty">
      <Icon name={icons.notebook_pen}/>
      <p>
        if @listed.is_empty() {
          "Open a term to write a note on it."
        } else {
          "No note has that in it."
        }
      </p>
    </div>
  }
  <div class="shelf">
    for note in @found { <NoteCard book_id={book_id} note={note}/> }
  </div>
}

view NoteCard(book_id: Text, note: ListedNote) {
  <div class="card stack note">
    <div class="row">
      <a class="term" href="/books/{book_id}/terms/{note.term_id}">{note.term}</a>
      <span class="end"><FormList forms={note.forms}/></span>
    </div>
    <p><Prose text={note.text}/></p>
    <small class="muted"><RelativeTime at={note.saved_at} is_past={true}/></small>
  </div>
}

pub view TermNote(book_id: Text, term_id: Text) {
  live saved = Server.notes.text_of(book_id, term_id)

  if @saved is some(text) {
    <NoteForm book_id={book_id} term_id={term_id} text={text}/>
  }
}

view NoteForm(book_id: Text, term_id: Text, text: NoteText) {
  var draft = Draft.of(text)

  <form
    class="card note"
    edits={edit @draft}
    key={term_id}
    on.submit={
      await Server.notes.save(book_id, term_id, form)
      toasts.show("Your note is saved.", kind: :success)
    }
  >
    <h2 class="row"><Icon name={icons.lock}/>"Only for you"</h2>
    <div>
      <textarea
        aria-label="Private note"
        placeholder="Doubts, sources, what to ask the author…"
        dir="auto"
        value={edit @draft}
      ></textarea>
    </div>
    <footer><button>"Save the note"</button></footer>
  </form>
}
