// Who works on a book. Its editor also changes the team and the title here.
import avatar { Avatar }
import editing { Draft }
import text_search
import widgets/combobox
import widgets/dialog
import widgets/toasts
import ../../src/books { Summary }
import ../../src/people
import ../../src/team { Translator }
import ./book_layout { BookLayout }
import ./layout { Field }

view TeamScreen(book_id: Text) at "/books/{book_id}/team" in BookLayout {
  live book = await Server.books.one(book_id)
  live translators = await Server.team.list(book_id)

  <title>"Team · {@book.details.title}"</title>
  <header>
    <hgroup>
      <h1>"Team"</h1><p>"Only these people can see the book's queries and rulings."</p>
    </hgroup>
  </header>
  <ul class="list">
    <li>
      <Avatar name={@book.editor}/>
      <div><bdi>{@book.editor}</bdi><small>"Editor"</small></div>
    </li>
    for translator in @translators { <TranslatorRow book={@book} translator={translator}/> }
  </ul>
  if @book.is_editor {
    <div class="columns">
      <AddTranslator book_id={book_id}/>
      <BookDetails book={@book}/>
    </div>
  }
}

view TranslatorRow(book: Summary, translator: Translator) {
  <li class="translator">
    <Avatar name={translator.name}/>
    <div><bdi>{translator.name}</bdi><small>"Translator"</small></div>
    if book.is_editor {
      <button
        class="ghost small"
        aria-label="Remove {translator.name}"
        on.click={
          question = "Take {translator.name} off this book?"
          detail = "They won't be able to see it any more. Their queries stay."
          if await dialog.confirm(question, detail, accept: "Take them off", is_destructive: true) {
            await Server.team.remove(book.id, translator.id)
          }
        }
      >
        "Remove"
      </button>
    }
  </li>
}

view AddTranslator(book_id: Text) {
  var typed = ""
  live everyone = Server.people.list()
  live matches = (@everyone else []).filter(person => {
    not person.is_disabled and text_search.contains("{person.name} {person.email}", @typed)
  })

  // allow(unchecked-edit): The form only suggests addresses, and replaces nothing.
  <form
    class="card"
    on.submit={
      await Server.team.add(book_id, form)
      @typed = ""
    }
  >
    <h2>"Add a translator"</h2>
    <div>
      <label>
        "Their email"
        <combobox.Combobox
          name="email"
          required
          text={@typed}
          options={@matches}
          on.input={@typed = value}
          on.pick={@typed = value.email}
        >
          view row(person) {
            <span><bdi>{person.name}</bdi> <span class="muted">" {person.email}"</span></span>
          }
        </combobox.Combobox>
      </label>
    </div>
    <p class="muted">
      "If they have no account yet, " <a href="/people">"invite them"</a> " first."
    </p>
    <footer><button class="primary">"Add to the team"</button></footer>
  </form>
}

view BookDetails(book: Summary) {
  var draft = Draft.of(book.details)

  <form
    class="card"
    edits={edit @draft}
    key={book.id}
    on.submit={
      await Server.books.retitle(book.id, form)
      toasts.show("The book's details are saved.", kind: :success)
    }
  >
    <h2>"The book"</h2>
    <Field label="Title" value={edit @draft.title} dir="auto" required/>
    <Field label="Author" value={edit @draft.author} dir="auto"/>
    <footer><button>"Save details"</button></footer>
  </form>
}
