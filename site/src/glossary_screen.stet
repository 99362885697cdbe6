// Every term of a book, with its ruling.
import icons { Icon }
import router
import extra/data_table { DataTable }
import widgets/dialog
import ../../share/form_lists { forms_of }
import ../../share/form_search { Search }
import ../../src/books
import ../../src/glossary { Entry, Standing }
import ./book_layout { BookLayout }
import ./layout { Field }
import ./wording { FormList, Prose }

table standing_label(standing: Standing) -> Str {
  :queried    => "Queried"
  :to_confirm => "To confirm"
  :settled    => "Settled"
  :no_ruling  => "No ruling"
}

table tone(standing: Standing) -> Literal {
  :queried    => "warning"
  :to_confirm => "primary"
  :settled    => "success"
  :no_ruling  => ""
}

const standings =
  Standing.all.map(it => data_table.FilterOption { value: it.name, label: standing_label(it) })

const columns = [
  data_table.column("name", "Term"),
  // `numeric` sets the column and its heading on the right.
  data_table.column("wording", "Arabic", numeric: true, cell_class: "card-top", also_shows: [
    "words",
  ]),
  data_table.column("guidance", "Guidance", sortable: false, cell_class: "wrap wide-only"),
  data_table.column("shares_with", "Shares its word with", cell_class: "wrap wide-only"),
  data_table.column("standing", "Standing", options: standings, searchable: false),
]

// The table has its own way of matching, which knows less Arabic. To have it find a ruling that has
// the same letters or near ones too, this adds the search to that entry's `words`, which isn't
// shown.
fn made_findable(entries: [Entry], search: Str) -> List<Entry> {
  sought = Search(search)
  entries.map(it => if sought.finds(it.words, it.outlines) {
    Entry { ..it, words: "{it.words} {search}" }
  } else {
    it
  })
}

view GlossaryScreen(book_id: Text) at "/books/{book_id}/glossary" in BookLayout {
  live book = await Server.books.one(book_id)
  live entries = await Server.glossary.list(book_id)
  var query = data_table.Query {}
  live rows = made_findable(@entries, @query.search)
  live table = data_table.table(
    @rows,
    entry => entry.id,
    columns,
    @query,
    default_sort: "name",
    on.query: @query = value,
  )
  var is_adding = false

  <title>"Glossary · {@book.details.title}"</title>
  <header>
    <hgroup>
      <h1>"Glossary"</h1>
      <p>
        "{@entries.size.with_noun("term", "terms")}, {@entries.count(it => not it.wording.is_empty())} with a ruling"
      </p>
    </hgroup>
    <a class="button" href="/books/{book_id}/glossary.csv" download>
      <Icon name={icons.download}/>"Download"
    </a>
    if @book.is_editor {
      <button class="primary" on.click={@is_adding = true}>
        <Icon name={icons.plus}/>"Add a term"
      </button>
    }
  </header>
  <DataTable
    table={@table}
    label="Glossary"
    empty="A term is listed here once someone asks about it."
  >
    view cell(entry, field) {
      match field {
        "name" => <a class="row-link term" dir="auto" href="/books/{book_id}/terms/{entry.id}">
          {entry.name}
        </a>
        "wording" => <FormList forms={forms_of(entry.wording, entry.extra_forms)}/>
        "standing" => <span class="status {tone(entry.standing)}">
          {standing_label(entry.standing)}
        </span>
        else => <Prose text={@table.cell_text(entry, field)}/>
      }
    }
  </DataTable>
  if @is_adding {
    <NewTermDialog book_id={book_id} on.close={@is_adding = false}/>
  }
}

view NewTermDialog(book_id: Text, on.close) {
  <dialog.Dialog aria-label="New term" on.close={on.close()}>
    <h2>"Settle a term before anyone asks"</h2>
    <form
      on.submit={
        id = await Server.glossary.add(book_id, form)
        router.push("/books/{book_id}/terms/{id}")
      }
    >
      <Field label="Source term" name="name" dir="auto" autocomplete="off" required autofocus/>
      <footer>
        <button type="button" on.click={on.close()}>"Cancel"</button>
        <button class="primary">"Go on to the ruling"</button>
      </footer>
    </form>
  </dialog.Dialog>
}
