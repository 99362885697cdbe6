// Where a translator writes a query. It tells them what the glossary has as they type.
import calls
import router
import text_search
import widgets/combobox
import widgets/toasts
import ../../share/form_lists { forms_of }
import ../../share/term_names
import ../../src/glossary { Entry }
import ../../src/queries
import ../../src/terms
import ./book_layout { BookLayout }
import ./layout { Field }
import ./wording { ClashWarning, FormList, InLine, NearWarning, Prose, TakenBy, WordingField }

view AskScreen(book_id: Text, term: Text = "") at "/books/{book_id}/ask" in BookLayout {
  live entries = await Server.glossary.list(book_id)
  var name = term
  var proposal = ""

  <title>"Ask about a term"</title>
  <header>
    <hgroup>
      <h1>"Ask about a term"</h1><p>"Quote the sentence, and say how you'd put it."</p>
    </hgroup>
  </header>

  // allow(unchecked-edit): The form only suggests terms, and replaces nothing.
  <form
    class="ask"
    on.submit={
      term_id = await Server.queries.ask(book_id, form)
      toasts.show("Your query is with the editor.", kind: :success)
      router.push("/books/{book_id}/terms/{term_id}")
    }
  >
    <TermField entries={@entries} name={edit @name}/>
    <KnownRuling entries={@entries} name={@name}/>
    <div>
      <label>"The sentence" <textarea name="sentence" dir="auto" required></textarea></label>
    </div>
    <Field label="Where it is (optional)" name="place" dir="auto" placeholder="ch. 4, p. 112"/>
    <WordingField label="Your proposal" name="proposal" typed={edit @proposal}/>
    <ProposalClashes book_id={book_id} name={@name} proposal={@proposal}/>
    <div>
      <label>"Your reasoning (optional)" <textarea name="comment" dir="auto"></textarea></label>
    </div>
    <footer><button class="primary">"Send to the editor"</button></footer>
  </form>
}

// It suggests the glossary's terms, so that one isn't entered under two spellings.
pub view TermField(entries: [Entry], edit name: Text) {
  live matches = entries.filter(it => not @name.is_blank() and text_search.contains(it.name, @name))

  <div>
    <label>
      "Source term"
      <combobox.Combobox
        name="name"
        dir="auto"
        required
        autofocus
        text={@name}
        options={@matches[..min(8, @matches.size)]}
        on.input={@name = value}
        on.pick={@name = value.name}
      >
        view row(entry) {
          <bdi>{entry.name}</bdi> <span class="end">
            <FormList forms={forms_of(entry.wording, entry.extra_forms)}/>
          </span>
        }
      </combobox.Combobox>
    </label>
  </div>
}

view KnownRuling(entries: [Entry], name: Str) {
  live by_key = entries.group_by(it => term_names.key(it.name))

  namesakes = @by_key.get(term_names.key(name)) else return
  entry = namesakes[term_names.meant_by(name, namesakes.map(it => it.name))]

  if not entry.wording.is_empty() {
    <div class="alert known" role="status">
      <div>
        <p>
          "The editor has ruled on this term: "
          <InLine forms={forms_of(entry.wording, entry.extra_forms)}/>
        </p>
        <p><Prose text={entry.guidance}/></p>
        <p class="muted">"Ask anyway if that doesn't suit your sentence."</p>
      </div>
    </div>
  }
}

view ProposalClashes(book_id: Text, name: Text, proposal: Text) {
  live latest = Server.terms.rivals(book_id, name, [proposal])
  live rivals = calls.keep_previous(@latest)
  live clashes = @rivals.value?.clashes else []

  if not @clashes.is_empty() {
    <ClashWarning>
      for rival in @clashes {
        <TakenBy rival={rival}/>
      }
      <small>
        "You can still propose it. The editor decides whether two terms may share a word."
      </small>
    </ClashWarning>
  }
  <NearWarning near={@rivals.value?.near else []}/>
}
