// Everything about one term. This is where the editor rules.
import calls
import icons { Icon }
import widgets/relative_time { RelativeTime }
import ../../share/form_lists { forms_of }
import ../../src/books
import ../../src/terms { Dossier, GivenRuling }
import ./book_layout { BookLayout }
import ./notes_screen { TermNote }
import ./pair_card { AcceptedPair }
import ./query_card { QueryCard }
import ./restore_dialog { RestoreDialog }
import ./ruling_form { RulingForm }
import ./term_tools { TermTools }
import ./wording { Arabic, FormList, InLine, Prose }

view TermScreen(book_id: Text, term_id: Text) at "/books/{book_id}/terms/{term_id}" in BookLayout {
  live book = await Server.books.one(book_id)
  live dossier = await Server.terms.one(book_id, term_id)

  <title>"{@dossier.matter.name} · {@book.details.title}"</title>
  <header>
    <h1 dir="auto">{@dossier.matter.name}</h1>
    if @book.is_editor {
      <TermTools book_id={book_id} dossier={@dossier}/>
    } else {
      <a class="button" href="/books/{book_id}/ask?term={@dossier.matter.name}">"Ask about it"</a>
    }
  </header>
  <div class="dossier">
    <div class="stack">
      <RulingInForce book_id={book_id} dossier={@dossier} is_editor={@book.is_editor}/>
      if not @dossier.queries.is_empty() {
        <h2>{@dossier.queries.size.with_noun("query", "queries")}</h2>
      }
      for card in @dossier.queries.sorted_by(it => it.status is not :waiting)
          key card.footing.query_id {
        <QueryCard book_id={book_id} card={card} is_editor={@book.is_editor}/>
      }
      if @dossier.rulings.size > 1 {
        <EarlierRulings book_id={book_id} dossier={@dossier} is_editor={@book.is_editor}/>
      }
    </div>
    if @book.is_editor {
      <aside class="stack">
        <RulingForm book_id={book_id} dossier={@dossier}/>
        <TermNote book_id={book_id} term_id={term_id}/>
      </aside>
    }
  </div>
}

view RulingInForce(book_id: Text, dossier: Dossier, is_editor: Bool) {
  <div class="in-force">
    if dossier.rulings.first() is some(current) {
      <Arabic class="headword" text={current.wording}/>
      <FormList forms={current.extra_forms}/>
      if not current.guidance.is_empty() { <p><Prose text={current.guidance}/></p> }
      for other in dossier.shares_with {
        <p class="sharing">
          if current.extra_forms.is_empty() {
            "Allowed to share its word with "
          } else {
            "Allowed to share " <InLine forms={other.forms}/> " with "
          }
          <a href="/books/{book_id}/terms/{other.id}">{other.name}</a>
        </p>
      }
      for pair in dossier.accepted key pair.second.id {
        <AcceptedPair book_id={book_id} pair={pair} is_editor={is_editor}/>
      }
      <Signature given={current}/>
    } else {
      <p class="muted">"There's no ruling on this term yet."</p>
    }
  </div>
}

view EarlierRulings(book_id: Text, dossier: Dossier, is_editor: Bool) {
  live decision = calls.deciding_on(dossier.version)
  var chosen: GivenRuling? = none

  <h2>"Earlier rulings"</h2>
  <ul class="list history">
    for given in dossier.rulings[1..] {
      <EarlierRuling
        given={given}
        name={dossier.matter.name}
        is_editor={is_editor}
        on.restore={@chosen = given}
      />
    }
  </ul>
  if @chosen is some(given) {
    <RestoreDialog
      book_id={book_id}
      dossier={dossier}
      given={given}
      seen={@decision.seen}
      on.close={@chosen = none}
    />
  }
}

view EarlierRuling(given: GivenRuling, name: Str, is_editor: Bool, on.restore) {
  <li>
    <div>
      <p><Prose text={given.guidance}/></p>
      <Signature given={given}/>
      if given.name != name {
        <small>"The term was then “" <bdi>{given.name}</bdi> "”"</small>
      }
      if not given.allowed_with.is_empty() {
        <small>
          "Shared {if given.extra_forms.is_empty() { "its" } else { "a" }} word with {given.allowed_with.join(", ")}"
        </small>
      }
      if is_editor and given.can_be_restored {
        <button class="small" aria-label="Restore ruling {given.number}" on.click={on.restore()}>
          <Icon name={icons.undo_2}/>"Restore"
        </button>
      }
    </div>
    <FormList forms={forms_of(given.wording, given.extra_forms)}/>
  </li>
}

view Signature(given: GivenRuling) {
  <small class="muted">
    "Ruling {given.number} · "
    if given.respelled_from is some(earlier) { "respelled from “" <bdi>{earlier}</bdi> "” · " }
    if given.restored_from is some(number) { "ruling {number} restored by " }
    <bdi>{given.editor}</bdi>
    " · "
    <RelativeTime at={given.given_at} is_past={true}/>
  </small>
}
