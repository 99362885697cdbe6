// The editor's ways to mend a term that was entered by mistake.
import calls
import editing { Draft }
import icons { Icon }
import router
import widgets/dialog
import ../../share/blanks { looks_blank }
import ../../share/term_names
import ../../src/glossary
import ../../src/terms { Dossier }
import ./clashes { Clashes }
import ./going_back { GoingBack }
import ./layout { Field }

pub view TermTools(book_id: Text, dossier: Dossier) {
  live matter = dossier.matter
  live decision = calls.deciding_on(Text(@matter.name))
  var is_respelling = false

  <div class="row">
    <button class="ghost" on.click={@is_respelling = true}>
      <Icon name={icons.pencil}/>"Respell"
    </button>
    if dossier.rulings.is_empty() and dossier.queries.is_empty() {
      <button
        class="ghost"
        on.click={
          if await dialog.confirm(
            "Remove “{@matter.name}”?",
            "Any note that you have on it goes too.",
            accept: "Remove it",
            is_destructive: true,
          ) {
            await Server.glossary.remove(book_id, @matter.id, @decision.seen)
            router.push("/books/{book_id}/glossary")
          }
        }
      >
        <Icon name={icons.trash}/>"Remove"
      </button>
    }
  </div>
  if @is_respelling {
    <RespellDialog book_id={book_id} dossier={dossier} on.close={@is_respelling = false}/>
  }
}

view RespellDialog(book_id: Text, dossier: Dossier, on.close) {
  var draft = Draft.of(dossier.matter.name)
  live decision = calls.deciding_on(dossier.stakes)
  live is_new_ruling = not dossier.rulings.is_empty()
    and not looks_blank(@draft.text())
    and not term_names.is_same_term(@draft.text(), dossier.matter.name)

  <dialog.Dialog aria-label="Respell the term" on.close={on.close()}>
    <h2>"Respell the term"</h2>
    <form
      edits={edit @draft}
      key={dossier.matter.id}
      on.submit={
        // allow(unchecked-edit): Nothing is at stake unless this makes a new ruling.
        seen = if @is_new_ruling { @decision.seen } else { calls.Seen.of(dossier.stakes) }
        await Server.glossary.respell(book_id, dossier.matter.id, seen, form)
        on.close()
      }
    >
      <fieldset name="name">
        <Field label="Source term" dir="auto" value={edit @draft} required autofocus/>
      </fieldset>
      if @is_new_ruling {
        <Clashes name={@draft.text()} rivals={dossier.shares_with}/>
      }
      <div class="muted consequences">
        if @is_new_ruling {
          kept = if dossier.rulings[0].extra_forms.is_empty() { "wording" } else { "forms" }
          <p>"This counts as a new ruling, with the same {kept} and guidance."</p>
          <GoingBack queries={dossier.queries}/>
        } else if dossier.rulings.is_empty() {
          <p>"It has no ruling yet, so no query goes back."</p>
        } else {
          <p>
            "Another name counts as a new ruling. For capitals, spacing, or the shape of a quotation mark, an apostrophe or a hyphen, no query goes back."
          </p>
        }
      </div>
      <footer>
        <button type="button" on.click={on.close()}>"Cancel"</button>
        <button class="primary">"Save"</button>
      </footer>
    </form>
  </dialog.Dialog>
}
