// The editor's ways to mend a term that was entered by mistake.
import calls
import editing { Draft }
import icons { Icon }
import router
import widgets/dialog
import ../../src/glossary
import ../../src/terms { Dossier, Matter }
import ./layout { Field }

pub view TermTools(book_id: Text, dossier: Dossier) {
  live matter = dossier.matter
  live decision = calls.deciding_on(Text(@matter.name))
  var is_respelling = false

  <div class="row">
    <button class="ghost" on.click={@is_respelling = true}>
      <Icon name={icons.pencil}/>"Respell"
    </button>
    if dossier.rulings.is_empty() and dossier.queries.is_empty() {
      <button
        class="ghost"
        on.click={
          if await dialog.confirm(
            "Remove “{@matter.name}”?",
            "Any note that you have on it goes too.",
            accept: "Remove it",
            is_destructive: true,
          ) {
            await Server.glossary.remove(book_id, @matter.id, @decision.seen)
            router.push("/books/{book_id}/glossary")
          }
        }
      >
        <Icon name={icons.trash}/>"Remove"
      </button>
    }
  </div>
  if @is_respelling {
    <RespellDialog book_id={book_id} matter={@matter} on.close={@is_respelling = false}/>
  }
}

view RespellDialog(book_id: Text, matter: Matter, on.close) {
  var draft = Draft.of(matter.name)

  <dialog.Dialog aria-label="Respell the term" on.close={on.close()}>
    <h2>"Respell the term"</h2>
    <form
      edits={edit @draft}
      key={matter.id}
      on.submit={
        await Server.glossary.respell(book_id, matter.id, form)
        on.close()
      }
    >
      <Field label="Source term" dir="auto" value={edit @draft} required autofocus/>
      <p class="muted">
        "This is for a slip of the pen. Its ruling stays, and no query goes back."
      </p>
      <footer>
        <button type="button" on.click={on.close()}>"Cancel"</button>
        <button class="primary">"Save"</button>
      </footer>
    </form>
  </dialog.Dialog>
}
