// Shows the editor an earlier ruling, and asks whether to put it back in force.
import calls { Seen }
import widgets/dialog
import widgets/toasts
import ../../share/form_lists { forms_of }
import ../../src/terms { Dossier, GivenRuling, Version }
import ../../src/ticks { Tick }
import ./clashes { Clashes }
import ./going_back { GoingBack }
import ./wording { Arabic, FormList, NearWarning, Prose }

pub view RestoreDialog(
  book_id: Text,
  dossier: Dossier,
  given: GivenRuling,
  seen: Seen<Version>,
  on.close,
) {
  live rivals =
    Server.terms.rivals(book_id, dossier.matter.name, forms_of(given.wording, given.extra_forms))

  fn send(allowed: List<Tick>) {
    await Server.terms.restore(book_id, seen, given.number, allowed) catch e {
      if e.code != "changed_elsewhere" { fail e }

      // The dialog hides the ruling that has come, so the editor starts afresh from the screen.
      toasts.show(
        "The term has changed since you saw it, so nothing was restored. Look at it again first.",
        kind: :error,
        duration: 15s,
      )

      on.close()
      return
    }

    toasts.show("Ruling {given.number} is restored.", kind: :success)
    on.close()
  }

  <dialog.Dialog aria-label="Restore ruling {given.number}?" on.close={on.close()}>
    <h2>"Restore ruling {given.number}?"</h2>
    // allow(unchecked-edit): Its only fields are ticks, and `seen` catches a change of ruling.
    <form on.submit={await send(form)}>
      <div class="restored">
        <Arabic class="headword" text={given.wording}/>
        <FormList forms={given.extra_forms}/>
        if given.guidance.is_empty() {
          <p class="muted">"It has no guidance."</p>
        } else {
          <p><Prose text={given.guidance}/></p>
        }
      </div>
      <Clashes name={dossier.matter.name} rivals={@rivals?.clashes else []}/>
      <NearWarning near={@rivals?.near else []}/>
      <div class="muted consequences">
        <p>"This counts as a new ruling, though it answers no waiting query."</p>
        <GoingBack queries={dossier.queries}/>
      </div>
      <footer>
        <button type="button" on.click={on.close()}>"Cancel"</button>
        <button class="primary">"Restore it"</button>
      </footer>
    </form>
  </dialog.Dialog>
}
