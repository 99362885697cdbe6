// The form in which the editor rules on a term. It warns of a clash as they type.
import calls
import widgets/toasts
import ../../src/glossary { Rival }
import ../../src/terms { Dossier }
import ./wording { Arabic, ClashWarning, WordingField }

pub view RulingForm(book_id: Text, dossier: Dossier) {
  live matter = dossier.matter
  live decision = calls.deciding_on(@matter)
  live is_change = @matter.ruling_number > 0
  var typed = dossier.rulings.first()?.wording else ""
  var guidance = dossier.rulings.first()?.guidance else ""
  live latest_rivals = Server.terms.rivals(book_id, @matter.name, @typed)
  live rivals = calls.keep_previous(@latest_rivals)

  // allow(unchecked-edit): A ruling that has changed meanwhile is caught by `decision`.
  <form
    class="card"
    on.submit={
      await Server.terms.rule(book_id, @decision.seen, form)
      toasts.show("Your ruling is given.", kind: :success)
    }
  >
    <h2>
      if @is_change { "A new ruling" } else { "Your ruling" }
    </h2>
    <WordingField label="Arabic wording" name="wording" typed={edit @typed}/>
    <Clashes name={@matter.name} rivals={@rivals.value else []}/>
    <div>
      <label>
        "Guidance for translators"
        <textarea name="guidance" dir="auto" value={edit @guidance}></textarea>
      </label>
    </div>
    <footer>
      <button class="primary">
        if @is_change { "Change the ruling" } else { "Give the ruling" }
      </button>
    </footer>
  </form>
}

// Each new pair has a box of its own, which is never ticked in advance.
view Clashes(name: Str, rivals: [Rival]) {
  live unallowed = rivals.filter(rival => not rival.is_allowed)

  if not @unallowed.is_empty() {
    <ClashWarning>
      <strong>"This word is taken"</strong>
      for rival in @unallowed {
        <p>"“{rival.name}” is already " <Arabic text={rival.wording}/></p>
        <label>
          <input type="checkbox" name="allowed" value={rival.id}/>
          "Let “{name}” and “{rival.name}” share it"
        </label>
      }
    </ClashWarning>
  }
}
