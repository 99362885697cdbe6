// The form in which the editor rules on a term. It warns of a clash as they type.
import calls
import widgets/toasts
import ../../share/form_lists { forms_of }
import ../../share/repeats { without_repeats }
import ../../src/cards { Card }
import ../../src/terms { Dossier }
import ./clashes { Clashes }
import ./going_back { GoingBack }
import ./save_guard { SaveGuard }
import ./wording { Arabic, NearWarning, WordingField }

pub view RulingForm(book_id: Text, dossier: Dossier) {
  live matter = dossier.matter
  live decision = calls.deciding_on(@matter)
  live is_change = @matter.ruling_number > 0
  var guard = SaveGuard(@matter)

  // A box follows the ruling in force, unless the editor has put something of their own in it.
  // These are plain vars, since Stet doesn't put back typing whose handler has changed a record.
  live ruled_wording = dossier.rulings.first()?.wording else ""
  live ruled_forms = dossier.rulings.first()?.extra_forms.join("\n") else ""
  live ruled_guidance = dossier.rulings.first()?.guidance else ""
  var wording = @ruled_wording
  var extra_forms = @ruled_forms
  var guidance = @ruled_guidance
  var has_own_wording = false
  var has_own_forms = false
  var has_own_guidance = false
  live has_begun = @has_own_wording or @has_own_forms or @has_own_guidance

  live latest_rivals = Server.terms.rivals(
    book_id,
    @matter.name,
    forms_of(@wording, form_lists.in_lines(@extra_forms)),
  )
  live rivals = calls.keep_previous(@latest_rivals)

  // Stet puts typing back, as after Back or a reload, only in a form that has the same key. So text
  // that was begun under an earlier ruling is quoted instead, and can't replace this one unwarned.
  live form_key = (@matter.id, @guard.begun_under)
  var first_key = @form_key

  fn follow_ruling() {
    if not @has_own_wording { @wording = @ruled_wording }
    if not @has_own_forms { @extra_forms = @ruled_forms }
    if not @has_own_guidance { @guidance = @ruled_guidance }
    if not @has_begun and @guard.is_overtaken_by(@matter) { @guard = SaveGuard.following(@matter) }
  }

  task following {
    restart on @matter.ruling_number

    follow_ruling()
  }

  task focusing {
    run while @form_key != @first_key
    restart on @form_key

    keep_focus()
  }

  // allow(unchecked-edit): `SaveGuard.seen` has it refused if the ruling has changed.
  <form
    class="card ruling"
    key={@form_key}
    on.submit={
      await Server.terms.rule(book_id, @guard.seen(@matter, @decision.seen), form) catch e {
        // This is their warning. After an outage, `matter` may not yet have what it's about.
        if e.code == "changed_elsewhere" {
          latest = await Server.terms.one(book_id, @matter.id)
          @guard = @guard.warned_of(latest.matter)
        }

        fail e
      }

      (@has_own_wording, @has_own_forms, @has_own_guidance) = (false, false, false)
      follow_ruling()
      toasts.show("Your ruling is given.", kind: :success)
    }
  >
    <h2>
      if @is_change { "A new ruling" } else { "Your ruling" }
    </h2>
    <WordingField
      label="Arabic wording"
      name="wording"
      typed={edit @wording}
      on.input={@has_own_wording = value != @ruled_wording}
    />
    <Proposals queries={dossier.queries} on.pick={(@wording, @has_own_wording) = (value, true)}/>
    <div>
      <label>
        "Extra forms (up to five, one to a line)"
        <textarea
          name="extra_forms"
          lang="ar"
          dir="rtl"
          spellcheck="false"
          value={edit @extra_forms}
          on.input={@has_own_forms = value != @ruled_forms}
        ></textarea>
      </label>
    </div>
    <Clashes name={@matter.name} rivals={@rivals.value?.clashes else []}/>
    <NearWarning near={@rivals.value?.near else []}/>
    <div>
      <label>
        "Guidance for translators"
        <textarea
          name="guidance"
          dir="auto"
          value={edit @guidance}
          on.input={@has_own_guidance = value != @ruled_guidance}
        ></textarea>
      </label>
    </div>
    <Consequences queries={dossier.queries}/>
    <footer>
      <button class="primary">
        if @is_change { "Change the ruling" } else { "Give the ruling" }
      </button>
    </footer>
  </form>
}

const controls = ".ruling :is([name=wording], textarea, footer button)"

// A new key replaces the form's elements, so this gives the keyboard to the same one of the new.
fn keep_focus() {
  focused = Window.find(controls, "name").find_where(it => it.1) else return
  Window.focus_match(controls, focused)
}

view Proposals(queries: [Card], on.pick: Text) {
  live proposals = without_repeats(
    queries.filter(it => it.status is :waiting).map(it => Text(it.question.proposal))
  )

  if not @proposals.is_empty() {
    <div class="row proposals">
      <small class="muted">"Use a proposal"</small>
      for proposal in @proposals {
        <button type="button" aria-label="Use {proposal}" on.click={on.pick(proposal)}>
          <Arabic text={proposal}/>
        </button>
      }
    </div>
  }
}

view Consequences(queries: [Card]) {
  live waiting = queries.count(it => it.status is :waiting)

  <div class="muted consequences">
    if @waiting > 0 {
      <p>"This answers {@waiting.with_noun("waiting query", "waiting queries")}."</p>
    }
    <GoingBack queries={queries}/>
  </div>
}
