// The form in which the editor rules on a term. It warns of a clash as they type.
import calls
import widgets/toasts
import ../../share/form_lists { forms_of }
import ../../share/repeats { without_repeats }
import ../../src/cards { Card }
import ../../src/terms { Dossier, Matter }
import ./clashes { Clashes }
import ./going_back { GoingBack }
import ./wording { Arabic, NearWarning, WordingField }

const controls = ".ruling :is([name=wording], textarea, footer button)"

pub view RulingForm(book_id: Text, dossier: Dossier) {
  live matter = dossier.matter
  live decision = calls.deciding_on(@matter)
  live is_change = @matter.ruling_number > 0
  live ruled_wording = dossier.rulings.first()?.wording else ""
  live ruled_forms = dossier.rulings.first()?.extra_forms.join("\n") else ""
  live ruled_guidance = dossier.rulings.first()?.guidance else ""
  var typed = @ruled_wording
  var extra_forms = @ruled_forms
  var guidance = @ruled_guidance
  live latest_rivals =
    Server.terms.rivals(book_id, @matter.name, forms_of(@typed, form_lists.in_lines(@extra_forms)))
  live rivals = calls.keep_previous(@latest_rivals)

  // A box follows the ruling in force, unless the editor has put something of their own in it.
  var has_own_wording = false
  var has_own_forms = false
  var has_own_guidance = false

  // The matter under the last ruling that the editor needs no warning of, because it came before
  // they began or they've had one. `decision` can't tell: it takes whatever comes with the answer
  // to any save, such as a restoring, for their own doing.
  var known = @matter

  // Stet puts typing back, as after Back or a reload, only in a form that has the same key. So text
  // that was begun under an earlier ruling is quoted instead, and can't replace this one unwarned.
  var begun_under = @matter.ruling_number

  fn follow_ruling() {
    if not @has_own_wording { @typed = @ruled_wording }
    if not @has_own_forms { @extra_forms = @ruled_forms }
    if not @has_own_guidance { @guidance = @ruled_guidance }
    has_begun = @has_own_wording or @has_own_forms or @has_own_guidance
    if @matter.ruling_number > @known.ruling_number and not has_begun {
      // A query may have come too, which is for `decision` to warn of.
      @known = Matter { ..@matter, waiting_ids: [] }
      @begun_under = @matter.ruling_number

      // The new key replaces the form's elements.
      focused = Window.find(controls, "name").find_where(it => it.1) else return
      Window.focus_match(controls, focused)
    }
  }

  task following {
    restart on @matter.ruling_number

    follow_ruling()
  }

  // allow(unchecked-edit): The server refuses it if the ruling has changed since `known`.
  <form
    class="card ruling"
    key={(@matter.id, @begun_under)}
    on.submit={
      is_overtaken = @known.ruling_number < @matter.ruling_number
      seen = if is_overtaken or @known == @matter { calls.Seen.of(@known) } else { @decision.seen }
      await Server.terms.rule(book_id, seen, form) catch e {
        // This is their warning. After an outage, `matter` may not yet have what it's about.
        if e.code == "changed_elsewhere" {
          @known = (await Server.terms.one(book_id, @matter.id)).matter
        }

        fail e
      }

      (@has_own_wording, @has_own_forms, @has_own_guidance) = (false, false, false)
      follow_ruling()
      toasts.show("Your ruling is given.", kind: :success)
    }
  >
    <h2>
      if @is_change { "A new ruling" } else { "Your ruling" }
    </h2>
    <WordingField
      label="Arabic wording"
      name="wording"
      typed={edit @typed}
      on.input={@has_own_wording = value != @ruled_wording}
    />
    <Proposals queries={dossier.queries} on.pick={(@typed, @has_own_wording) = (value, true)}/>
    <div>
      <label>
        "Extra forms (up to five, one to a line)"
        <textarea
          name="extra_forms"
          lang="ar"
          dir="rtl"
          spellcheck="false"
          value={edit @extra_forms}
          on.input={@has_own_forms = value != @ruled_forms}
        ></textarea>
      </label>
    </div>
    <Clashes name={@matter.name} rivals={@rivals.value?.clashes else []}/>
    <NearWarning near={@rivals.value?.near else []}/>
    <div>
      <label>
        "Guidance for translators"
        <textarea
          name="guidance"
          dir="auto"
          value={edit @guidance}
          on.input={@has_own_guidance = value != @ruled_guidance}
        ></textarea>
      </label>
    </div>
    <Consequences queries={dossier.queries}/>
    <footer>
      <button class="primary">
        if @is_change { "Change the ruling" } else { "Give the ruling" }
      </button>
    </footer>
  </form>
}

view Proposals(queries: [Card], on.pick: Text) {
  live proposals = without_repeats(
    queries.filter(it => it.status is :waiting).map(it => Text(it.question.proposal))
  )

  if not @proposals.is_empty() {
    <div class="row proposals">
      <small class="muted">"Use a proposal"</small>
      for proposal in @proposals {
        <button type="button" aria-label="Use {proposal}" on.click={on.pick(proposal)}>
          <Arabic text={proposal}/>
        </button>
      }
    </div>
  }
}

view Consequences(queries: [Card]) {
  live waiting = queries.count(it => it.status is :waiting)

  <div class="muted consequences">
    if @waiting > 0 {
      <p>"This answers {@waiting.with_noun("waiting query", "waiting queries")}."</p>
    }
    <GoingBack queries={queries}/>
  </div>
}
