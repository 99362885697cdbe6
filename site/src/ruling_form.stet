// The form in which the editor rules on a term. It warns of a clash as they type.
import calls
import widgets/toasts
import ../../share/term_names
import ../../src/cards { Card }
import ../../src/glossary { Rival }
import ../../src/terms { Dossier }
import ./wording { Arabic, ClashWarning, TakenBy, WordingField }

pub view RulingForm(book_id: Text, dossier: Dossier) {
  live matter = dossier.matter
  live decision = calls.deciding_on(@matter)
  live is_change = @matter.ruling_number > 0
  var typed = dossier.rulings.first()?.wording else ""
  var guidance = dossier.rulings.first()?.guidance else ""
  live latest_rivals = Server.terms.rivals(book_id, @matter.name, @typed)
  live rivals = calls.keep_previous(@latest_rivals)

  // allow(unchecked-edit): A ruling that has changed meanwhile is caught by `decision`.
  <form
    class="card"
    on.submit={
      await Server.terms.rule(book_id, @decision.seen, form)
      toasts.show("Your ruling is given.", kind: :success)
    }
  >
    <h2>
      if @is_change { "A new ruling" } else { "Your ruling" }
    </h2>
    <WordingField label="Arabic wording" name="wording" typed={edit @typed}/>
    <Proposals queries={dossier.queries} on.pick={@typed = value}/>
    <Clashes name={@matter.name} rivals={(@rivals.value else []).filter(it => not it.is_allowed)}/>
    <div>
      <label>
        "Guidance for translators"
        <textarea name="guidance" dir="auto" value={edit @guidance}></textarea>
      </label>
    </div>
    <Consequences queries={dossier.queries}/>
    <footer>
      <button class="primary">
        if @is_change { "Change the ruling" } else { "Give the ruling" }
      </button>
    </footer>
  </form>
}

// Each new pair has a box of its own, which is never ticked in advance. If either name changes,
// that's another pair.
pub view Clashes(name: Str, rivals: [Rival]) {
  if not rivals.is_empty() {
    <ClashWarning>
      <strong>"This word is taken"</strong>
      for rival in rivals {
        <TakenBy rival={rival}/>
        <PairBox
          name={name}
          other={rival.name}
          key={(term_names.key(name), term_names.key(rival.name))}
        />
      }
    </ClashWarning>
  }
}

view PairBox(name: Str, other: Str) {
  <label>
    <input type="checkbox" name="allowed" value={other}/>
    "Let “{name}” and “{other}” share it"
  </label>
}

view Proposals(queries: [Card], on.pick: Text) {
  live proposals = distinct_texts(
    queries.filter(it => it.status is :waiting).map(it => Text(it.question.proposal))
  )

  if not @proposals.is_empty() {
    <div class="row proposals">
      <small class="muted">"Use a proposal"</small>
      for proposal in @proposals {
        <button type="button" aria-label="Use {proposal}" on.click={on.pick(proposal)}>
          <Arabic text={proposal}/>
        </button>
      }
    </div>
  }
}

view Consequences(queries: [Card]) {
  live waiting = queries.count(it => it.status is :waiting)

  <div class="muted consequences">
    if @waiting > 0 {
      <p>"This answers {@waiting.with_noun("waiting query", "waiting queries")}."</p>
    }
    <GoingBack queries={queries}/>
  </div>
}

pub view GoingBack(queries: [Card]) {
  live answered = queries.filter(it => it.status is not :waiting and not it.asker_has_left)
  live askers = distinct_texts(@answered.map(it => it.asker))

  if not @answered.is_empty() {
    <p>
      "A change sends {@answered.size.with_noun("query", "queries")} back to "
      <bdi>{@askers.join(", ")}</bdi> "."
    </p>
  }
}

fn distinct_texts(texts: [Text]) -> List<Text> {
  var found = List<Text>()
  for text in texts {
    if not found.has(text) { found.push(text) }
  }

  found
}
