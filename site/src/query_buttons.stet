// What its asker and the editor can do about a query.
import browser
import calls
import icons { Icon }
import router
import widgets/dialog
import ../../src/cards { Card }
import ../../src/glossary
import ../../src/queries
import ../../src/term { NewName, Remark }
import ./ask_screen { TermField }

pub view QueryButtons(book_id: Text, card: Card, is_editor: Bool, links_to_term: Bool) {
  <div class="row buttons">
    if is_editor and card.status is :waiting {
      if links_to_term {
        <a
          class="button"
          href="/books/{book_id}/terms/{card.footing.term_id}"
          aria-label="Rule on {card.term}"
        >
          <Icon name={icons.stamp}/>"Rule on it"
        </a>
      } else {
        <EditorButtons book_id={book_id} card={card}/>
      }
    }
    if card.is_own { <AskerButtons book_id={book_id} card={card}/> }
  </div>
}

view AskerButtons(book_id: Text, card: Card) {
  live decision = calls.deciding_on(card.footing)

  match card.status {
    :waiting => <button
      class="ghost small"
      aria-label="Withdraw {card.term}"
      on.click={
        if await dialog.confirm(
          "Withdraw this query?",
          accept: "Withdraw it",
          is_destructive: true,
        ) {
          await Server.queries.withdraw(book_id, card.footing.query_id)
        }
      }
    >
      "Withdraw"
    </button>
    :ruled | :returned => {
      <button
        class="primary"
        aria-label="Confirm {card.term}"
        on.click={await Server.queries.confirm(book_id, @decision.seen)}
      >
        <Icon name={icons.check}/>"Confirm"
      </button>
      <small class="muted">"that your pages follow ruling {card.footing.ruling_number}"</small>
    }
    :confirmed => {}
  }
}

type OpenDialog = upholding | refiling

view EditorButtons(book_id: Text, card: Card) {
  live decision = calls.deciding_on(card.footing)
  var open: OpenDialog? = none

  if card.footing.ruling_number > 0 {
    <button
      class="small"
      aria-label="Uphold the ruling for {card.asker}"
      on.click={@open = :upholding}
    >
      "Uphold the ruling"
    </button>
  }
  <button
    class="ghost small"
    aria-label="Refile the query from {card.asker}"
    on.click={@open = :refiling}
  >
    <Icon name={icons.folder_input}/>"Refile"
  </button>
  if @open == :upholding {
    <UpholdDialog
      asker={card.asker}
      on.uphold={await Server.queries.uphold(book_id, @decision.seen, value)}
      on.close={@open = none}
    />
  }
  if @open == :refiling {
    <RefileDialog
      book_id={book_id}
      on.refile={
        here = router.shown_url()
        term_id = await Server.queries.refile(book_id, @decision.seen, value)
        @open = none
        if router.shown_url() == here { await follow_link("/books/{book_id}/terms/{term_id}") }
      }
      on.close={@open = none}
    />
  }
}

// Stet takes `router.push` for a Cancel, and drops what's typed on the screen. A link keeps it.
fn follow_link(to: Href) {
  link = document.create_element("a")
  link.href = to
  document.body.append(link)
  await link.click()
  link.remove()
}

view UpholdDialog(asker: Str, on.uphold: Remark, on.close) {
  fn send(reply: Remark) { await on.uphold(reply) }

  <dialog.Dialog aria-label="Answer with the ruling in force" on.close={on.close()}>
    <h2>"Answer with the ruling in force"</h2>
    <form on.submit={await send(form)}>
      <p class="muted">
        <bdi>{asker}</bdi> " will be asked to confirm it. No other query goes back."
      </p>
      <div>
        <label>
          "Your reply (optional)" <textarea name="reply" dir="auto" autofocus></textarea>
        </label>
      </div>
      <footer>
        <button type="button" on.click={on.close()}>"Cancel"</button>
        <button class="primary">"Uphold it"</button>
      </footer>
    </form>
  </dialog.Dialog>
}

view RefileDialog(book_id: Text, on.refile: NewName, on.close) {
  live entries = Server.glossary.list(book_id)
  var typed = ""

  fn send(name: NewName) { await on.refile(name) }

  <dialog.Dialog aria-label="Refile under another term" on.close={on.close()}>
    <h2>"Refile under another term"</h2>
    // allow(unchecked-edit): The form only suggests terms, and starts blank.
    <form on.submit={await send(form)}>
      <p class="muted">"For a term that's misspelled, or is used here in another sense."</p>
      <TermField entries={@entries else []} name={edit @typed}/>
      <footer>
        <button type="button" on.click={on.close()}>"Cancel"</button>
        <button class="primary">"Refile it"</button>
      </footer>
    </form>
  </dialog.Dialog>
}
