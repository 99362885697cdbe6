// The first screen, which lists the books that someone works on.
import icons { Icon }
import router
import widgets/dialog
import ../../src/account
import ../../src/books { Summary }
import ./layout { Field, HomeLayout }

view BooksScreen() at "/" in HomeLayout {
  live shelf = await Server.books.mine()
  live may_open = await Server.account.is_staff()
  var is_opening = false

  <title>"Your books"</title>
  <header>
    <h1>"Your books"</h1>
    if @may_open {
      <button class="primary" on.click={@is_opening = true}>
        <Icon name={icons.plus}/>"New book"
      </button>
    }
  </header>
  if @shelf.is_empty() {
    <div class="empty">
      <Icon name={icons.library}/>
      <h2>"No books yet"</h2>
      if @may_open {
        <p>"Open a book, add its translators, and their queries will come to your desk."</p>
      } else {
        <p>"A book appears here as soon as its editor adds you to the team."</p>
      }
    </div>
  }
  <div class="shelf">
    for summary in @shelf { <BookCard summary={summary}/> }
  </div>
  if @is_opening { <NewBookDialog on.close={@is_opening = false}/> }
}

view BookCard(summary: Summary) {
  <a class="card stack book" href="/books/{summary.id}" aria-label={summary.details.title}>
    <hgroup>
      <h2 dir="auto">{summary.details.title}</h2>
      <p dir="auto">{summary.details.author}</p>
    </hgroup>
    <p class="muted">
      if summary.is_editor {
        "You edit this book"
      } else {
        "Edited by " <bdi>{summary.editor}</bdi>
      }
    </p>
    (to_rule_on, to_confirm) = (summary.to_do.to_rule_on, summary.to_do.to_confirm)
    if to_rule_on + to_confirm > 0 {
      <div class="row">
        if to_rule_on > 0 { <span class="badge primary">"{to_rule_on} to rule on"</span> }
        if to_confirm > 0 { <span class="badge primary">"{to_confirm} to confirm"</span> }
      </div>
    }
  </a>
}

view NewBookDialog(on.close) {
  <dialog.Dialog aria-label="Open a book" on.close={on.close()}>
    <h2>"Open a book"</h2>
    <form
      on.submit={
        id = await Server.books.open(form)
        router.push("/books/{id}/team")
      }
    >
      <Field label="Title" name="title" dir="auto" required autofocus/>
      <Field label="Author" name="author" dir="auto"/>
      <footer>
        <button type="button" on.click={on.close()}>"Cancel"</button>
        <button class="primary">"Open the book"</button>
      </footer>
    </form>
  </dialog.Dialog>
}
