// Goes around the screens of one book.
import icons { Icon }
import ../../src/account
import ../../src/books
import ./layout { AccountMenu, Brand, Layout, NavLink }

pub view BookLayout(book_id: Text, children: view()) at "/books/{book_id}" in Layout {
  live name = await Server.account.my_name()
  live book = await Server.books.one(book_id)
  live to_do = @book.to_do.to_rule_on + @book.to_do.to_confirm

  task live { await Server.follow_changes() }

  <div class="shell side">
    <header>
      <Brand/>
      <nav>
        <a class="wide-only" href="/"><Icon name={icons.arrow_left}/>"Books"</a>
        <p class="open-book wide-only" dir="auto">{@book.details.title}</p>
        <NavLink href="/books/{book_id}">
          <Icon name={icons.inbox}/>"Desk"
          if @to_do > 0 { <span class="badge primary end">"{@to_do}"</span> }
        </NavLink>
        if not @book.is_editor {
          <NavLink href="/books/{book_id}/ask">
            <Icon name={icons.message_square_plus}/>"Ask"
          </NavLink>
        }
        <NavLink href="/books/{book_id}/glossary"><Icon name={icons.book_a}/>"Glossary"</NavLink>
        if @book.is_editor {
          <NavLink href="/books/{book_id}/notes"><Icon name={icons.notebook_pen}/>"Notes"</NavLink>
        }
        <NavLink href="/books/{book_id}/team"><Icon name={icons.users}/>"Team"</NavLink>
      </nav>
      <AccountMenu name={@name}/>
    </header>
    <main class="flow">children()</main>
  </div>
}
