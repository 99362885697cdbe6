// A book's first screen. The editor's has every query, and a translator's has their own.
import icons { Icon }
import extra/data_table/pagination { Pagination }
import widgets/tabs
import ../../src/books
import ../../src/desk { Counts, OpenTray, Tray }
import ./book_layout { BookLayout }
import ./pair_card { PairCard }
import ./query_card { QueryCard }

fn trays_to_offer(shown: OpenTray, is_editor: Bool) -> List<Tray> {
  if not is_editor { return [:to_confirm, :waiting, :confirmed] }

  // Only an editor who used to translate the book has anything to confirm.
  if shown.counts.to_confirm > 0 or shown.tray is :to_confirm {
    return [:waiting, :to_confirm, :with_translators, :confirmed, :near_pairs]
  }

  [:waiting, :with_translators, :confirmed, :near_pairs]
}

table tray_label(tray: Tray, is_editor: Bool) -> Str {
  :waiting          | true  => "To rule on"
  :waiting          | false => "With the editor"
  :to_confirm       | _     => "To confirm"
  :with_translators | _     => "With translators"
  :confirmed        | _     => "Confirmed"
  :near_pairs       | _     => "Near pairs"
}

table empty_text(tray: Tray, is_editor: Bool) -> Str {
  :waiting          | true  => "No query is waiting for you."
  :waiting          | false => "You have no query with the editor."
  :to_confirm       | _     => "You have nothing to confirm. New rulings and corrections arrive here."
  :with_translators | _     => "No translator has anything to confirm."
  :confirmed        | _     => "Nothing has been confirmed yet."
  :near_pairs       | _     => "No near pair is waiting for you."
}

fn count_in(counts: Counts, tray: Tray) -> Int {
  match tray {
    :waiting => counts.waiting
    :to_confirm => counts.to_confirm
    :with_translators => counts.with_translators
    :confirmed => counts.confirmed
    :near_pairs => counts.near_pairs
  }
}

view DeskScreen(
  book_id: Text,
  edit tray: Tray? = none,
  edit page: Int = 1,
) at "/books/{book_id}" in BookLayout {
  live book = await Server.books.one(book_id)
  live shown = await Server.desk.open(book_id, @tray, @page)

  <title>"Desk · {@book.details.title}"</title>
  <header>
    <hgroup>
      <h1>
        if @book.is_editor { "The editor's desk" } else { "Your queries" }
      </h1>
      <p><bdi>{@book.details.title}</bdi></p>
    </hgroup>
    if not @book.is_editor {
      <a class="button wide-only" href="/books/{book_id}/ask">
        <Icon name={icons.plus}/>"Ask about a term"
      </a>
    }
  </header>
  <Attention counts={@shown.counts} is_editor={@book.is_editor}/>
  <tabs.Tabs
    id="trays"
    aria-label="Trays"
    items={trays_to_offer(@shown, @book.is_editor)}
    selected={@shown.tray}
    on.select={
      @tray = value
      @page = 1
    }
  >
    view label(item) {
      "{tray_label(item, @book.is_editor)} ({count_in(@shown.counts, item)})"
    }
  </tabs.Tabs>
  <tabs.Panel id="trays" class="stack">
    if @shown.cards.is_empty() and @shown.pairs.is_empty() {
      <div class="empty">
        <Icon name={icons.inbox}/><p>{empty_text(@shown.tray, @book.is_editor)}</p>
      </div>
    }
    <div class="stack">
      for card in @shown.cards key card.footing.query_id {
        <QueryCard book_id={book_id} card={card} is_editor={@book.is_editor} names_term={true}/>
      }
      for pair in @shown.pairs key (pair.first.id, pair.second.id) {
        <PairCard book_id={book_id} pair={pair}/>
      }
    </div>
    if @shown.page_count > 1 {
      <Pagination page={@shown.page} page_count={@shown.page_count} on.change={@page = value}/>
    }
  </tabs.Panel>
}

view Attention(counts: Counts, is_editor: Bool) {
  if is_editor and counts.clashing > 0 {
    <p class="alert warning attention">
      <Icon name={icons.triangle_alert}/>
      "{counts.clashing.with_noun("proposal lands", "proposals land")} on a word that another term has."
    </p>
  }
  if counts.returned > 0 {
    <p class="alert danger attention">
      <Icon name={icons.undo_2}/>
      "{counts.returned.with_noun("query has", "queries have")} come back with a changed ruling. Correct your pages, then confirm."
    </p>
  }
}
