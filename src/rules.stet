// The tests behind `State.rules`. Each is given the data as it was before a change and after it.
import server/saved_state { Tx }
import ./roles { Role }
import ./state { State }

pub fn names_are_set_by_owner_or_staff(before: State, after: State, tx: Tx) -> Bool {
  tx.role >= Role.editor.rank()
    or after.names.all_changes(before.names, (id, _, _) => id == tx.user_id)
}

pub fn books_are_kept_by_their_editors(before: State, after: State, tx: Tx) -> Bool {
  after.books.all_changes(before.books, (_, old_book, new_book) => {
    changed = new_book else return false
    is_own = changed.editor_id == tx.user_id
    previous = old_book else return is_own and tx.role >= Role.editor.rank()
    is_own and previous.editor_id == tx.user_id
  })
}

pub fn teams_are_chosen_by_editors(before: State, after: State, tx: Tx) -> Bool {
  after.seats.all_changes(before.seats, (key, _, _) => before.is_editor(key.0, tx.user_id))
}

// A translator's query may bring a new term, but never a ruling.
pub fn terms_are_kept_by_editors(before: State, after: State, tx: Tx) -> Bool {
  after.terms.all_changes(before.terms, (key, old_term, new_term) => {
    is_just_raised = old_term is none and new_term?.ruling_number() == 0
    before.is_editor(key.0, tx.user_id)
      or (is_just_raised and before.seats.has((key.0, tx.user_id)))
  })
}

pub fn rulings_are_only_added(before: State, after: State) -> Bool {
  after.terms.all_changes(before.terms, (_, old_term, new_term) => {
    previous = old_term else return true
    changed = new_term else return previous.rulings.is_empty()
    count = previous.rulings.size
    count <= changed.rulings.size and changed.rulings[..count] == previous.rulings
  })
}

pub fn shared_words_are_allowed(before: State, after: State) -> Bool {
  after.terms.all_changes(before.terms, ((book_id, id), old_term, new_term) => {
    if new_term?.rulings == old_term?.rulings { return true }
    word = new_term?.word() else return true
    after.terms_on(book_id, word)
      .all(other => other == id or after.share_by_permission(book_id, id, other))
  })
}
