// The tests behind `State.rules`. Each is given the data as it was before a change and after it.
import server/saved_state { Tx }
import ./roles { Role }
import ./state { State }

pub fn names_are_set_by_owner_or_staff(before: State, after: State, tx: Tx) -> Bool {
  tx.role >= Role.editor.rank()
    or after.names.all_changes(before.names, (id, _, _) => id == tx.user_id)
}

pub fn books_are_kept_by_their_editors(before: State, after: State, tx: Tx) -> Bool {
  after.books.all_changes(before.books, (_, old_book, new_book) => {
    changed = new_book else return false
    is_own = changed.editor_id == tx.user_id
    previous = old_book else return is_own and tx.role >= Role.editor.rank()
    is_own and previous.editor_id == tx.user_id
  })
}

pub fn teams_are_chosen_by_editors(before: State, after: State, tx: Tx) -> Bool {
  after.seats.all_changes(before.seats, (key, _, _) => before.is_editor(key.0, tx.user_id))
}
