// The rules of NOTES.md that every change has to follow, whichever mutation makes it. If one is
// broken, nothing is saved. `proved require` also has `stet prove` show that no mutation can break
// it. state.tests breaks each of them on purpose.
part of state

fn name_rules(before: State, after: State, edit tx: Tx) {
  only_own_name = after.names.all_changes(before.names, (id, _, _) => id == tx.user_id)
  tx.guard_rule(
    "only staff can set someone else's name",
    only_own_name or tx.role >= Role.editor.rank(),
  )
}

fn book_rules(before: State, after: State, edit tx: Tx) {
  by_its_editor = after.books.all_changes(before.books, (_, old_book, new_book) => {
    changed = new_book else return false
    previous =
      old_book else return changed.editor_id == tx.user_id and tx.role >= Role.editor.rank()

    previous.editor_id == tx.user_id and changed.editor_id == tx.user_id
  })

  kept_books = tx.keeps_rule("only an editor opens a book, and only they change it", by_its_editor)
  proved require kept_books
}
