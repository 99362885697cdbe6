// The tests behind `State.rules`. Each is given the data as it was before a change and after it.
import server/saved_state { Tx }
import ../share/blanks { looks_blank }
import ../share/term_names
import ./query { Query }
import ./roles { Role }
import ./sharing
import ./state { State }

pub fn names_are_set_by_owner_or_staff(before: State, after: State, tx: Tx) -> Bool {
  tx.role >= Role.editor.rank()
    or after.names.all_changes(before.names, (id, _, _) => id == tx.user_id)
}

// Text that an earlier release saved can stay, even if it looks blank.
pub fn new_text_shows(before: State, after: State) -> Bool {
  after.terms.all_new_values(before.terms, row => row.name, name => not looks_blank(name))
    and after.names.all_new_values(before.names, name => name, name => not looks_blank(name))
    and after.books.all_new_values(before.books, row => row.title, title => not looks_blank(title))
    and after.queries.all_new_values(
      before.queries,
      row => row.question.sentence,
      sentence => not looks_blank(sentence),
    )
}

pub fn books_are_kept_by_their_editors(before: State, after: State, tx: Tx) -> Bool {
  after.books.all_changes(before.books, (_, old_book, new_book) => {
    changed = new_book else return false
    is_own = changed.editor_id == tx.user_id and tx.role >= Role.editor.rank()
    previous = old_book else return is_own
    is_handover = tx.role >= Role.admin.rank()
      and changed.title == previous.title
      and changed.author == previous.author
    is_handover or (is_own and previous.editor_id == tx.user_id)
  })
}

// A book still names an editor who has been demoted, until an admin hands it over.
fn is_by_editor(db: State, book_id: Str, tx: Tx) -> Bool {
  db.books.get(book_id)?.editor_id == tx.user_id and tx.role >= Role.editor.rank()
}

pub fn teams_are_chosen_by_editors(before: State, after: State, tx: Tx) -> Bool {
  after.seats.all_changes(before.seats, (key, _, _) => is_by_editor(before, key.0, tx))
}

// An account's name goes when the account does.
pub fn people_on_books_stay(before: State, after: State) -> Bool {
  after.names.all_changes(before.names, (id, _, new_name) => {
    new_name is not none
      or (after.seats.count_by(it => it.translator, id) == 0
        and after.books.count_by(it => it.editor, id) == 0)
  })
}

// A translator's query may bring a new term, but never a ruling.
pub fn terms_are_kept_by_editors(before: State, after: State, tx: Tx) -> Bool {
  after.terms.all_changes(before.terms, (key, old_term, new_term) => {
    is_just_raised = old_term is none and new_term?.ruling_number() == 0
    is_by_editor(before, key.0, tx) or (is_just_raised and before.seats.has((key.0, tx.user_id)))
  })
}

pub fn rulings_are_only_added(before: State, after: State) -> Bool {
  after.terms.all_changes(before.terms, (_, old_term, new_term) => {
    previous = old_term else return true
    changed = new_term else return previous.rulings.is_empty()
    count = previous.rulings.size
    count <= changed.rulings.size and changed.rulings[..count] == previous.rulings
  })
}

// A term that has a ruling gains another whenever it takes a name that counts as a different one.
pub fn new_names_are_new_rulings(before: State, after: State) -> Bool {
  after.terms.all_changes(before.terms, (_, old_term, new_term) => {
    previous = old_term else return true
    changed = new_term else return true
    previous.rulings.is_empty()
      or changed.rulings.size > previous.rulings.size
      or term_names.key(changed.name) == term_names.key(previous.name)
  })
}

// Namesakes that an earlier release saved can stay, so this can't be an invariant.
pub fn new_names_are_free(before: State, after: State) -> Bool {
  after.terms.all_changes(before.terms, (key, old_term, new_term) => {
    changed = new_term else return true
    name = term_names.key(changed.name)
    if old_term is some(previous) and term_names.key(previous.name) == name { return true }
    after.terms.all_with_key(it => it.name, (key.0, name)).keys().all(it => it == key)
  })
}

// Since it never goes down, an acceptance that a change has ended can't come back.
pub fn revisions_follow_names_and_forms(before: State, after: State) -> Bool {
  after.terms.all_changes(before.terms, (_, old_term, new_term) => {
    previous = old_term else return true
    changed = new_term else return true
    was = previous.ruling() else return true
    now = changed.ruling() else return false
    is_as_it_was = term_names.key(changed.name) == term_names.key(previous.name)
      and now.wording == was.wording
      and now.extra_forms.map(it => it.spelling) == was.extra_forms.map(it => it.spelling)
    if is_as_it_was {
      changed.revision == previous.revision
    } else {
      changed.revision > previous.revision
    }
  })
}

pub fn acceptances_are_current(before: State, after: State, tx: Tx) -> Bool {
  after.acceptances.all_changes(before.acceptances, (key, _, new_acceptance) => {
    if not is_by_editor(before, key.0, tx) { return false }
    accepted = new_acceptance else return true
    is_ruled_at(after, key.0, key.1, accepted.first_revision)
      and is_ruled_at(after, key.0, key.2, accepted.second_revision)
  })
}

fn is_ruled_at(db: State, book_id: Str, term_id: Str, revision: Int) -> Bool {
  db.terms.get((book_id, term_id)) is some(saved)
    and saved.rulings.size > 0
    and saved.revision == revision
}

pub fn shared_words_are_allowed(before: State, after: State) -> Bool {
  claim if sharing.new_rulings_record_their_pairs(before, after) { result }

  after.terms.all_changes(before.terms, ((book_id, id), old_term, new_term) => {
    if new_term?.rulings == old_term?.rulings { return true }
    changed = new_term else return true
    changed.words().all(word => is_shared_by_permission(after, book_id, id, word))
  })
}

fn is_shared_by_permission(db: State, book_id: Str, term_id: Str, word: Str) -> Bool {
  claim if sharing.has_word(db, book_id, term_id, word)
      and sharing.records_every_pair(db, book_id, term_id) {
    result
  }

  db.terms_on(book_id, word)
    .all(other => other == term_id or db.share_by_permission(book_id, term_id, other, word))
}

pub fn questions_are_their_askers(before: State, after: State, tx: Tx) -> Bool {
  after.queries.all_changes(before.queries, (key, old_query, new_query) => {
    changed = new_query else return true
    previous =
      old_query else return changed.asker_id == tx.user_id and before.seats.has((key.0, tx.user_id))
    changed.asker_id == previous.asker_id and changed.question == previous.question
  })
}

pub fn answered_queries_stay(before: State, after: State, tx: Tx) -> Bool {
  after.queries.all_changes(before.queries, (key, old_query, new_query) => {
    previous = old_query else return true
    new_query is not none
      or (previous.asker_id == tx.user_id and is_waiting(before, key.0, previous))
  })
}

pub fn answers_are_the_editors(before: State, after: State, tx: Tx) -> Bool {
  after.queries.all_changes(before.queries, (key, old_query, new_query) => {
    changed = new_query else return true
    previous = old_query else return is_waiting(after, key.0, changed) and changed.reply.is_empty()
    is_as_it_was = changed.term_id == previous.term_id
      and changed.first_ruling == previous.first_ruling
      and changed.reply == previous.reply
    is_as_it_was or (is_by_editor(before, key.0, tx) and is_waiting(before, key.0, previous))
  })
}

fn is_waiting(db: State, book_id: Str, asked: Query) -> Bool {
  db.ruling_number(book_id, asked.term_id) is some(number) and number < asked.first_ruling
}

pub fn confirmations_are_current(before: State, after: State, tx: Tx) -> Bool {
  after.queries.all_changes(before.queries, (key, old_query, new_query) => {
    changed = new_query else return true
    number = changed.confirmed_ruling else {
      previous = old_query else return true
      return previous.confirmed_ruling is none or is_waiting(before, key.0, previous)
    }

    if old_query?.confirmed_ruling == number and old_query?.term_id == changed.term_id {
      return true
    }

    changed.asker_id == tx.user_id
      and (before.seats.has((key.0, tx.user_id)) or is_by_editor(before, key.0, tx))
      and changed.first_ruling <= number
      and after.ruling_number(key.0, changed.term_id) is some(in_force)
      and number == in_force
  })
}

pub fn queries_follow_their_terms(before: State, after: State) -> Bool {
  none_is_ahead = after.queries.all_changes(before.queries, (key, _, new_query) => {
    changed = new_query else return true
    in_force = after.ruling_number(key.0, changed.term_id) else return false
    changed.first_ruling <= in_force + 1 and (changed.confirmed_ruling else 0) <= in_force
  })

  none_is_orphaned = after.terms.all_changes(before.terms, (key, _, new_term) => {
    new_term is not none or after.queries.count_by(it => it.term, key) == 0
  })

  none_is_ahead and none_is_orphaned
}

pub fn notes_are_their_writers(before: State, after: State, tx: Tx) -> Bool {
  after.notes.all_changes(before.notes, (key, _, new_note) => {
    key.0 == tx.user_id and (new_note is none or new_note?.owner == tx.user_id)
  })
}
