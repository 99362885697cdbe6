// The rule about sharing a word, stated of all the saved forms. Only proofs use this file. It reads
// the rows by itself, and not through `Term.words`, the index or `State.share_by_permission`, so a
// slip in one of those can't change the rule along with the code.
import ../share/arabic
import ../share/term_names
import ./state { State }
import ./term { Form, Ruling, Term }
import ./ticks { Tick }

pub spec fn in_force(db: State, book_id: Str, term_id: Str) -> Ruling? {
  (try db.terms.row((book_id, term_id))).rulings.last()
}

// `returns` leaves out a comparison that runs out of memory, which a `proved require` has to do.
spec fn is_another_word(spelling: Str, word: Str) -> Bool {
  if arabic.bare(spelling) returns letters { letters != word }
}

pub spec fn spells(spelling: Str, word: Str) -> Bool { not is_another_word(spelling, word) }

pub spec fn has_form(given: Ruling, spelling: Str) -> Bool {
  given.wording == spelling or any form in given.extra_forms { form.spelling == spelling }
}

pub spec fn is_on(saved: Term, word: Str) -> Bool {
  opaque

  saved.rulings.last() is some(given)
    and (spells(given.wording, word)
      or any form in given.extra_forms { spells(form.spelling, word) })
}

pub spec fn has_word(db: State, book_id: Str, term_id: Str, word: Str) -> Bool {
  db.terms.row((book_id, term_id)) is some(saved) and is_on(saved, word)
}

pub spec fn share(db: State, book_id: Str, first_id: Str, second_id: Str, word: Str) -> Bool {
  first_id != second_id
    and has_word(db, book_id, first_id, word)
    and has_word(db, book_id, second_id, word)
}

// Whether the term's ruling records that the editor let it share `word` with the other.
pub spec fn records(saved: Term, other_id: Str, word: Str) -> Bool {
  opaque

  saved.rulings.last() is some(given)
    and ((spells(given.wording, word) and given.shares_with.has(other_id))
      or any form in given.extra_forms {
        spells(form.spelling, word) and form.shares_with.has(other_id)
      })
}

pub spec fn records_pair(db: State, book_id: Str, term_id: Str, other_id: Str, word: Str) -> Bool {
  db.terms.row((book_id, term_id)) is some(saved) and records(saved, other_id, word)
}

pub spec fn is_allowed(db: State, book_id: Str, first_id: Str, second_id: Str, word: Str) -> Bool {
  records_pair(db, book_id, first_id, second_id, word)
    or records_pair(db, book_id, second_id, first_id, word)
}

pub spec fn share_by_permission(
  db: State,
  book_id: Str,
  first_id: Str,
  second_id: Str,
  word: Str,
) -> Bool {
  share(db, book_id, first_id, second_id, word)
    and is_allowed(db, book_id, first_id, second_id, word)
}

// Whether one of the ticks is for this very term, by the name that it has now, and showed `word`.
pub spec fn has_tick(db: State, book_id: Str, term_id: Str, word: Str, ticks: [Tick]) -> Bool {
  opaque

  db.terms.row((book_id, term_id)) is some(saved) and any tick in ticks {
    tick.id == term_id
      and term_names.key(tick.name) == term_names.key(saved.name)
      and shows(tick, word)
  }
}

pub spec fn shows(tick: Tick, word: Str) -> Bool {
  any form in tick.forms { spells(form, word) }
}

// Whether each other term that has the word of `spelling` is ticked for it.
pub spec fn ticks_every_pair(
  db: State,
  book_id: Str,
  term_id: Str,
  spelling: Str,
  ticks: [Tick],
) -> Bool {
  opaque

  every other_id: Text {
    every word: Text {
      if other_id != term_id and spells(spelling, word) and has_word(db, book_id, other_id, word) {
        has_tick(db, book_id, other_id, word, ticks)
      }
    }
  }
}

// Whether `ids` are just the other terms that have the word of `spelling`.
pub spec fn are_the_sharers(
  db: State,
  book_id: Str,
  term_id: Str,
  spelling: Str,
  ids: [Text],
) -> Bool {
  opaque

  every id: Text {
    every word: Text {
      if spells(spelling, word) {
        ids.has(id) == (id != term_id and has_word(db, book_id, id, word))
      }
    }
  }
}

spec fn clash(db: State, book_id: Str, first_id: Str, second_id: Str, word: Str) -> Bool {
  share(db, book_id, first_id, second_id, word)
    and not is_allowed(db, book_id, first_id, second_id, word)
}

spec fn is_clear(db: State, book_id: Str, first_id: Str, second_id: Str) -> Bool {
  opaque

  every word: Text { not clash(db, book_id, first_id, second_id, word) }
}

pub spec fn has_no_clash(db: State) -> Bool {
  opaque

  every key, _ in db.terms.contents() {
    every other, _ in db.terms.contents() { is_clear(db, key.0, key.1, other.1) }
  }
}

proof fn no_pair_clashes(db: State, book_id: Str, first_id: Str, second_id: Str, word: Text) {
  require has_no_clash(db)
  claim not clash(db, book_id, first_id, second_id, word)

  if share(db, book_id, first_id, second_id, word) {
    prove db.terms.contents().has((book_id, first_id))
      and db.terms.contents().has((book_id, second_id))
    prove is_clear(db, book_id, first_id, second_id)
  }
}

pub proof fn a_new_server_has_no_clash() { claim has_no_clash(State {}) }

// The harm that the rule is there to prevent: two terms that read the same, in any of their forms,
// once their marks are left out, as they will be in print, though the editor never allowed it.
pub proof fn marks_never_hide_a_clash(
  db: State,
  book_id: Str,
  first_id: Str,
  second_id: Str,
  first_form: Str,
  second_form: Str,
) {
  require has_no_clash(db), first_id != second_id
  claim if in_force(db, book_id, first_id) is some(first)
      and in_force(db, book_id, second_id) is some(second)
      and has_form(first, first_form)
      and has_form(second, second_form)
      and arabic.unmarked(first_form.char_list()) == arabic.unmarked(second_form.char_list())
      and arabic.bare(first_form) returns word
      and arabic.bare(second_form) returns _ {
    is_allowed(db, book_id, first_id, second_id, word)
  }

  arabic.only_the_letters_count(first_form, second_form)
  if arabic.bare(first_form) returns word {
    no_pair_clashes(db, book_id, first_id, second_id, word)
  }
}

pub spec fn records_every_pair(db: State, book_id: Str, term_id: Str) -> Bool {
  opaque

  every other_id: Text {
    every word: Text {
      if share(db, book_id, term_id, other_id, word) {
        records_pair(db, book_id, term_id, other_id, word)
      }
    }
  }
}

spec fn has_new_ruling(before: State, after: State, book_id: Str, term_id: Str) -> Bool {
  in_force(after, book_id, term_id) is not none
    and after.terms.row((book_id, term_id))?.rulings
      != before.terms.row((book_id, term_id))?.rulings
}

// A new ruling can't lean on what the other term's records, which may be from before they parted.
pub spec fn new_rulings_record_their_pairs(before: State, after: State) -> Bool {
  every key, _ in after.terms.contents() {
    if has_new_ruling(before, after, key.0, key.1) { records_every_pair(after, key.0, key.1) }
  }
}

// `State.rules` holds every change to the second condition.
pub proof fn only_a_new_ruling_can_clash(before: State, after: State) {
  require has_no_clash(before), new_rulings_record_their_pairs(before, after)
  claim has_no_clash(after)

  prove every key, _ in after.terms.contents() {
    every other, _ in after.terms.contents() { is_clear(after, key.0, key.1, other.1) }
  } by {
    prove every word: Text { not clash(after, key.0, key.1, other.1, word) } by {
      pair_stays_clear(before, after, key.0, key.1, other.1, word)
    }
  }
}

proof fn pair_stays_clear(
  before: State,
  after: State,
  book_id: Text,
  first_id: Text,
  second_id: Text,
  word: Text,
) {
  require has_no_clash(before), new_rulings_record_their_pairs(before, after)
  claim not clash(after, book_id, first_id, second_id, word)

  no_pair_clashes(before, book_id, first_id, second_id, word)

  if clash(after, book_id, first_id, second_id, word) {
    prove after.terms.contents().has((book_id, first_id))
      and after.terms.contents().has((book_id, second_id))
    prove share(after, book_id, second_id, first_id, word)
    prove not records_every_pair(after, book_id, first_id)
    prove not records_every_pair(after, book_id, second_id)
    prove not has_new_ruling(before, after, book_id, first_id)
    prove not has_new_ruling(before, after, book_id, second_id)
    prove in_force(before, book_id, first_id) == in_force(after, book_id, first_id)
    prove in_force(before, book_id, second_id) == in_force(after, book_id, second_id)
  }
}

pub spec fn lists_its_sharers(db: State, book_id: Str, term_id: Str, given: Ruling) -> Bool {
  are_the_sharers(db, book_id, term_id, given.wording, given.shares_with)
    and every form in given.extra_forms {
      are_the_sharers(db, book_id, term_id, form.spelling, form.shares_with)
    }
}

// It's enough for a change to one term that each of its forms lists the terms that had its word.
pub proof fn listing_the_sharers_records_every_pair(
  before: State,
  after: State,
  book_id: Str,
  term_id: Str,
) {
  require after.terms.differs_only_at(before.terms, (book_id, term_id))
  require in_force(after, book_id, term_id) is some(given)
    and lists_its_sharers(before, book_id, term_id, given)
  claim records_every_pair(after, book_id, term_id)
  claim new_rulings_record_their_pairs(before, after)

  prove every other_id: Text {
    every word: Text {
      if share(after, book_id, term_id, other_id, word) {
        has_word(before, book_id, other_id, word)
      }
    }
  }

  prove records_every_pair(after, book_id, term_id)
}
