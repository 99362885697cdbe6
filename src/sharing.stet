// The rule about sharing a word, stated of all the saved wordings. Only proofs use this file. It
// reads the rows by itself, and not through `Term.word`, the index or `State.share_by_permission`,
// so a slip in one of those can't change the rule along with the code.
import ../share/arabic
import ../share/term_names
import ./ruling { Decision, Tick }
import ./state { State }
import ./term { Ruling }

pub spec fn in_force(db: State, book_id: Str, term_id: Str) -> Ruling? {
  (try db.terms.row((book_id, term_id))).rulings.last()
}

// `returns` leaves out a comparison that runs out of memory, which a `proved require` has to do.
spec fn are_two_words(first: Str, second: Str) -> Bool {
  if arabic.bare(first) returns one and arabic.bare(second) returns other { one != other }
}

pub spec fn is_on_word_of(db: State, book_id: Str, term_id: Str, wording: Str) -> Bool {
  in_force(db, book_id, term_id) is some(given) and not are_two_words(wording, given.wording)
}

pub spec fn are_on_one_word(db: State, book_id: Str, first_id: Str, second_id: Str) -> Bool {
  first_id != second_id
    and in_force(db, book_id, first_id) is some(first)
    and in_force(db, book_id, second_id) is some(second)
    and not are_two_words(first.wording, second.wording)
}

// Whether the term's ruling records that the editor let it share with the other.
pub spec fn records_pair(db: State, book_id: Str, term_id: Str, other_id: Str) -> Bool {
  in_force(db, book_id, term_id) is some(given) and given.shares_with.has(other_id)
}

pub spec fn is_allowed(db: State, book_id: Str, first_id: Str, second_id: Str) -> Bool {
  records_pair(db, book_id, first_id, second_id) or records_pair(db, book_id, second_id, first_id)
}

pub spec fn share_by_permission(db: State, book_id: Str, first_id: Str, second_id: Str) -> Bool {
  are_on_one_word(db, book_id, first_id, second_id) and is_allowed(db, book_id, first_id, second_id)
}

// Whether one of the ticks is for the name that the term has now, and showed `word`.
pub spec fn has_tick(db: State, book_id: Str, term_id: Str, word: Str, ticks: [Tick]) -> Bool {
  db.terms.row((book_id, term_id)) is some(saved) and any tick in ticks {
    term_names.key(tick.name) == term_names.key(saved.name)
      and any form in tick.forms { arabic.bare(form) == word }
  }
}

pub spec fn ticks_every_pair(db: State, book_id: Str, term_id: Str, decision: Decision) -> Bool {
  every other_id: Text {
    if other_id != term_id and in_force(db, book_id, other_id) is some(other) {
      has_tick(db, book_id, other_id, arabic.bare(decision.wording), decision.allowed)
        or are_two_words(other.wording, decision.wording)
    }
  }
}

spec fn clash(db: State, book_id: Str, first_id: Str, second_id: Str) -> Bool {
  are_on_one_word(db, book_id, first_id, second_id)
    and not is_allowed(db, book_id, first_id, second_id)
}

pub spec fn has_no_clash(db: State) -> Bool {
  opaque

  every key, _ in db.terms.contents() {
    every other, _ in db.terms.contents() { not clash(db, key.0, key.1, other.1) }
  }
}

pub proof fn a_new_server_has_no_clash() { claim has_no_clash(State {}) }

// The harm that the rule is there to prevent: two terms that read the same once their marks are
// left out, as they will be in print, though the editor never allowed it.
pub proof fn marks_never_hide_a_clash(db: State, book_id: Str, first_id: Str, second_id: Str) {
  require has_no_clash(db), first_id != second_id
  claim if in_force(db, book_id, first_id) is some(first)
      and in_force(db, book_id, second_id) is some(second)
      and arabic.unmarked(first.wording.char_list()) == arabic.unmarked(second.wording.char_list())
      and arabic.bare(first.wording) returns _
      and arabic.bare(second.wording) returns _ {
    is_allowed(db, book_id, first_id, second_id)
  }

  prove not clash(db, book_id, first_id, second_id)

  if in_force(db, book_id, first_id) is some(first)
      and in_force(db, book_id, second_id) is some(second) {
    arabic.only_the_letters_count(first.wording, second.wording)
  }
}

pub spec fn records_every_pair(db: State, book_id: Str, term_id: Str) -> Bool {
  opaque

  every other, _ in db.terms.contents() {
    if are_on_one_word(db, book_id, term_id, other.1) {
      records_pair(db, book_id, term_id, other.1)
    }
  }
}

spec fn has_new_ruling(before: State, after: State, book_id: Str, term_id: Str) -> Bool {
  in_force(after, book_id, term_id) is not none
    and after.terms.row((book_id, term_id))?.rulings
      != before.terms.row((book_id, term_id))?.rulings
}

// A new ruling can't lean on what the other term's records, which may be from before they parted.
pub spec fn new_rulings_record_their_pairs(before: State, after: State) -> Bool {
  every key, _ in after.terms.contents() {
    if has_new_ruling(before, after, key.0, key.1) { records_every_pair(after, key.0, key.1) }
  }
}

// `State.rules` holds every change to the second condition.
pub proof fn only_a_new_ruling_can_clash(before: State, after: State) {
  require has_no_clash(before), new_rulings_record_their_pairs(before, after)
  claim has_no_clash(after)

  prove every key, _ in after.terms.contents() {
    every other, _ in after.terms.contents() { not clash(after, key.0, key.1, other.1) }
  } by {
    pair_stays_clear(before, after, key.0, key.1, other.1)
  }
}

proof fn pair_stays_clear(
  before: State,
  after: State,
  book_id: Str,
  first_id: Str,
  second_id: Str,
) {
  require has_no_clash(before), new_rulings_record_their_pairs(before, after)
  claim not clash(after, book_id, first_id, second_id)

  prove not clash(before, book_id, first_id, second_id)

  if clash(after, book_id, first_id, second_id) {
    prove after.terms.contents().has((book_id, first_id))
      and after.terms.contents().has((book_id, second_id))
    prove are_on_one_word(after, book_id, second_id, first_id)
    prove not records_every_pair(after, book_id, first_id)
    prove not records_every_pair(after, book_id, second_id)
    prove not has_new_ruling(before, after, book_id, first_id)
    prove not has_new_ruling(before, after, book_id, second_id)
    prove in_force(before, book_id, first_id) == in_force(after, book_id, first_id)
    prove in_force(before, book_id, second_id) == in_force(after, book_id, second_id)
  }
}
