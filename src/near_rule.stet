// What a near pair is, and when one is accepted, stated of the saved rows. Only proofs use this
// file.
import ../share/nearness
import ./sharing
import ./state { State }
import ./term { Term }

// As in sharing.stet, `returns` leaves out a comparison that runs out of memory.
spec fn has_another_outline(word: Str, outline: Str) -> Bool {
  if nearness.outline(word) returns letters { letters != outline }
}

pub spec fn is_outline_of(word: Str, outline: Str) -> Bool {
  not has_another_outline(word, outline)
}

pub spec fn has_outline(saved: Term, outline: Str) -> Bool {
  opaque

  any word: Text { sharing.is_on(saved, word) and is_outline_of(word, outline) }
}

// If two terms share no word, the words that give them one outline are different, and so are near.
pub spec fn are_a_near_pair(one: Term, other: Term) -> Bool {
  opaque

  (any outline: Text { has_outline(one, outline) and has_outline(other, outline) })
    and every word: Text {
      not (sharing.is_on(one, word) and sharing.is_on(other, word))
    }
}

pub spec fn is_near_pair(db: State, book_id: Str, first_id: Str, second_id: Str) -> Bool {
  db.terms.row((book_id, first_id)) is some(first)
    and db.terms.row((book_id, second_id)) is some(second)
    and are_a_near_pair(first, second)
}

// `State.rules` holds that only the book's editor saves such a row, and that a term is no longer at
// its revision once its name or forms have changed.
pub spec fn is_accepted(db: State, book_id: Str, first_id: Str, second_id: Str) -> Bool {
  db.acceptances.row((book_id, first_id, second_id)) is some(accepted)
    and db.terms.row((book_id, first_id))?.revision == accepted.first_revision
    and db.terms.row((book_id, second_id))?.revision == accepted.second_revision
}
