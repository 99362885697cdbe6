// The other terms that some wording runs into, as the page names them.
import ../share/arabic
import ../share/nearness
import ./access { Member }
import ./near_pairs
import ./state { State }

// A term that some wording lands on or is near, with just the forms of which that's so.
pub data Rival { key id: Text, name: Text, forms: List<Text> }

// The rivals that someone is warned of as they type.
pub data Rivals { clashes: List<Rival>, near: List<Rival> }

// The book's other terms that have any of these words, oldest first.
pub fn on_words(db: State, member: Member, term_id: Str, words: [Text]) -> List<Rival> {
  db.terms_on_any(member.book_id, words).filter(id => id != term_id).map(id => {
    other = member.term(db, id)
    Rival {
      id,
      name: other.name,
      forms: other.spellings().filter(it => words.has(arabic.bare(it))),
    }
  })
}

// The terms that `wordings` would land on without permission. A word that the term has already is
// left out, since `State.invariants` holds that it's only shared by permission.
pub fn clashing_with(db: State, member: Member, term_id: Str, wordings: [Text]) -> List<Rival> {
  own_words = db.terms.get(member.key(term_id))?.words() else []
  words = wordings.map(it => arabic.bare(it)).filter(word => not own_words.has(word))
  on_words(db, member, term_id, words)
}

// The book's other terms that have a form near one of `wordings`, oldest first. An acceptance only
// quiets the spellings that were accepted.
pub fn near_to(db: State, member: Member, term_id: Str, wordings: [Text]) -> List<Rival> {
  outlines = wordings.map(it => nearness.outline(arabic.bare(it)))
  db.terms_with_any_outline(member.book_id, outlines).filter(id => id != term_id).filter_map(id => {
    quiet: List<Text> = if near_pairs.is_accepted(db, member.book_id, term_id, id) {
      member.term(db, term_id).spellings()
    } else {
      []
    }

    other = member.term(db, id)
    forms = other.spellings()
      .filter(form => wordings.any(it => not quiet.has(it) and nearness.is_near(form, it)))
    if forms.is_empty() { none } else { Rival { id, name: other.name, forms } }
  })
}
