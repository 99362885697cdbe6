// Terms whose forms are near. These stop nothing, and are only brought to people's notice.
import ../share/arabic
import ../share/nearness
import ./access { Member }
import ./glossary { Rival }
import ./state { State }
import ./term { Term }

// Two terms that have near forms and share no word, each with all of its forms.
pub data NearPair { first: Rival, second: Rival }

// The ids of the near pairs that the editor has yet to look at, with the older term first.
pub fn listed(db: State, editor: Member) -> List<(Text, Text)> {
  editor.terms(db).flat_map(((id, saved)) => {
    partners(db, editor.book_id, saved).filter(other => id < other).map(other => (id, other))
  })
}

// The ids of the terms that make a near pair with this one, oldest first.
fn partners(db: State, book_id: Str, saved: Term) -> List<Text> {
  words = saved.words()
  sharers = Set.of(words.flat_map(word => db.terms_on(book_id, word)))
  alike = words.flat_map(word => db.terms_with_outline(book_id, nearness.outline(word)))
  var ids = alike.filter(id => not sharers.has(id)).sorted()
  ids.dedup()
  ids
}

pub fn shown(db: State, member: Member, first_id: Str, second_id: Str) -> NearPair {
  (first, second) = (member.term(db, first_id), member.term(db, second_id))
  NearPair {
    first: Rival { id: first_id, name: first.name, forms: first.spellings() },
    second: Rival { id: second_id, name: second.name, forms: second.spellings() },
  }
}

// The book's other terms that have a form near one of `wordings`, oldest first.
pub fn near_to(db: State, member: Member, term_id: Str, wordings: [Text]) -> List<Rival> {
  outlines = wordings.map(it => nearness.outline(arabic.bare(it)))
  var ids = outlines.flat_map(it => db.terms_with_outline(member.book_id, it)).sorted()
  ids.dedup()
  ids.filter(id => id != term_id).filter_map(id => {
    other = member.term(db, id)
    forms = other.spellings().filter(form => wordings.any(it => nearness.is_near(form, it)))
    if forms.is_empty() { none } else { Rival { id, name: other.name, forms } }
  })
}
