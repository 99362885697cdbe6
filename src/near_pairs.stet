// Terms whose forms are near. These stop nothing, and are only brought to people's notice.
import ../share/arabic
import ../share/nearness
import ./access { Member }
import ./glossary { Rival }
import ./state { State }

// The book's other terms that have a form near one of `wordings`, oldest first.
pub fn near_to(db: State, member: Member, term_id: Str, wordings: [Text]) -> List<Rival> {
  outlines = wordings.map(it => nearness.outline(arabic.bare(it)))
  var ids = outlines.flat_map(it => db.terms_with_outline(member.book_id, it)).sorted()
  ids.dedup()
  ids.filter(id => id != term_id).filter_map(id => {
    other = member.term(db, id)
    forms = other.spellings().filter(form => wordings.any(it => nearness.is_near(form, it)))
    if forms.is_empty() { none } else { Rival { id, name: other.name, forms } }
  })
}
