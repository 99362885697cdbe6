// Terms whose forms are near. These stop nothing, and are brought to people's notice until the
// editor accepts them.
import calls { Seen }
import server/backend { User }
import ../share/arabic
import ../share/nearness
import ./access { Member }
import ./glossary { Rival }
import ./state { State }
import ./term { Acceptance, Term }

// Where two terms stood when the editor decided on them, with the older first. The page passes this
// back in place of their ids.
pub data Pairing { first_id: Text, second_id: Text, first_revision: Int, second_revision: Int }

// Two terms that have near forms and share no word, each with all of its forms.
pub data NearPair { pairing: Pairing, first: Rival, second: Rival }

export mutation accept(user: User, edit db: State, book_id: Text, seen: Seen<Pairing>) {
  editor = access.editor(db, user, book_id)
  Pairing { first_id, second_id, first_revision, second_revision } = seen.value
  seen.check_unchanged(pairing(db, editor, first_id, second_id))
  if not partners(db, book_id, editor.term(db, first_id)).has(second_id) {
    fail calls.invalid("Those two terms aren't a near pair.")
  }

  db.acceptances.put((book_id, first_id, second_id), Acceptance { first_revision, second_revision })
}

export mutation take_back(user: User, edit db: State, book_id: Text, seen: Seen<Pairing>) {
  editor = access.editor(db, user, book_id)
  Pairing { first_id, second_id, .. } = seen.value
  seen.check_unchanged(pairing(db, editor, first_id, second_id))
  db.acceptances.remove((book_id, first_id, second_id))
}

// Ids sort by age.
fn in_order(one_id: Str, other_id: Str) -> (Text, Text) {
  if one_id < other_id { (one_id, other_id) } else { (other_id, one_id) }
}

fn pairing(db: State, member: Member, one_id: Str, other_id: Str) -> Pairing {
  (first_id, second_id) = in_order(one_id, other_id)
  Pairing {
    first_id,
    second_id,
    first_revision: member.term(db, first_id).revision,
    second_revision: member.term(db, second_id).revision,
  }
}

fn is_accepted(db: State, member: Member, one_id: Str, other_id: Str) -> Bool {
  (first_id, second_id) = in_order(one_id, other_id)
  db.acceptances.get((member.book_id, first_id, second_id)) is some(accepted)
    and accepted.first_revision == member.term(db, first_id).revision
    and accepted.second_revision == member.term(db, second_id).revision
}

// The ids of the near pairs that the editor hasn't accepted, with the older term first.
pub fn listed(db: State, editor: Member) -> List<(Text, Text)> {
  editor.terms(db).flat_map(((id, saved)) => {
    partners(db, editor.book_id, saved)
      .filter(other => id < other and not is_accepted(db, editor, id, other))
      .map(other => (id, other))
  })
}

pub fn accepted_with(db: State, member: Member, term_id: Str) -> List<NearPair> {
  partners(db, member.book_id, member.term(db, term_id))
    .filter(other => is_accepted(db, member, term_id, other))
    .map(other => shown(db, member, term_id, other))
}

// The ids of the terms that make a near pair with this one, oldest first.
fn partners(db: State, book_id: Str, saved: Term) -> List<Text> {
  words = saved.words()
  sharers = Set.of(words.flat_map(word => db.terms_on(book_id, word)))
  alike = words.flat_map(word => db.terms_with_outline(book_id, nearness.outline(word)))
  var ids = alike.filter(id => not sharers.has(id)).sorted()
  ids.dedup()
  ids
}

pub fn shown(db: State, member: Member, first_id: Str, second_id: Str) -> NearPair {
  (first, second) = (member.term(db, first_id), member.term(db, second_id))
  NearPair {
    pairing: pairing(db, member, first_id, second_id),
    first: Rival { id: first_id, name: first.name, forms: first.spellings() },
    second: Rival { id: second_id, name: second.name, forms: second.spellings() },
  }
}

// The book's other terms that have a form near one of `wordings`, oldest first. An acceptance only
// quiets the spellings that were accepted.
pub fn near_to(db: State, member: Member, term_id: Str, wordings: [Text]) -> List<Rival> {
  outlines = wordings.map(it => nearness.outline(arabic.bare(it)))
  var ids = outlines.flat_map(it => db.terms_with_outline(member.book_id, it)).sorted()
  ids.dedup()
  ids.filter(id => id != term_id).filter_map(id => {
    quiet: List<Text> = if is_accepted(db, member, term_id, id) {
      member.term(db, term_id).spellings()
    } else {
      []
    }

    other = member.term(db, id)
    forms = other.spellings()
      .filter(form => wordings.any(it => not quiet.has(it) and nearness.is_near(form, it)))
    if forms.is_empty() { none } else { Rival { id, name: other.name, forms } }
  })
}
