// Terms whose forms are near. These stop nothing, and are brought to people's notice until the
// editor accepts them.
import calls { Seen }
import server/backend { User }
import ./access { Member }
import ./near_rule
import ./state { State }
import ./term { Acceptance, Term }

// Where two terms stood when the editor decided on them, with the older first. The page passes this
// back in place of their ids.
pub data Pairing { first_id: Text, second_id: Text, first_revision: Int, second_revision: Int }

// One of a near pair's terms, with all of its forms.
pub data PairedTerm { key id: Text, name: Text, forms: List<Text> }

// Two terms that have near forms and share no word.
pub data NearPair { pairing: Pairing, first: PairedTerm, second: PairedTerm }

export mutation accept(user: User, edit db: State, book_id: Text, seen: Seen<Pairing>) {
  spec pair = seen.value

  // It's accepted just when the book's editor sends a near pair, as both of its terms now stand.
  claim succeeds
    == (access.edits(old db, user, book_id)
      and pair.first_id < pair.second_id
      and near_rule.is_near_pair(old db, book_id, pair.first_id, pair.second_id)
      and (old db).terms.row((book_id, pair.first_id))?.revision == pair.first_revision
      and (old db).terms.row((book_id, pair.second_id))?.revision == pair.second_revision)

  claim if succeeds {
    near_rule.is_accepted(db, book_id, pair.first_id, pair.second_id)
      and db.acceptances.differs_only_at(
        (old db).acceptances,
        (book_id, pair.first_id, pair.second_id),
      )
  }

  // It adds no ruling, allows no word and sends nothing back.
  claim identical(db.terms, (old db).terms) and identical(db.queries, (old db).queries)

  editor = access.editor(db, user, book_id)
  Pairing { first_id, second_id, first_revision, second_revision } = seen.value
  seen.check_unchanged(pairing(db, editor, first_id, second_id))
  if not partners(db, book_id, editor.term(db, first_id)).has(second_id) {
    fail calls.invalid("Those two terms aren't a near pair.")
  }

  db.acceptances.put((book_id, first_id, second_id), Acceptance { first_revision, second_revision })
}

export mutation take_back(user: User, edit db: State, book_id: Text, seen: Seen<Pairing>) {
  claim if succeeds {
    not near_rule.is_accepted(db, book_id, seen.value.first_id, seen.value.second_id)
  }

  editor = access.editor(db, user, book_id)
  Pairing { first_id, second_id, .. } = seen.value
  seen.check_unchanged(pairing(db, editor, first_id, second_id))
  db.acceptances.remove((book_id, first_id, second_id))
}

fn in_order(one_id: Str, other_id: Str) -> (Text, Text) {
  if one_id < other_id { (one_id, other_id) } else { (other_id, one_id) }
}

fn pairing(db: State, member: Member, one_id: Str, other_id: Str) -> Pairing {
  (first_id, second_id) = in_order(one_id, other_id)
  Pairing {
    first_id,
    second_id,
    first_revision: member.term(db, first_id).revision,
    second_revision: member.term(db, second_id).revision,
  }
}

pub fn is_accepted(db: State, book_id: Str, one_id: Str, other_id: Str) -> Bool {
  claim if one_id < other_id {
    result == near_rule.is_accepted(db, book_id, one_id, other_id)
  }

  (first_id, second_id) = in_order(one_id, other_id)
  db.acceptances.get((book_id, first_id, second_id)) is some(accepted)
    and db.terms.get((book_id, first_id))?.revision == accepted.first_revision
    and db.terms.get((book_id, second_id))?.revision == accepted.second_revision
}

// The ids of the near pairs that the editor hasn't accepted, with the older term first.
pub fn listed(db: State, editor: Member) -> List<(Text, Text)> {
  // Every near pair is either listed or accepted as it stands, and nothing else is listed.
  claim every ids: (Text, Text) { result.has(ids) == is_open(db, editor.book_id, ids.0, ids.1) }

  terms = editor.terms(db)
  var pairs = List<(Text, Text)>()
  for done, (id, saved) in terms {
    invariant every ids: (Text, Text) {
      pairs.has(ids)
        == (is_open(db, editor.book_id, ids.0, ids.1) and any it in terms[..done] { it.0 == ids.0 })
    }

    pairs.append(listed_with(db, editor.book_id, id, saved))
  }

  pairs
}

spec fn is_open(db: State, book_id: Str, first_id: Str, second_id: Str) -> Bool {
  first_id < second_id
    and near_rule.is_near_pair(db, book_id, first_id, second_id)
    and not near_rule.is_accepted(db, book_id, first_id, second_id)
}

fn listed_with(db: State, book_id: Str, id: Text, saved: Term) -> List<(Text, Text)> {
  claim if db.terms.row((book_id, id)) == saved {
    every ids: (Text, Text) {
      result.has(ids) == (ids.0 == id and is_open(db, book_id, id, ids.1))
    }
  }

  others = partners(db, book_id, saved)
    .filter(other => id < other and not is_accepted(db, book_id, id, other))
  prove if db.terms.row((book_id, id)) == saved {
    every other: Text { others.has(other) == is_open(db, book_id, id, other) }
  }

  others.map(other => (id, other))
}

pub fn accepted_with(db: State, member: Member, term_id: Str) -> List<NearPair> {
  partners(db, member.book_id, member.term(db, term_id))
    .filter(other => is_accepted(db, member.book_id, term_id, other))
    .map(other => shown(db, member, term_id, other))
}

// The ids of the terms that make a near pair with this one, oldest first.
fn partners(db: State, book_id: Str, saved: Term) -> List<Text> {
  claim every id: Text {
    result.has(id)
      == (db.terms.row((book_id, id)) is some(other) and near_rule.are_a_near_pair(saved, other))
  }

  sharers = Set.of(db.terms_on_any(book_id, saved.words()))
  db.terms_with_any_outline(book_id, saved.outlines()).filter(id => not sharers.has(id))
}

pub fn shown(db: State, member: Member, first_id: Str, second_id: Str) -> NearPair {
  (first, second) = (member.term(db, first_id), member.term(db, second_id))
  NearPair {
    pairing: pairing(db, member, first_id, second_id),
    first: PairedTerm { id: first_id, name: first.name, forms: first.spellings() },
    second: PairedTerm { id: second_id, name: second.name, forms: second.spellings() },
  }
}
