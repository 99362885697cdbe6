// One term, and the editor's rulings on it.
import calls { Seen }
import server/backend { Tx, User }
import ./access { Member }
import ./account
import ./cards { Card }
import ./decisions { Decision }
import ./near_pairs { NearPair }
import ./respelling { Stakes }
import ./rival { Rival, Rivals }
import ./ruling
import ./sharing
import ./state { State }
import ./term { Name, Ruling, Term }
import ./ticks { Tick }

// What the editor had in front of them. If any of it has changed, their ruling is refused.
pub data Matter { id: Text, name: Name, ruling_number: Int, waiting_ids: List<Text> }

// The term as the editor saw it when they chose to restore a ruling. It leaves out the queries,
// since a restoring answers none.
pub data Version { term_id: Text, name: Name, ruling_number: Int }

pub data GivenRuling {
  key number: Int,
  name: Text,  // This and `allowed_with` have the names as they were at the time.
  respelled_from: Text?,
  restored_from: Int?,
  wording: Text,
  extra_forms: List<Text>,
  guidance: Text,
  allowed_with: List<Text>,
  editor: Text,
  given_at: Moment,
  can_be_restored: Bool,
}

pub data Dossier {
  matter: Matter,
  stakes: Stakes,
  version: Version,
  rulings: List<GivenRuling>,  // The one in force is first.
  shares_with: List<Rival>,
  accepted: List<NearPair>,  // This term is the first of each.
  queries: List<Card>,
}

export query one(user: User, db: State, book_id: Text, term_id: Text) -> Dossier {
  member = access.member(db, user, book_id)
  saved = member.term(db, term_id)
  Dossier {
    matter: matter_of(db, member, term_id),
    stakes: respelling.stakes(db, member, term_id),
    version: version_of(term_id, saved),
    rulings: history(db, member, saved),
    shares_with: rival.on_words(db, member, term_id, saved.words()),
    accepted: near_pairs.accepted_with(db, member, term_id),
    queries: member.queries_about(db, term_id)
      .map(((id, asked)) => cards.card(db, member, id, asked)),
  }
}

fn matter_of(db: State, member: Member, id: Str) -> Matter {
  saved = member.term(db, id)
  ruling_number = saved.ruling_number()
  waiting = member.queries_about(db, id).filter(it => it.1.status(ruling_number) is :waiting)
  Matter { id, name: saved.name, ruling_number, waiting_ids: waiting.map(it => it.0) }
}

fn version_of(term_id: Str, saved: Term) -> Version {
  Version { term_id, name: saved.name, ruling_number: saved.ruling_number() }
}

fn history(db: State, member: Member, saved: Term) -> List<GivenRuling> {
  var rulings = List<GivenRuling>()
  for index, given in reverse saved.rulings {
    sharer_ids = state.oldest_first(given.forms().flat_map(it => it.shares_with))
    rulings.push(GivenRuling {
      number: index + 1,
      name: saved.name_under(index + 1),
      respelled_from: given.respelled_from,
      restored_from: given.restored_from,
      wording: given.wording,
      extra_forms: given.extra_spellings(),
      guidance: given.guidance,
      allowed_with: sharer_ids.map(id => Text(member.term(db, id).name_at(given.given_at))),
      editor: account.name_of(db, given.editor_id),
      given_at: given.given_at,
      can_be_restored: not saved.has_in_force(given),
    })
  }

  rulings
}

// The terms that `wordings` would clash with or be near, if they were given to the term called
// `name`. The page asks this as someone types, so any of them may be unfinished.
export query rivals(
  user: User,
  db: State,
  book_id: Text,
  name: Text,
  wordings: List<Text>,
) -> Rivals {
  member = access.member(db, user, book_id)
  term_id = member.id_of_term(db, name) else ""
  Rivals {
    clashes: rival.clashing_with(db, member, term_id, wordings),
    near: rival.near_to(db, member, term_id, wordings),
  }
}

export mutation rule(
  user: User,
  edit db: State,
  edit tx: Tx,
  book_id: Text,
  seen: Seen<Matter>,
  decision: Decision,
) {
  spec term_id = seen.value.id

  // The ruling is saved as it was typed, and replaces the one that the editor saw.
  claim if succeeds {
    sharing.in_force(db, book_id, term_id) is some(given)
      and decisions.has_the_forms_of(given, decision)
      and given.guidance == decision.guidance
  }

  claim if succeeds { decisions.has_valid_forms(decision) }
  claim if succeeds {
    db.terms.row((book_id, term_id)) is some(ruled)
      and ruled.rulings.size == seen.value.ruling_number + 1
  }

  // The terms that it was compared with keep their spellings, and so do the proposals.
  claim if succeeds {
    db.terms.differs_only_at((old db).terms, (book_id, term_id))
      and identical(db.queries, (old db).queries)
  }

  // A pair is allowed a word only if the page sent a tick that showed it, or the pair shared that
  // word by permission already.
  claim every other_id: Text {
    every word: Text {
      if succeeds and sharing.records_pair(db, book_id, term_id, other_id, word) {
        sharing.has_tick(old db, book_id, other_id, word, decision.allowed)
          or sharing.share_by_permission(old db, book_id, term_id, other_id, word)
      }
    }
  }

  // From a screen that's up to date, the editor's new wording is accepted once its forms are
  // valid and their pairs are ticked.
  claim if access.edits(old db, user, book_id)
      and (old db).terms.row((book_id, term_id)) is not none
      and matter_of(old db, access.editor(old db, user, book_id), term_id) == seen.value
      and sharing.in_force(old db, book_id, term_id)?.wording != decision.wording
      and ruling.is_in_order(old db, book_id, term_id, decision) {
    succeeds
  }

  editor = access.editor(db, user, book_id)
  id = seen.value.id
  seen.check_unchanged(matter_of(db, editor, id))
  ruling.give(edit db, book_id, id, decision, editor.id, tx.now)
}

// Whether two rulings have the same forms, mark for mark and in order, and the same guidance.
spec fn say_the_same(one: Ruling, other: Ruling) -> Bool {
  one.wording == other.wording
    and one.guidance == other.guidance
    and one.extra_forms.size == other.extra_forms.size
    and every i, form in one.extra_forms { form.spelling == other.extra_forms[i].spelling }
}

// Whether the term is as the editor saw it, and has a ruling `number` that differs from its latest.
spec fn is_open_to_restore(db: State, book_id: Str, seen: Version, number: Int) -> Bool {
  db.terms.row((book_id, seen.term_id)) is some(saved)
    and saved.name == seen.name
    and saved.rulings.size == seen.ruling_number
    and 1 <= number <= saved.rulings.size
    and not say_the_same(saved.rulings[saved.rulings.size - 1], saved.rulings[number - 1])
}

// Gives ruling `number` again, as a new ruling, so that no old confirmation, permission or
// acceptance comes back with it.
export mutation restore(
  user: User,
  edit db: State,
  edit tx: Tx,
  book_id: Text,
  seen: Seen<Version>,
  number: Int,
  allowed: List<Tick>,
) {
  spec term_id = seen.value.term_id
  spec key = (book_id, term_id)

  // Only the book's editor restores, from a screen that's up to date, and never what's in force.
  claim if succeeds {
    access.edits(old db, user, book_id) and is_open_to_restore(old db, book_id, seen.value, number)
  }

  // That's accepted once the ruling's pairs are ticked, whatever queries have come in.
  claim if access.edits(old db, user, book_id)
      and is_open_to_restore(old db, book_id, seen.value, number)
      and (old db).terms.row(key) is some(was)
      and ruling.is_ticked(old db, book_id, term_id, was.rulings[number - 1], allowed) {
    succeeds
  }

  // It adds one ruling, which has exactly the forms and guidance of the chosen one, and says which
  // that was, who restored it and when. The term keeps its name, and no other term changes.
  claim if succeeds {
    (old db).terms.row(key) is some(was)
      and db.terms.row(key) is some(now)
      and now.name == was.name
      and now.rulings.size == was.rulings.size + 1
      and now.rulings.last() is some(given)
      and say_the_same(given, was.rulings[number - 1])
      and given.restored_from == number
      and given.respelled_from is none
      and given.editor_id == user.id
      and given.given_at == (old tx).now
      and db.terms.differs_only_at((old db).terms, key)
  }

  // What the chosen ruling was once allowed counts for nothing.
  claim every other_id: Text {
    every word: Text {
      if succeeds and sharing.share(db, book_id, term_id, other_id, word) {
        sharing.has_tick(old db, book_id, other_id, word, allowed)
          or sharing.share_by_permission(old db, book_id, term_id, other_id, word)
      }
    }
  }

  // A query that was waiting still waits, and no other is touched, so none confirms the new ruling.
  claim every query_key, asked in (old db).queries.contents() {
    if succeeds
        and (query_key.0, asked.term_id) == key
        and asked.first_ruling > seen.value.ruling_number {
      db.queries.row(query_key) is some(kept)
        and kept.term_id == term_id
        and kept.first_ruling > seen.value.ruling_number + 1
    } else if succeeds {
      db.queries.row(query_key) == asked
    }
  }

  editor = access.editor(db, user, book_id)
  id = seen.value.term_id
  saved = editor.term(db, id)
  seen.check_unchanged(version_of(id, saved))
  if not (1 <= number <= saved.ruling_number()) {
    fail calls.invalid("The term has no such ruling.")
  }

  ruling.give_again(edit db, editor, id, :restoring(number), allowed, tx.now)
}
