// One term, and the editor's rulings on it.
import calls { Seen }
import server/backend { Tx, User }
import ../share/arabic
import ./access { Member }
import ./account
import ./cards { Card }
import ./glossary { Rival }
import ./respelling { Stakes }
import ./ruling { Decision }
import ./sharing
import ./state { State }
import ./term { Name, Term }

// What the editor had in front of them. If any of it has changed, their ruling is refused.
pub data Matter { id: Text, name: Name, ruling_number: Int, waiting_ids: List<Text> }

pub data GivenRuling {
  key number: Int,
  name: Text,  // This and `allowed_with` have the names as they were at the time.
  respelled_from: Text?,
  wording: Text,
  guidance: Text,
  allowed_with: List<Text>,
  editor: Text,
  given_at: Moment,
}

pub data Dossier {
  matter: Matter,
  stakes: Stakes,
  rulings: List<GivenRuling>,  // The one in force is first.
  shares_with: List<Rival>,
  queries: List<Card>,
}

export query one(user: User, db: State, book_id: Text, term_id: Text) -> Dossier {
  member = access.member(db, user, book_id)
  saved = member.term(db, term_id)
  Dossier {
    matter: matter_of(db, member, term_id),
    stakes: respelling.stakes(db, member, term_id),
    rulings: history(db, member, saved),
    shares_with: glossary.rivals_of(db, member, term_id, saved.ruling()?.wording else ""),
    queries: member.queries_about(db, term_id)
      .map(((id, asked)) => cards.card(db, member, id, asked)),
  }
}

fn matter_of(db: State, member: Member, id: Str) -> Matter {
  saved = member.term(db, id)
  ruling_number = saved.ruling_number()
  waiting = member.queries_about(db, id).filter(it => it.1.status(ruling_number) is :waiting)
  Matter { id, name: saved.name, ruling_number, waiting_ids: waiting.map(it => it.0) }
}

fn history(db: State, member: Member, saved: Term) -> List<GivenRuling> {
  var rulings = List<GivenRuling>()
  for index, given in reverse saved.rulings {
    rulings.push(GivenRuling {
      number: index + 1,
      name: saved.name_under(index + 1),
      respelled_from: given.respelled_from,
      wording: given.wording,
      guidance: given.guidance,
      allowed_with: given.shares_with.map(id => Text(member.term(db, id).name_at(given.given_at))),
      editor: account.name_of(db, given.editor_id),
      given_at: given.given_at,
    })
  }

  rulings
}

// The terms that `wording` would land on, if it were given to the term called `name`. The page asks
// this as someone types, so either may be unfinished.
export query rivals(
  user: User,
  db: State,
  book_id: Text,
  name: Text,
  wording: Text,
) -> List<Rival> {
  member = access.member(db, user, book_id)
  glossary.rivals_of(db, member, member.id_of_term(db, name) else "", wording)
}

export mutation rule(
  user: User,
  edit db: State,
  edit tx: Tx,
  book_id: Text,
  seen: Seen<Matter>,
  decision: Decision,
) {
  spec term_id = seen.value.id

  // The ruling is saved as it was typed, and replaces the one that the editor saw.
  claim if succeeds {
    sharing.in_force(db, book_id, term_id) is some(given)
      and given.wording == decision.wording
      and given.guidance == decision.guidance
  }

  claim if succeeds {
    db.terms.row((book_id, term_id)) is some(ruled)
      and ruled.rulings.size == seen.value.ruling_number + 1
  }

  // The terms that it was compared with keep their spellings, and so do the proposals.
  claim if succeeds {
    db.terms.differs_only_at((old db).terms, (book_id, term_id))
      and identical(db.queries, (old db).queries)
  }

  // A pair is recorded only if the page sent its tick, or it shared its word by permission already.
  claim every other_id: Text {
    if succeeds and sharing.records_pair(db, book_id, term_id, other_id) {
      sharing.has_tick(old db, book_id, other_id, arabic.bare(decision.wording), decision.allowed)
        or sharing.share_by_permission(old db, book_id, term_id, other_id)
    }
  }

  // From a screen that's up to date, the editor's new wording is accepted once its pairs are
  // ticked.
  claim if access.edits(old db, user, book_id)
      and (old db).terms.row((book_id, term_id)) is not none
      and matter_of(old db, access.editor(old db, user, book_id), term_id) == seen.value
      and sharing.in_force(old db, book_id, term_id)?.wording != decision.wording
      and sharing.ticks_every_pair(old db, book_id, term_id, decision) {
    succeeds
  }

  editor = access.editor(db, user, book_id)
  id = seen.value.id
  seen.check_unchanged(matter_of(db, editor, id))
  ruling.give(edit db, book_id, id, decision, editor.id, tx.now)
}
