// One term, and the editor's rulings on it.
import calls { Seen }
import server/backend { Tx, User }
import ./access { Member }
import ./account
import ./cards { Card }
import ./glossary { Rival }
import ./ruling { Decision }
import ./state { State }
import ./term { Name, Term }

// What the editor had in front of them. If any of it has changed, their ruling is refused.
pub data Matter { id: Text, name: Name, ruling_number: Int, waiting_ids: List<Text> }

pub data GivenRuling {
  key number: Int,
  wording: Text,
  guidance: Text,
  allowed_with: List<Text>,
  editor: Text,
  given_at: Moment,
}

pub data Dossier {
  matter: Matter,
  rulings: List<GivenRuling>,  // The one in force is first.
  shares_with: List<Rival>,
  queries: List<Card>,
}

export query one(user: User, db: State, book_id: Text, term_id: Text) -> Dossier {
  member = access.member(db, user, book_id)
  saved = member.term(db, term_id)
  Dossier {
    matter: matter_of(db, member, term_id),
    rulings: history(db, member, saved),
    shares_with: glossary.rivals_of(db, member, term_id, saved.ruling()?.wording else ""),
    queries: member.queries_about(db, term_id)
      .map(((id, asked)) => cards.card(db, member, id, asked)),
  }
}

fn matter_of(db: State, member: Member, id: Str) -> Matter {
  saved = member.term(db, id)
  ruling_number = saved.ruling_number()
  waiting = member.queries_about(db, id).filter(it => it.1.status(ruling_number) is :waiting)
  Matter { id, name: saved.name, ruling_number, waiting_ids: waiting.map(it => it.0) }
}

fn history(db: State, member: Member, saved: Term) -> List<GivenRuling> {
  var rulings = List<GivenRuling>()
  for index, given in reverse saved.rulings {
    rulings.push(GivenRuling {
      number: index + 1,
      wording: given.wording,
      guidance: given.guidance,
      allowed_with: given.shares_with.map(id => Text(member.term(db, id).name)),
      editor: account.name_of(db, given.editor_id),
      given_at: given.given_at,
    })
  }

  rulings
}

// The terms that `wording` would land on, if it were given to the term called `name`. The page asks
// this as someone types, so either may be unfinished.
export query rivals(
  user: User,
  db: State,
  book_id: Text,
  name: Text,
  wording: Text,
) -> List<Rival> {
  member = access.member(db, user, book_id)
  glossary.rivals_of(db, member, member.id_of_term(db, name) else "", wording)
}

export mutation rule(
  user: User,
  edit db: State,
  edit tx: Tx,
  book_id: Text,
  seen: Seen<Matter>,
  decision: Decision,
) {
  editor = access.editor(db, user, book_id)
  id = seen.value.id
  seen.check_unchanged(matter_of(db, editor, id))
  ruling.give(edit db, book_id, id, decision, editor.id, tx.now)
}
