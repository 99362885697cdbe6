// A query as the page shows it.
import ./access { Member }
import ./account
import ./glossary { Rival }
import ./query { Query, Question, Status }
import ./state { State }
import ./term { Term }

// Where a query stood when someone decided on it. The page passes this back in place of an id.
pub data Footing { query_id: Text, term_id: Text, ruling_number: Int }

// `replaces` is the wording to correct, if the query has been returned.
pub data Answer { wording: Text, guidance: Text, reply: Text, replaces: Text? }

pub data Card {
  footing: Footing,
  term: Text,
  question: Question,
  asker: Text,
  asker_has_left: Bool,
  is_own: Bool,
  asked_at: Moment,
  status: Status,
  answer: Answer?,
  clashes: List<Rival>,
}

pub fn footing(db: State, member: Member, id: Str, asked: Query) -> Footing {
  ruling_number = member.term(db, asked.term_id).ruling_number()
  Footing { query_id: id, term_id: asked.term_id, ruling_number }
}

pub fn card(db: State, member: Member, id: Str, asked: Query) -> Card {
  about = member.term(db, asked.term_id)
  status = asked.status(about.ruling_number())
  Card {
    footing: footing(db, member, id, asked),
    term: about.name,
    question: asked.question,
    asker: account.name_of(db, asked.asker_id),
    asker_has_left: not member.works_with(db, asked.asker_id),
    is_own: member.has_asked(asked),
    asked_at: asked.asked_at,
    status,
    answer: answer(asked, about),
    clashes: if status is :waiting { clashes(db, member, asked) } else { [] },
  }
}

// The terms whose word the proposal lands on, apart from those that are allowed to share it.
pub fn clashes(db: State, member: Member, asked: Query) -> List<Rival> {
  glossary.rivals_of(db, member, asked.term_id, asked.question.proposal)
    .filter(it => not it.is_allowed)
}

fn answer(asked: Query, about: Term) -> Answer? {
  (current, number) = (try about.ruling(), about.ruling_number())
  status = asked.status(number)
  if status is :waiting { return none }

  // Their pages have what they last confirmed, however many rulings have come since.
  last_used = asked.confirmed_ruling else (number - 1)
  Answer {
    wording: current.wording,
    guidance: current.guidance,
    reply: if number == asked.first_ruling { asked.reply } else { "" },
    replaces: if status is :returned { Text(about.rulings[last_used - 1].wording) } else { none },
  }
}
