// A query as the page shows it.
import ../share/repeats { without_repeats }
import ../share/term_names
import ./access { Member }
import ./account
import ./query { Query, Question, Status }
import ./rival { Rival }
import ./state { State }
import ./term { Term }

// Where a query stood when someone decided on it. The page passes this back in place of an id.
pub data Footing { query_id: Text, term_id: Text, ruling_number: Int }

// If the query has been returned, `replaces` has the wordings to correct. `dropped` has the extra
// forms that its term has lost meanwhile, and `earlier_names` those that it has been respelled
// from, all oldest first. `replied_under` is the ruling that answered it, once another has
// followed.
pub data Answer {
  wording: Text,
  extra_forms: List<Text>,
  guidance: Text,
  reply: Text,
  replied_under: Int?,
  replaces: List<Text>,
  dropped: List<Text>,
  earlier_names: List<Text>,
}

pub data Card {
  footing: Footing,
  term: Text,
  question: Question,
  asker: Text,
  asker_has_left: Bool,
  is_own: Bool,
  asked_at: Moment,
  status: Status,
  answer: Answer?,
  clashes: List<Rival>,
  near: List<Rival>,
}

pub fn footing(db: State, member: Member, id: Str, asked: Query) -> Footing {
  ruling_number = member.term(db, asked.term_id).ruling_number()
  Footing { query_id: id, term_id: asked.term_id, ruling_number }
}

pub fn card(db: State, member: Member, id: Str, asked: Query) -> Card {
  about = member.term(db, asked.term_id)
  status = asked.status(about.ruling_number())
  Card {
    footing: footing(db, member, id, asked),
    term: about.name,
    question: asked.question,
    asker: account.name_of(db, asked.asker_id),
    asker_has_left: not member.works_with(db, asked.asker_id),
    is_own: member.has_asked(asked),
    asked_at: asked.asked_at,
    status,
    answer: answer(asked, about),
    clashes: if status is :waiting { clashes(db, member, asked) } else { [] },
    near: if status is :waiting {
      rival.near_to(db, member, asked.term_id, [Text(asked.question.proposal)])
    } else {
      []
    },
  }
}

// The terms whose word the proposal lands on, apart from those that are allowed to share it.
pub fn clashes(db: State, member: Member, asked: Query) -> List<Rival> {
  rival.clashing_with(db, member, asked.term_id, [Text(asked.question.proposal)])
}

// Whether the asker has been given `wording`, by the ruling that they last confirmed or a later
// one. Until they confirm one, that's every ruling that has answered them.
spec fn may_be_in_their_pages(asked: Query, about: Term, wording: Str) -> Bool {
  any index, given in about.rulings {
    given.wording == wording and index + 1 >= (asked.confirmed_ruling else asked.first_ruling)
  }
}

fn answer(asked: Query, about: Term) -> Answer? {
  claim if 1 <= asked.first_ruling <= about.rulings.size {
    result is some(given) and given.wording == about.rulings[about.rulings.size - 1].wording
  }

  // The editor's reply is there whatever rulings have followed it, and isn't taken to be about
  // them.
  claim if result is some(given) { given.reply == asked.reply }
  claim if result is some(given) {
    (given.replied_under else about.rulings.size) == asked.first_ruling
  }

  // Nobody is told that wording replaces itself.
  claim if result is some(given) { not given.replaces.has(given.wording) }

  // They're told of every other wording that their pages may have, and of no more.
  claim every wording: Text {
    if result is some(given) and wording != given.wording {
      given.replaces.has(wording) == may_be_in_their_pages(asked, about, wording)
    }
  }

  current = try about.ruling()
  if asked.status(about.ruling_number()) is :waiting { return none }

  // They may have begun to follow any ruling from this one on, whether or not they confirmed it.
  since = asked.confirmed_ruling else asked.first_ruling
  Answer {
    wording: current.wording,
    extra_forms: current.extra_spellings(),
    guidance: current.guidance,
    reply: asked.reply,
    replied_under: if about.ruling_number() > asked.first_ruling {
      asked.first_ruling
    } else {
      none
    },
    replaces: replaced_since(about, since, current.wording),
    dropped: dropped_since(about, since),
    // An earlier release may have sent it back for nothing but the shape of an apostrophe.
    earlier_names: about.rulings[since..]
      .filter_map(it => Text(try it.respelled_from))
      .filter(name => term_names.strict_key(name) != term_names.strict_key(about.name)),
  }
}

// The wordings of ruling `number` and of each later one, once each, apart from `in_force`.
fn replaced_since(about: Term, number: Int, in_force: Str) -> List<Text> {
  wordings = about.rulings[number - 1..].map(it => Text(it.wording))
  without_repeats(wordings).filter(it => it != in_force)
}

// The extra forms of ruling `number` and of each later one, once each, apart from those in force.
fn dropped_since(about: Term, number: Int) -> List<Text> {
  in_force = about.spellings()
  extra_forms = about.rulings[number - 1..].flat_map(it => it.extra_spellings())
  without_repeats(extra_forms.filter(it => not in_force.has(it)))
}
