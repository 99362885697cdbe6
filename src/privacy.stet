// Proves that someone else's note makes no difference to how these calls are answered or refused.
// Nothing calls this code. The other routes are left to notes.tests.
import calls { CallError, Edit, Seen }
import error
import server/backend { Tx, User }
import server/private_rows { Private }
import ./books
import ./cards { Footing }
import ./desk
import ./glossary
import ./near_pairs { Pairing }
import ./notes
import ./queries
import ./query { Question }
import ./respelling { Stakes }
import ./rival { Rivals }
import ./state { State }
import ./team
import ./term { Name, NewName, Note, NoteText, Remark }
import ./terms
import ./ticks { Tick }

pub type Call =
  | read_note(term_id: Text)
  | save_note(term_id: Text, change: Edit<NoteText>)
  | respell(term_id: Text, seen: Seen<Stakes>, change: Edit<Name>, allowed: List<Tick>)
  | remove(term_id: Text, name: Seen<Text>)
  | uphold(seen: Seen<Footing>, reply: Remark)
  | refile(seen: Seen<Footing>, name: NewName)
  | accept(seen: Seen<Pairing>)
  | take_back(seen: Seen<Pairing>)
  | ask(name: NewName, question: Question)
  | withdraw(query_id: Text)
  | confirm(seen: Seen<Footing>)

type Outcome = replied(Text) | refused(CallError) | broke(error.Error)

fn reply_to(edit db: State, edit tx: Tx, user: User, book_id: Text, call: Call) -> Text {
  match call {
    :read_note(term_id) => return notes.text_of(user, db, book_id, term_id)
    :save_note(term_id, change) =>
      return notes.save(user, edit db, edit tx, book_id, term_id, change)
    :respell(term_id, seen, change, allowed) =>
      return glossary.respell(user, edit db, edit tx, book_id, term_id, seen, change, allowed)
    :refile(seen, name) => return queries.refile(user, edit db, edit tx, book_id, seen, name)
    :ask(name, question) => return queries.ask(user, edit db, edit tx, book_id, name, question)
    :withdraw(query_id) => queries.withdraw(user, edit db, book_id, query_id)
    :confirm(seen) => queries.confirm(user, edit db, book_id, seen)
    :remove(term_id, name) => glossary.remove(user, edit db, book_id, term_id, name)
    :accept(seen) => near_pairs.accept(user, edit db, book_id, seen)
    :take_back(seen) => near_pairs.take_back(user, edit db, book_id, seen)
    :uphold(seen, reply) => queries.uphold(user, edit db, book_id, seen, reply)
  }

  ""
}

fn outcome_of(take db: State, take tx: Tx, user: User, book_id: Text, call: Call) -> Outcome {
  // allow(lost-edit): only the answer is compared
  :replied(reply_to(edit db, edit tx, user, book_id, call) catch e {
    return match e {
      CallError(why) => :refused(why)
      error.Error(why) => :broke(why)
    }
  })
}

pub fn anothers_note_changes_no_answer(
  db: State,
  tx: Tx,
  user: User,
  book_id: Text,
  call: Call,
  key: (Text, Text, Text),
  note: Private<Note>,
) -> ProofOnly<Bool> fails nothing {
  claim result

  if key.0 == user.id { return proof_only(true) }
  var noted = copy db
  noted.notes.put(key, note)
  without_it = outcome_of(copy db, copy tx, user, book_id, call)
  with_it = outcome_of(noted, copy tx, user, book_id, call)
  proof_only(identical(without_it, with_it))
}

// What the page reads of a book for anyone on it.
pub type Read =
  | shelf
  | book
  | team
  | tray(tray: desk.Tray?, page: Int)
  | glossary
  | dossier(term_id: Text)
  | rivals(name: Text, wordings: List<Text>)

type Answer =
  | shelf(List<books.Summary>)
  | book(books.Summary)
  | team(List<team.Translator>)
  | tray(desk.OpenTray)
  | glossary(List<glossary.Entry>)
  | dossier(terms.Dossier)
  | rivals(Rivals)
  | refused(CallError)
  | broke(error.Error)

fn answer_to(db: State, user: User, book_id: Text, asked: Read) -> Answer {
  match asked {
    :shelf => Answer.shelf(books.mine(user, db))
    :book => :book(books.one(user, db, book_id))
    :team => :team(team.list(user, db, book_id))
    :tray(tray, page) => :tray(desk.open(user, db, book_id, tray, page))
    :glossary => :glossary(glossary.list(user, db, book_id))
    :dossier(term_id) => :dossier(terms.one(user, db, book_id, term_id))
    :rivals(name, wordings) => :rivals(terms.rivals(user, db, book_id, name, wordings))
  } catch e {
    match e {
      CallError(why) => :refused(why)
      error.Error(why) => :broke(why)
    }
  }
}

pub fn no_note_changes_what_the_team_reads(
  db: State,
  user: User,
  book_id: Text,
  asked: Read,
  key: (Text, Text, Text),
  note: Private<Note>,
) -> ProofOnly<Bool> fails nothing {
  claim result

  var noted = copy db

  // allow(lost-edit): that nothing reads it is the point
  noted.notes.put(key, note)
  without_it = answer_to(db, user, book_id, asked)
  with_it = answer_to(noted, user, book_id, asked)
  proof_only(identical(without_it, with_it))
}
