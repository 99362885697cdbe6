// Giving another name to a term that has a ruling, which counts as a new ruling.
import calls
import ./access { Member }
import ./query { Query }
import ./ruling
import ./state { State }
import ./term { NewName, Ruling, Term }

// What the editor is told before they save: the ruling that's given again, and how many queries go
// back. An answered query stays with its term, so counting them is enough to notice another.
pub data Stakes { ruling_number: Int, answered: Int }

pub fn stakes(db: State, member: Member, term_id: Str) -> Stakes {
  ruling_number = member.term(db, term_id).ruling_number()
  answered =
    member.queries_about(db, term_id).count(it => it.1.status(ruling_number) is not :waiting)
  Stakes { ruling_number, answered }
}

pub fn rule_again(
  edit db: State,
  editor: Member,
  term_id: Str,
  name: NewName,
  allowed: [Text],
  now: Moment,
) {
  saved = editor.term(db, term_id)
  current = saved.ruling() else panic("the term has a ruling")
  shares_with = ruling.rivals(db, editor.book_id, term_id, current.wording)
  if ruling.unticked(db, editor.book_id, shares_with, allowed).first() is some(id) {
    fail calls.invalid(
      "“{editor.term(db, id).name}” has the same word. Allow the pair, or keep the term's name."
    )
  }

  renewed = Ruling {
    ..current,
    shares_with,
    editor_id: editor.id,
    given_at: now,
    respelled_from: saved.name,
  }

  db.terms.put(editor.key(term_id), Term { name, rulings: saved.rulings + [renewed] })
  keep_waiting(edit db, editor, term_id, saved.ruling_number() + 1)
}

// Has the queries that ruling `number` would answer wait for the one after it.
fn keep_waiting(edit db: State, editor: Member, term_id: Str, number: Int) {
  for (id, asked) in editor.queries_about(db, term_id) {
    if asked.first_ruling == number {
      db.queries.put(editor.key(id), Query { ..asked, first_ruling: number + 1 })
    }
  }
}
