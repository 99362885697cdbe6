// What's at stake in giving another name to a term that has a ruling, which counts as a new ruling.
import ./access { Member }
import ./state { State }

// What the editor is told before they save: the ruling that's given again, and how many queries go
// back. An answered query stays with its term, so counting them is enough to notice another.
pub data Stakes { ruling_number: Int, answered: Int }

pub fn stakes(db: State, member: Member, term_id: Str) -> Stakes {
  ruling_number = member.term(db, term_id).ruling_number()
  answered =
    member.queries_about(db, term_id).count(it => it.1.status(ruling_number) is not :waiting)
  Stakes { ruling_number, answered }
}
