// Giving another name to a term that has a ruling, which counts as a new ruling.
import calls
import ../share/arabic
import ./access { Member }
import ./ruling
import ./sharing
import ./state { State }
import ./term { Form, NewName, Ruling, Term, Wording }
import ./ticks { Tick }
import ./waiting

// What the editor is told before they save: the ruling that's given again, and how many queries go
// back. An answered query stays with its term, so counting them is enough to notice another.
pub data Stakes { ruling_number: Int, answered: Int }

pub fn stakes(db: State, member: Member, term_id: Str) -> Stakes {
  ruling_number = member.term(db, term_id).ruling_number()
  answered =
    member.queries_about(db, term_id).count(it => it.1.status(ruling_number) is not :waiting)
  Stakes { ruling_number, answered }
}

pub fn rule_again(
  edit db: State,
  editor: Member,
  term_id: Str,
  name: NewName,
  allowed: [Tick],
  now: Moment,
) {
  saved = editor.term(db, term_id)
  current = saved.ruling() else panic("the term has a ruling")
  renewed = Ruling {
    ..reallowed(db, editor, term_id, current, allowed),
    editor_id: editor.id,
    given_at: now,
    respelled_from: saved.name,
    restored_from: none,
  }

  var respelled = Term { ..saved, name, revision: saved.revision + 1 }
  respelled.rulings.push(renewed)
  waiting.put_off(edit db.queries, editor.key(term_id), respelled.ruling_number())
  db.terms.put(editor.key(term_id), respelled)
  proof sharing.listing_the_rivals_records_every_pair(old db, db, editor.book_id, term_id)
}

// The same ruling, with each of its pairs allowed again.
fn reallowed(db: State, editor: Member, term_id: Str, given: Ruling, allowed: [Tick]) -> Ruling {
  claim if succeeds {
    result.wording == given.wording
      and result.guidance == given.guidance
      and result.extra_forms.map(it => it.spelling) == given.extra_forms.map(it => it.spelling)
  }

  claim if succeeds {
    sharing.lists_its_rivals(db, editor.book_id, term_id, result)
  }

  claim every other_id: Text {
    every word: Text {
      if succeeds
          and sharing.in_force(db, editor.book_id, term_id) == given
          and sharing.share(db, editor.book_id, term_id, other_id, word) {
        sharing.has_tick(db, editor.book_id, other_id, word, allowed)
      }
    }
  }

  shares_with = ticked_afresh(db, editor, term_id, given.wording, allowed).shares_with
  var extra_forms = List<Form>()
  for done, form in given.extra_forms {
    invariant extra_forms.size == done
    invariant every i, ticked in extra_forms {
      ticked.spelling == given.extra_forms[i].spelling
        and sharing.are_the_rivals(db, editor.book_id, term_id, ticked.spelling, ticked.shares_with)
        and sharing.ticks_every_pair(db, editor.book_id, term_id, ticked.spelling, allowed)
    }

    extra_forms.push(ticked_afresh(db, editor, term_id, form.spelling, allowed))
  }

  Ruling { ..given, shares_with, extra_forms }
}

// Fails if another term has the word and isn't ticked for it, whatever was allowed before.
fn ticked_afresh(
  db: State,
  editor: Member,
  term_id: Str,
  spelling: Wording,
  allowed: [Tick],
) -> Form {
  claim if succeeds { result.spelling == spelling }
  claim if succeeds {
    sharing.are_the_rivals(db, editor.book_id, term_id, spelling, result.shares_with)
  }

  claim if succeeds {
    sharing.ticks_every_pair(db, editor.book_id, term_id, spelling, allowed)
  }

  shares_with = ruling.rivals(db, editor.book_id, term_id, spelling)
  unticked = ticks.unticked(db, editor.book_id, shares_with, arabic.bare(spelling), allowed)
  if unticked.first() is some(id) {
    fail calls.invalid(
      "“{editor.term(db, id).name}” has the same word. Allow the pair, or keep the term's name."
    )
  }

  Form { spelling, shares_with }
}
