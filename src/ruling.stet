// Giving a ruling, which is the only way that a term comes to have a word.
import calls
import ../share/arabic
import ../share/form_lists
import ./access { Member }
import ./decisions { Decision, checked_extra_forms, has_the_forms_of, has_valid_forms }
import ./sharing
import ./state { State }
import ./term { Form, Name, NewName, Ruling, Wording }
import ./ticks { Tick }
import ./waiting

// The ids of the book's other terms that are ruled to have the same word as `wording`.
fn sharer_ids(db: State, book_id: Str, term_id: Str, wording: Str) -> List<Text> {
  claim every id: Text {
    result.has(id) == (id != term_id and sharing.has_word(db, book_id, id, arabic.bare(wording)))
  }

  db.terms_on(book_id, arabic.bare(wording)).filter(id => id != term_id)
}

pub spec fn is_in_order(db: State, book_id: Str, term_id: Str, decision: Decision) -> Bool {
  has_valid_forms(decision)
    and sharing.ticks_every_pair(db, book_id, term_id, decision.wording, decision.allowed)
    and every line in form_lists.in_lines(decision.extra_forms) {
      sharing.ticks_every_pair(db, book_id, term_id, line, decision.allowed)
    }
}

// Gives the ruling that the editor typed, which answers the term's waiting queries.
pub fn give(
  edit db: State,
  book_id: Str,
  term_id: Str,
  decision: Decision,
  editor_id: Str,
  now: Moment,
) {
  // Each spelling is saved as it was given.
  claim if succeeds {
    sharing.in_force(db, book_id, term_id) is some(given) and has_the_forms_of(given, decision)
  }

  claim if succeeds { has_valid_forms(decision) }

  // Every ruling has a new number, which is what sends the term's queries back.
  claim if succeeds and (old db).ruling_number(book_id, term_id) is some(number) {
    db.ruling_number(book_id, term_id) is some(next) and next == number + 1
  }

  // New wording is never refused once its forms are valid, and each of their pairs is ticked.
  claim if (old db).terms.row((book_id, term_id)) is some(saved)
      and saved.ruling()?.wording != decision.wording
      and is_in_order(old db, book_id, term_id, decision) {
    succeeds
  }

  // No pair is recorded as allowed a word unless the editor ticked it for that word now, or had
  // allowed it that word already.
  claim every id: Text {
    every word: Text {
      if succeeds and sharing.records_pair(db, book_id, term_id, id, word) {
        sharing.has_tick(old db, book_id, id, word, decision.allowed)
          or sharing.share_by_permission(old db, book_id, term_id, id, word)
      }
    }
  }

  // And no pair that it makes goes unrecorded.
  claim if succeeds { sharing.records_every_pair(db, book_id, term_id) }
  claim if succeeds { sharing.new_rulings_record_their_pairs(old db, db) }

  draft = Ruling {
    wording: decision.wording,
    guidance: decision.guidance,
    shares_with: [],
    editor_id,
    given_at: now,
    extra_forms: checked_extra_forms(decision).map(spelling => Form { spelling, shares_with: [] }),
  }

  put_in_force(edit db, book_id, term_id, draft, decision.allowed)
}

// Restoring repeats the ruling with that number, and respelling repeats the one in force.
pub type Repeat = restoring(number: Int) | respelling(name: NewName)

// Gives one of the term's rulings again, as a new one, which answers no waiting query.
pub fn give_again(
  edit db: State,
  editor: Member,
  term_id: Str,
  repeat: Repeat,
  allowed: [Tick],
  now: Moment,
) {
  claim if succeeds { sharing.new_rulings_record_their_pairs(old db, db) }

  saved = editor.term(db, term_id)
  restored_from: Int? = if repeat is :restoring(number) { number } else { none }
  new_name: NewName? = if repeat is :respelling(name) { name } else { none }
  respelled_from: Name? = if new_name is none { none } else { saved.name }
  earlier = saved.rulings[(restored_from else saved.ruling_number()) - 1]
  draft = Ruling { ..earlier, editor_id: editor.id, given_at: now, respelled_from, restored_from }
  put_in_force(edit db, editor.book_id, term_id, draft, allowed, new_name: new_name)
  waiting.put_off(edit db.queries, editor.key(term_id), saved.ruling_number() + 1)
  proof sharing.listing_the_sharers_records_every_pair(old db, db, editor.book_id, term_id)
}

pub spec fn is_ticked(
  db: State,
  book_id: Str,
  term_id: Str,
  given: Ruling,
  allowed: [Tick],
) -> Bool {
  sharing.ticks_every_pair(db, book_id, term_id, given.wording, allowed)
    and every form in given.extra_forms {
      sharing.ticks_every_pair(db, book_id, term_id, form.spelling, allowed)
    }
}

// Every ruling is added here. Its pairs are worked out afresh, whatever `draft` lists. With a
// `new_name`, it respells the term too.
fn put_in_force(
  edit db: State,
  book_id: Str,
  term_id: Str,
  draft: Ruling,
  allowed: [Tick],
  new_name: NewName? = none,
) {
  // The term shares no word unless it's ticked now, or the pair shared it by permission already.
  claim every id: Text {
    every word: Text {
      if succeeds and sharing.records_pair(db, book_id, term_id, id, word) {
        sharing.has_tick(old db, book_id, id, word, allowed)
          or sharing.share_by_permission(old db, book_id, term_id, id, word)
      }
    }
  }

  claim if succeeds { sharing.records_every_pair(db, book_id, term_id) }
  claim if succeeds {
    sharing.in_force(db, book_id, term_id) is some(given)
      and given.extra_forms.map(it => it.spelling) == draft.extra_forms.map(it => it.spelling)
  }

  is_respelling = new_name is not none
  var ruled = db.terms.get((book_id, term_id)) else fail calls.not_found()
  if not is_respelling and ruled.has_in_force(draft) {
    fail calls.invalid("That's the ruling already.", field: "wording")
  }

  given = with_its_pairs(db, book_id, term_id, draft, allowed, is_respelling)
  if is_respelling or not ruled.has_forms_in_force(draft) { ruled.revision += 1 }
  if new_name is some(name) { ruled.name = name }
  ruled.rulings.push(given)
  db.terms.put((book_id, term_id), ruled)
  proof sharing.listing_the_sharers_records_every_pair(old db, db, book_id, term_id)
}

// The draft, with the terms that share each of its forms' words.
fn with_its_pairs(
  db: State,
  book_id: Str,
  term_id: Str,
  draft: Ruling,
  allowed: [Tick],
  is_respelling: Bool,
) -> Ruling {
  claim if succeeds {
    result == Ruling { ..draft, shares_with: result.shares_with, extra_forms: result.extra_forms }
      and result.extra_forms.map(it => it.spelling) == draft.extra_forms.map(it => it.spelling)
  }

  claim if is_ticked(db, book_id, term_id, draft, allowed) { succeeds }
  claim if succeeds { sharing.lists_its_sharers(db, book_id, term_id, result) }
  claim if succeeds {
    has_leave(db, book_id, term_id, result.wording, result.shares_with, allowed)
      and every form in result.extra_forms {
        has_leave(db, book_id, term_id, form.spelling, form.shares_with, allowed)
      }
  }

  // For a respelling, only a tick will do, whatever had been allowed before.
  claim every other_id: Text {
    every word: Text {
      if succeeds
          and is_respelling
          and sharing.in_force(db, book_id, term_id) is some(current)
          and current.wording == draft.wording
          and current.extra_forms == draft.extra_forms
          and sharing.share(db, book_id, term_id, other_id, word) {
        sharing.has_tick(db, book_id, other_id, word, allowed)
      }
    }
  }

  wording = permitted(db, book_id, term_id, draft.wording, allowed, is_respelling, "wording")
  var extra_forms = List<Form>()
  for done, drafted in draft.extra_forms {
    invariant extra_forms.size == done
    invariant every i, form in extra_forms {
      form.spelling == draft.extra_forms[i].spelling
        and sharing.are_the_sharers(db, book_id, term_id, form.spelling, form.shares_with)
        and has_leave(db, book_id, term_id, form.spelling, form.shares_with, allowed)
        and if is_respelling {
          sharing.ticks_every_pair(db, book_id, term_id, form.spelling, allowed)
        }
    }

    extra_forms.push(
      permitted(db, book_id, term_id, drafted.spelling, allowed, is_respelling, "extra_forms")
    )
  }

  Ruling { ..draft, shares_with: wording.shares_with, extra_forms }
}

spec fn has_leave(
  db: State,
  book_id: Str,
  term_id: Str,
  spelling: Str,
  ids: [Text],
  allowed: [Tick],
) -> Bool {
  opaque

  every id in ids {
    every word: Text {
      if sharing.spells(spelling, word) {
        sharing.has_tick(db, book_id, id, word, allowed)
          or sharing.share_by_permission(db, book_id, term_id, id, word)
      }
    }
  }
}

// Fails if another term has the word without leave. `field` is the ruling form's box for
// `spelling`.
fn permitted(
  db: State,
  book_id: Str,
  term_id: Str,
  spelling: Wording,
  allowed: [Tick],
  is_respelling: Bool,
  field: Str,
) -> Form {
  claim if succeeds { result.spelling == spelling }
  claim if succeeds {
    sharing.are_the_sharers(db, book_id, term_id, spelling, result.shares_with)
  }

  claim if succeeds {
    has_leave(db, book_id, term_id, spelling, result.shares_with, allowed)
  }

  claim if sharing.ticks_every_pair(db, book_id, term_id, spelling, allowed) { succeeds }
  claim if succeeds and is_respelling {
    sharing.ticks_every_pair(db, book_id, term_id, spelling, allowed)
  }

  word = arabic.bare(spelling)
  shares_with = sharer_ids(db, book_id, term_id, spelling)

  // A permission was given to two names, so an old one counts unless the term is taking another.
  refused = ticks.unticked(db, book_id, shares_with, word, allowed)
    .first_where(id => is_respelling or not db.share_by_permission(book_id, term_id, id, word))

  if refused is some(id) {
    fail clash(ticks.name_of(db, book_id, id), is_respelling, field)
  }

  Form { spelling, shares_with }
}

fn clash(other: Str, is_respelling: Bool, field: Str) -> calls.CallError {
  if is_respelling {
    return calls.invalid("“{other}” has the same word. Allow the pair, or keep the term's name.")
  }

  calls.invalid(
    "“{other}” already has this word. Allow the pair, or choose other wording.",
    field: field,
  )
}
