// Giving a ruling, which is the only way that a term comes to have a word.
import calls
import server/store
import ../share/arabic
import ../share/term_names
import ../share/typed_forms
import ./query { Query }
import ./sharing
import ./state { Key, QueryIndexes, State }
import ./term { Form, Remark, Ruling, Term, Wording, max_extra_forms }

// The editor's leave to share words with another term. It has that term as the warning showed it,
// so it doesn't count for another term, or for a name or a word that the term has taken since.
pub data Tick { id: Text, name: Text, forms: List<Text> }

fn Tick.shows(self, word: Str) -> Bool {
  claim result == sharing.shows(self, word)

  @forms.any(form => arabic.bare(form) == word)
}

// `extra_forms` has one to a line. It has no default, so that a page that doesn't know of it can't
// drop them.
pub data Decision { wording: Wording, extra_forms: Text, guidance: Remark, allowed: List<Tick> }

// The ids of the book's other terms that are ruled to have the same word as `wording`.
pub fn rivals(db: State, book_id: Str, term_id: Str, wording: Str) -> List<Text> {
  claim every id: Text {
    result.has(id) == (id != term_id and sharing.has_word(db, book_id, id, arabic.bare(wording)))
  }

  db.terms_on(book_id, arabic.bare(wording)).filter(id => id != term_id)
}

pub spec fn has_the_forms_of(given: Ruling, decision: Decision) -> Bool {
  lines = typed_forms.in_lines(decision.extra_forms)
  given.wording == decision.wording
    and given.extra_forms.size == lines.size
    and every i, form in given.extra_forms { form.spelling == lines[i] }
}

// There are at most five extra forms, each is a wording, and no form is repeated.
pub spec fn has_valid_forms(decision: Decision) -> Bool {
  lines = typed_forms.in_lines(decision.extra_forms)
  lines.size <= 5 and every i, line in lines {
    Wording.of(line) is not none and line != decision.wording and not lines[..i].has(line)
  }
}

pub spec fn is_in_order(db: State, book_id: Str, term_id: Str, decision: Decision) -> Bool {
  has_valid_forms(decision)
    and sharing.ticks_every_pair(db, book_id, term_id, decision.wording, decision.allowed)
    and every line in typed_forms.in_lines(decision.extra_forms) {
      sharing.ticks_every_pair(db, book_id, term_id, line, decision.allowed)
    }
}

pub fn give(
  edit db: State,
  book_id: Str,
  term_id: Str,
  decision: Decision,
  editor_id: Str,
  now: Moment,
) {
  // Each spelling is saved as it was given.
  claim if succeeds {
    sharing.in_force(db, book_id, term_id) is some(given) and has_the_forms_of(given, decision)
  }

  claim if succeeds { has_valid_forms(decision) }

  // Every ruling has a new number, which is what sends the term's queries back.
  claim if succeeds and (old db).ruling_number(book_id, term_id) is some(number) {
    db.ruling_number(book_id, term_id) is some(next) and next == number + 1
  }

  // New wording is never refused once its forms are valid, and each of their pairs is ticked.
  claim if (old db).terms.row((book_id, term_id)) is some(saved)
      and saved.ruling()?.wording != decision.wording
      and is_in_order(old db, book_id, term_id, decision) {
    succeeds
  }

  // No pair is recorded as allowed a word unless the editor ticked it for that word now, or had
  // allowed it that word already.
  claim every id: Text {
    every word: Text {
      if succeeds and sharing.records_pair(db, book_id, term_id, id, word) {
        sharing.has_tick(old db, book_id, id, word, decision.allowed)
          or sharing.share_by_permission(old db, book_id, term_id, id, word)
      }
    }
  }

  // And no pair that it makes goes unrecorded.
  claim if succeeds { sharing.records_every_pair(db, book_id, term_id) }
  claim if succeeds { sharing.new_rulings_record_their_pairs(old db, db) }

  draft = Ruling {
    wording: decision.wording,
    guidance: decision.guidance,
    shares_with: [],
    editor_id,
    given_at: now,
    extra_forms: checked_extra_forms(decision).map(spelling => Form { spelling, shares_with: [] }),
  }

  put_in_force(edit db, book_id, term_id, draft, decision.allowed)
}

pub spec fn is_ticked(
  db: State,
  book_id: Str,
  term_id: Str,
  given: Ruling,
  allowed: [Tick],
) -> Bool {
  sharing.ticks_every_pair(db, book_id, term_id, given.wording, allowed)
    and every form in given.extra_forms {
      sharing.ticks_every_pair(db, book_id, term_id, form.spelling, allowed)
    }
}

// Adds `draft` to the term's rulings. Its pairs are worked out afresh, whatever it lists.
pub fn put_in_force(edit db: State, book_id: Str, term_id: Str, draft: Ruling, allowed: [Tick]) {
  // The term shares no word unless it's ticked now, or the pair shared it by permission already.
  claim every id: Text {
    every word: Text {
      if succeeds and sharing.records_pair(db, book_id, term_id, id, word) {
        sharing.has_tick(old db, book_id, id, word, allowed)
          or sharing.share_by_permission(old db, book_id, term_id, id, word)
      }
    }
  }

  claim if succeeds { sharing.records_every_pair(db, book_id, term_id) }

  var ruled = db.terms.get((book_id, term_id)) else fail calls.not_found()
  if ruled.has_in_force(draft) {
    fail calls.invalid("That's the ruling already.", field: "wording")
  }

  shares_with = permitted(db, book_id, term_id, draft.wording, allowed, "wording").shares_with
  var extra_forms = List<Form>()
  for done, drafted in draft.extra_forms {
    invariant extra_forms.size == done
    invariant every i, form in extra_forms {
      form.spelling == draft.extra_forms[i].spelling
        and sharing.are_the_rivals(db, book_id, term_id, form.spelling, form.shares_with)
        and has_leave(db, book_id, term_id, form.spelling, form.shares_with, allowed)
    }

    extra_forms.push(permitted(db, book_id, term_id, drafted.spelling, allowed, "extra_forms"))
  }

  if not ruled.has_forms_in_force(draft) { ruled.revision += 1 }
  ruled.rulings.push(Ruling { ..draft, shares_with, extra_forms })
  db.terms.put((book_id, term_id), ruled)
  proof sharing.listing_the_rivals_records_every_pair(old db, db, book_id, term_id)
}

fn checked_extra_forms(decision: Decision) -> List<Wording> {
  claim if succeeds { result == typed_forms.in_lines(decision.extra_forms) }
  claim succeeds == has_valid_forms(decision)

  lines = typed_forms.in_lines(decision.extra_forms)
  if lines.size > max_extra_forms {
    fail calls.invalid(
      "A ruling can have up to {max_extra_forms} extra forms.",
      field: "extra_forms",
    )
  }

  for i, line in lines {
    if line == decision.wording or lines[..i].has(line) {
      fail calls.invalid("The ruling has the same form twice.", field: "extra_forms")
    }
  }

  lines.map(
    line => Wording.of(line) else fail calls.invalid(
      "Enter Arabic wording on each line, of up to 120 characters.",
      field: "extra_forms",
    )
  )
}

spec fn has_leave(
  db: State,
  book_id: Str,
  term_id: Str,
  spelling: Str,
  ids: [Text],
  allowed: [Tick],
) -> Bool {
  opaque

  every id in ids {
    every word: Text {
      if sharing.spells(spelling, word) {
        sharing.has_tick(db, book_id, id, word, allowed)
          or sharing.share_by_permission(db, book_id, term_id, id, word)
      }
    }
  }
}

// Fails at `field` if another term has the word, unless that's ticked now or was allowed already.
fn permitted(
  db: State,
  book_id: Str,
  term_id: Str,
  spelling: Wording,
  allowed: [Tick],
  field: Str,
) -> Form {
  claim if succeeds { result.spelling == spelling }
  claim if succeeds {
    sharing.are_the_rivals(db, book_id, term_id, spelling, result.shares_with)
  }

  claim if succeeds {
    has_leave(db, book_id, term_id, spelling, result.shares_with, allowed)
  }

  claim if sharing.ticks_every_pair(db, book_id, term_id, spelling, allowed) { succeeds }

  word = arabic.bare(spelling)
  shares_with = rivals(db, book_id, term_id, spelling)
  refused = unticked(db, book_id, shares_with, word, allowed)
    .first_where(id => not db.share_by_permission(book_id, term_id, id, word))

  if refused is some(id) { fail clash(db, book_id, id, field) }
  Form { spelling, shares_with }
}

pub fn unticked(
  db: State,
  book_id: Str,
  rival_ids: [Text],
  word: Str,
  allowed: [Tick],
) -> List<Text> {
  claim every id: Text {
    result.has(id) == (rival_ids.has(id) and not sharing.has_tick(db, book_id, id, word, allowed))
  }

  ticked = allowed.filter(it => it.shows(word)).map(it => (it.id, term_names.key(it.name)))
  rival_ids.filter(id => not ticked.has((id, term_names.key(name_of(db, book_id, id)))))
}

fn name_of(db: State, book_id: Str, rival_id: Str) -> Text {
  db.terms.get((book_id, rival_id))?.name else panic("the index has just found it")
}

fn clash(db: State, book_id: Str, rival_id: Str, field: Str) -> calls.CallError {
  calls.invalid(
    "“{name_of(db, book_id, rival_id)}” already has this word. Allow the pair, or choose other wording.",
    field: field,
  )
}

type Queries = store.Table<Key, Query, store.InMemory, QueryIndexes>

// Has the queries that ruling `number` would answer wait for the one after it.
pub fn keep_waiting(edit queries: Queries, term_key: Key, number: Size) {
  claim every key: Key {
    queries.row(key) == put_off(old queries, key, term_key, number)
  }

  keys = queries.all_with_key(it => it.term, term_key).keys()
  for done, key in keys {
    invariant every other: Key {
      queries.row(other)
        == if keys[..done].has(other) {
          put_off(old queries, other, term_key, number)
        } else {
          (old queries).row(other)
        }
    }

    asked = queries.get(key) else panic("the index has just found it")
    if asked.first_ruling == number {
      queries.put(key, Query { ..asked, first_ruling: number + 1, confirmed_ruling: none })
    }
  }
}

spec fn put_off(queries: Queries, key: Key, term_key: Key, number: Size) -> Query? {
  asked = try queries.row(key)
  if (key.0, asked.term_id) != term_key or asked.first_ruling != number { return asked }
  Query { ..asked, first_ruling: number + 1, confirmed_ruling: none }
}
