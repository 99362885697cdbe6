// Giving a ruling, which is the only way that a term comes to have a word.
import calls
import ../share/arabic
import ../share/term_names
import ./sharing
import ./state { State }
import ./term { Remark, Ruling, Term, Wording }

// The editor's leave to share words with another term. It has that term as the warning showed it,
// so it doesn't count for a name or a word that the term has taken since.
pub data Tick { name: Text, forms: List<Text> }

pub data Decision { wording: Wording, guidance: Remark, allowed: List<Tick> }

// The ids of the book's other terms that are ruled to have the same word as `wording`.
pub fn rivals(db: State, book_id: Str, term_id: Str, wording: Str) -> List<Text> {
  claim every id: Text {
    result.has(id) == (id != term_id and sharing.is_on_word_of(db, book_id, id, wording))
  }

  db.terms_on(book_id, arabic.bare(wording)).filter(id => id != term_id)
}

pub fn give(
  edit db: State,
  book_id: Str,
  term_id: Str,
  decision: Decision,
  editor_id: Str,
  now: Moment,
) {
  // The spelling is saved as it was given.
  claim if succeeds {
    db.terms.row((book_id, term_id))?.ruling()?.wording == decision.wording
  }

  // Every ruling has a new number, which is what sends the term's queries back.
  claim if succeeds and (old db).ruling_number(book_id, term_id) is some(number) {
    db.ruling_number(book_id, term_id) is some(next) and next == number + 1
  }

  // New wording is never refused once each of its pairs is ticked.
  claim if (old db).terms.row((book_id, term_id)) is some(saved)
      and saved.ruling()?.wording != decision.wording
      and sharing.ticks_every_pair(old db, book_id, term_id, decision) {
    succeeds
  }

  // No pair is recorded as allowed unless the editor ticked it now, or had allowed it already.
  claim every id: Text {
    if succeeds and sharing.records_pair(db, book_id, term_id, id) {
      sharing.has_tick(old db, book_id, id, arabic.bare(decision.wording), decision.allowed)
        or sharing.share_by_permission(old db, book_id, term_id, id)
    }
  }

  // And no pair that it makes goes unrecorded.
  claim if succeeds { sharing.records_every_pair(db, book_id, term_id) }
  claim if succeeds { sharing.new_rulings_record_their_pairs(old db, db) }

  var ruled = db.terms.get((book_id, term_id)) else fail calls.not_found()
  if ruled.ruling() is some(current)
      and current.wording == decision.wording
      and current.guidance == decision.guidance {
    fail calls.invalid("That's the ruling already.", field: "wording")
  }

  shares_with = rivals(db, book_id, term_id, decision.wording)
  refused = unticked(db, book_id, shares_with, arabic.bare(decision.wording), decision.allowed)
    .first_where(id => not db.share_by_permission(book_id, term_id, id))

  if refused is some(id) { fail clash(db, book_id, id) }

  Decision { wording, guidance, .. } = decision
  ruled.rulings.push(Ruling { wording, guidance, shares_with, editor_id, given_at: now })
  db.terms.put((book_id, term_id), ruled)
}

pub fn unticked(
  db: State,
  book_id: Str,
  rival_ids: [Text],
  word: Str,
  allowed: [Tick],
) -> List<Text> {
  claim every id: Text {
    result.has(id) == (rival_ids.has(id) and not sharing.has_tick(db, book_id, id, word, allowed))
  }

  ticked = allowed
    .filter(it => it.forms.any(form => arabic.bare(form) == word))
    .map(it => term_names.key(it.name))
  rival_ids.filter(id => not ticked.has(term_names.key(name_of(db, book_id, id))))
}

fn name_of(db: State, book_id: Str, rival_id: Str) -> Text {
  db.terms.get((book_id, rival_id))?.name else panic("the index has just found it")
}

fn clash(db: State, book_id: Str, rival_id: Str) -> calls.CallError {
  calls.invalid(
    "“{name_of(db, book_id, rival_id)}” already has this word. Allow the pair, or choose other wording.",
    field: "wording",
  )
}
