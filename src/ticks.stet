// The editor's leave for two terms to share a word.
import ../share/arabic
import ../share/term_names
import ./sharing
import ./state { State }

// A tick has the other term as the warning showed it, so it doesn't count for another term, or for
// a name or a word that the term has taken since.
pub data Tick { id: Text, name: Text, forms: List<Text> }

fn Tick.shows(self, word: Str) -> Bool {
  claim result == sharing.shows(self, word)

  @forms.any(form => arabic.bare(form) == word)
}

// Those of the terms that aren't ticked for `word`.
pub fn unticked(
  db: State,
  book_id: Str,
  term_ids: [Text],
  word: Str,
  allowed: [Tick],
) -> List<Text> {
  claim every id: Text {
    result.has(id) == (term_ids.has(id) and not sharing.has_tick(db, book_id, id, word, allowed))
  }

  term_ids.filter(id => not is_ticked(db, book_id, id, word, allowed))
}

fn is_ticked(db: State, book_id: Str, term_id: Str, word: Str, allowed: [Tick]) -> Bool {
  claim result == sharing.has_tick(db, book_id, term_id, word, allowed)

  name = term_names.key(name_of(db, book_id, term_id))
  allowed.any(it => it.id == term_id and term_names.key(it.name) == name and it.shows(word))
}

pub fn name_of(db: State, book_id: Str, term_id: Str) -> Text {
  db.terms.get((book_id, term_id))?.name else panic("the index has just found it")
}
