// A book's list of terms.
import calls { Edit, Seen }
import fields
import server/backend { Tx, User }
import ../share/form_search { Searchable }
import ../share/term_names
import ./access { Member }
import ./blank_text
import ./desk
import ./respelling { Stakes }
import ./rival
import ./ruling
import ./sharing
import ./state { Key, State }
import ./term { Name, NewName, Term }
import ./ticks { Tick }

pub type Standing = queried | to_confirm | settled | no_ruling

// `wording` is empty until there's a ruling. `words` and `outlines` are a Searchable's.
pub data Entry {
  key id: Text,
  name: Text,
  wording: Text,
  extra_forms: List<Text>,
  words: Text,
  outlines: List<Text>,
  guidance: Text,
  shares_with: Text,
  standing: Standing,
}

pub Entry is fields.Fields

export query list(user: User, db: State, book_id: Text) -> List<Entry> {
  member = access.member(db, user, book_id)
  member.terms(db).map(((id, saved)) => entry(db, member, id, saved))
}

fn entry(db: State, member: Member, id: Str, saved: Term) -> Entry {
  words = saved.words()
  searchable = Searchable(words)
  Entry {
    id,
    name: saved.name,
    wording: saved.ruling()?.wording else "",
    extra_forms: saved.ruling()?.extra_spellings() else [],
    words: searchable.words,
    outlines: searchable.outlines,
    guidance: saved.ruling()?.guidance else "",
    shares_with: rival.on_words(db, member, id, words).map(it => it.name).join(", "),
    standing: standing_of(db, member, id, saved),
  }
}

fn standing_of(db: State, member: Member, id: Str, saved: Term) -> Standing {
  trays = member.queries_about(db, id).filter_map(it => desk.tray_of(db, member, it.1))
  if trays.has(:waiting) { return :queried }
  if trays.has(:to_confirm) or trays.has(:with_translators) { return :to_confirm }
  if saved.ruling_number() > 0 { :settled } else { :no_ruling }
}

// For a term that the editor wants to settle before anyone asks.
export mutation add(user: User, edit db: State, edit tx: Tx, book_id: Text, name: NewName) -> Text {
  editor = access.editor(db, user, book_id)
  find_or_add(edit db, edit tx, editor, name)
}

// Returns the term's id.
pub fn find_or_add(edit db: State, edit tx: Tx, member: Member, name: NewName) -> Text {
  if member.id_of_term(db, name) is some(known_id) { return known_id }
  id = tx.new_id()
  db.terms.insert(member.key(id), Term { name })
  id
}

spec fn needs_new_ruling(db: State, key: Key, name: Str) -> Bool {
  db.terms.row(key) is some(was)
    and was.rulings.size > 0
    and term_names.key(name) != term_names.key(was.name)
}

// `seen` and the ticks in `allowed` only matter if this makes a new ruling.
export mutation respell(
  user: User,
  edit db: State,
  edit tx: Tx,
  book_id: Text,
  term_id: Text,
  seen: Seen<Stakes>,
  change: Edit<Name>,
  allowed: List<Tick>,
) -> Name {
  spec key = (book_id, term_id)

  // Another name adds one ruling, which has the same forms and guidance, and the earlier name.
  claim if succeeds and needs_new_ruling(old db, key, result) {
    (old db).terms.row(key) is some(was)
      and db.terms.row(key) is some(now)
      and now.rulings.size == was.rulings.size + 1
      and was.rulings.last() is some(previous)
      and now.rulings.last() is some(given)
      and given.wording == previous.wording
      and given.extra_forms.map(it => it.spelling) == previous.extra_forms.map(it => it.spelling)
      and given.guidance == previous.guidance
      and given.respelled_from == was.name
      and given.restored_from is none
  }

  // Each term that shares a word was ticked for it in this call, whatever had been allowed before.
  claim every other_id: Text {
    every word: Text {
      if succeeds
          and needs_new_ruling(old db, key, result)
          and sharing.share(old db, book_id, term_id, other_id, word) {
        sharing.has_tick(old db, book_id, other_id, word, allowed)
      }
    }
  }

  // The new ruling doesn't answer a query that was waiting, and no other query is touched.
  claim every query_key, asked in (old db).queries.contents() {
    if succeeds
        and needs_new_ruling(old db, key, result)
        and (old db).terms.row(key) is some(was)
        and (query_key.0, asked.term_id) == key
        and asked.first_ruling > was.rulings.size {
      db.queries.row(query_key) is some(kept)
        and kept.term_id == term_id
        and kept.first_ruling > was.rulings.size + 1
    } else if succeeds {
      db.queries.row(query_key) == asked
    }
  }

  claim if succeeds and not needs_new_ruling(old db, key, result) {
    db.terms.row(key)?.rulings == (old db).terms.row(key)?.rulings
  }

  claim if succeeds {
    db.terms.row(key)?.name == result and db.terms.differs_only_at((old db).terms, key)
  }

  editor = access.editor(db, user, book_id)
  saved = editor.term(db, term_id)

  // `change` can't hold NewNames, since the name that's being replaced may look blank.
  typed = change.over(saved.name)
  blank_text.check_shows(:term_name, typed)
  name: NewName = typed
  if editor.id_of_term(db, name) is some(holder) and holder != term_id {
    fail calls.invalid("The glossary already has that term.")
  }

  if saved.rulings.is_empty() or term_names.is_same_term(name, saved.name) {
    db.terms.put(editor.key(term_id), Term { ..saved, name })
  } else {
    seen.check_unchanged(respelling.stakes(db, editor, term_id))
    ruling.give_again(edit db, editor, term_id, :respelling(name), allowed, tx.now)
  }

  name
}

export mutation remove(user: User, edit db: State, book_id: Text, term_id: Text, name: Seen<Text>) {
  editor = access.editor(db, user, book_id)
  saved = editor.term(db, term_id)
  name.check_unchanged(saved.name)
  if saved.ruling_number() > 0 {
    fail calls.invalid("A term that has a ruling can't be removed.")
  }

  if db.queries.count_by(it => it.term, editor.key(term_id)) > 0 {
    fail calls.invalid("Someone has asked about this term, so it can't be removed.")
  }

  db.terms.remove(editor.key(term_id))
  db.notes.remove(editor.note_key(term_id))
}
