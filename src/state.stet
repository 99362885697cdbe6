// What the server saves, and the rules that it follows. Rows are held in memory, and each change is
// synced to a log on disk before the reply is sent.
import server/members
import server/private_rows { Private }
import server/saved_state { Tx }
import server/store
import ../share/term_names
import ./book { Book, Seat }
import ./near_rule
import ./query { Query }
import ./roles { Role }
import ./rules
import ./sharing
import ./term { Acceptance, Note, Term }

// A form shows the message that follows each `where`.
pub type UserName = Text
  where not it.is_blank() and it.char_count() <= 100, "Enter a name of up to 100 characters."

// A book's id, and then the id of something in that book.
pub type Key = (Text, Text)

pub data BookIndexes { editor: store.Index<Text> }

pub BookIndexes is store.Indexes<Text, Book> {
  fn add_keys(edit self, _id: Text, row: Book) { @editor.add(row.editor_id) }
}

pub data SeatIndexes { translator: store.Index<Text> }

pub SeatIndexes is store.Indexes<Key, Seat> {
  fn add_keys(edit self, key: Key, _row: Seat) { @translator.add(key.1) }
}

// Each key is a book's id, and then the term's name, one of its words or such a word's outline, as
// it's compared. Terms that an earlier release saved may share a `name`, but never a `strict_name`.
pub data TermIndexes {
  name: store.Index<(Text, Text)>,
  strict_name: store.Index<(Text, Text)>,
  word: store.Index<(Text, Text)>,
  outline: store.Index<(Text, Text)>,
}

pub TermIndexes is store.Indexes<Key, Term> {
  fn add_keys(edit self, key: Key, row: Term) {
    claim every it: Key {
      @name.has(it) == ((old @name).has(it) or it == (key.0, term_names.key(row.name)))
    }

    claim every it: Key {
      @word.has(it) == ((old @word).has(it) or (it.0 == key.0 and sharing.is_on(row, it.1)))
    }

    claim every it: Key {
      @outline.has(it)
        == ((old @outline).has(it) or (it.0 == key.0 and near_rule.has_outline(row, it.1)))
    }

    @name.add((key.0, term_names.key(row.name)))
    @strict_name.add_unique((key.0, term_names.strict_key(row.name)))
    words = row.words()
    for done, word in words {
      invariant every it: Key {
        @word.has(it) == ((old @word).has(it) or (it.0 == key.0 and words[..done].has(it.1)))
      }

      @word.add((key.0, word))
    }

    outlines = row.outlines()
    for done, outline in outlines {
      invariant every it: Key {
        @outline.has(it)
          == ((old @outline).has(it) or (it.0 == key.0 and outlines[..done].has(it.1)))
      }

      @outline.add((key.0, outline))
    }
  }
}

pub data QueryIndexes { term: store.Index<Key>, asker: store.Index<Key> }

pub QueryIndexes is store.Indexes<Key, Query> {
  fn add_keys(edit self, key: Key, row: Query) {
    @term.add((key.0, row.term_id))
    @asker.add((key.0, row.asker_id))
  }
}

pub type State {
  // By user id. Show these to others, and not email addresses.
  pub names: store.Table<Text, UserName> = store.Table(),
  pub books: store.Table<Text, Book, store.InMemory, BookIndexes> = store.Table(),  // by id
  pub seats: store.Table<Key, Seat, store.InMemory, SeatIndexes> = store.Table(),
  pub terms: store.Table<Key, Term, store.InMemory, TermIndexes> = store.Table(),
  pub queries: store.Table<Key, Query, store.InMemory, QueryIndexes> = store.Table(),
  // By book, and then the near pair's two terms, of which the older is first.
  pub acceptances: store.Table<(Text, Text, Text), Acceptance> = store.Table(),
  // By writer, book and term.
  pub notes: store.Table<(Text, Text, Text), Private<Note>> = store.Table(),
}

pub State is store.Tables

// Returns none if there's no such term.
pub fn State.ruling_number(self, book_id: Str, term_id: Str) -> Size? {
  @terms.get((book_id, term_id))?.ruling_number()
}

// The ids of the book's terms that land on `word`.
pub fn State.terms_on(self, book_id: Str, word: Str) -> List<Text> {
  claim every id: Text { result.has(id) == sharing.has_word(self, book_id, id, word) }

  keys = @terms.all_with_key(it => it.word, (book_id, word)).keys()
  prove every key in keys {
    key.0 == book_id and sharing.has_word(self, book_id, key.1, word)
  }

  keys.map(key => key.1)
}

// The ids of the book's terms that have a word with this outline.
fn State.terms_with_outline(self, book_id: Str, outline: Str) -> List<Text> {
  claim every id: Text {
    result.has(id)
      == (@terms.row((book_id, id)) is some(saved) and near_rule.has_outline(saved, outline))
  }

  keys = @terms.all_with_key(it => it.outline, (book_id, outline)).keys()
  prove every key in keys {
    key.0 == book_id and @terms.row(key) is some(saved) and near_rule.has_outline(saved, outline)
  }

  keys.map(key => key.1)
}

pub fn State.terms_on_any(self, book_id: Str, words: [Text]) -> List<Text> {
  claim every id: Text {
    result.has(id) == any word in words { sharing.has_word(self, book_id, id, word) }
  }

  oldest_first(words.flat_map(word => @terms_on(book_id, word)))
}

pub fn State.terms_with_any_outline(self, book_id: Str, outlines: [Text]) -> List<Text> {
  claim every id: Text {
    result.has(id)
      == (@terms.row((book_id, id)) is some(saved)
        and any outline in outlines { near_rule.has_outline(saved, outline) })
  }

  oldest_first(outlines.flat_map(outline => @terms_with_outline(book_id, outline)))
}

// Returns each id once. Ids sort by age.
pub fn oldest_first(ids: [Text]) -> List<Text> {
  claim every id: Text { result.has(id) == ids.has(id) }

  var sorted = ids.sorted()
  sorted.dedup()
  sorted
}

// Whether two terms are both on `word`, and the editor has allowed that. The later ruling says so.
pub fn State.share_by_permission(
  self,
  book_id: Str,
  first_id: Str,
  second_id: Str,
  word: Str,
) -> Bool {
  claim if first_id != second_id {
    result == sharing.share_by_permission(self, book_id, first_id, second_id, word)
  }

  first = @terms.get((book_id, first_id))?.forms_on(word) else return false
  second = @terms.get((book_id, second_id))?.forms_on(word) else return false
  if first.is_empty() or second.is_empty() { return false }
  first.any(it => it.shares_with.has(second_id)) or second.any(it => it.shares_with.has(first_id))
}

pub const database = saved_state.Database<State>.new()

// Users sign in with an email address that they've shown is theirs. Their session is in a cookie.
pub const store_options: saved_state.Options = saved_state.Options {
  members: members.Options {
    token_transport: :cookie,
    names: :confirmed_emails,
    // So that an admin who leaves can be removed by another. Any admin can then demote or disable
    // the rest.
    top_role: Role.admin.rank(),
  },
}

pub State is saved_state.Stored {
  keeps_members = true
  keeps_jobs = true
  staff_role = Role.editor.rank()  // The lowest rank for an export that takes `Staff`.

  // This runs after every change, and if a rule is broken, nothing is saved. Each `proved require`
  // also has `stet prove` show that no mutation can break that rule.
  fn rules(before: State, after: State, edit tx: Tx) {
    // A new table won't compile until it's listed here. Give it a rule too.
    State { names: _, books: _, seats: _, terms: _, queries: _, acceptances: _, notes: _ } = after

    tx.guard_rule(
      "only staff can set someone else's name",
      rules.names_are_set_by_owner_or_staff(before, after, tx),
    )

    kept_visible = tx.keeps_rule(
      "no new name, title or quoted sentence looks blank",
      rules.new_text_shows(before, after),
    )
    proved require kept_visible

    kept_books = tx.keeps_rule(
      "only its editor opens or retitles a book, and only an admin hands it over",
      rules.books_are_kept_by_their_editors(before, after, tx),
    )
    proved require kept_books

    kept_teams = tx.keeps_rule(
      "only a book's editor chooses its translators",
      rules.teams_are_chosen_by_editors(before, after, tx),
    )
    proved require kept_teams

    kept_people = tx.keeps_rule(
      "nobody is deleted while they're on a book",
      rules.people_on_books_stay(before, after),
    )
    proved require kept_people

    kept_rulings = tx.keeps_rule(
      "only a book's editor rules on its terms",
      rules.terms_are_kept_by_editors(before, after, tx),
    )
    proved require kept_rulings

    kept_history = tx.keeps_rule(
      "a ruling is never edited or erased",
      rules.rulings_are_only_added(before, after),
    )
    proved require kept_history

    kept_names = tx.keeps_rule(
      "a term that has a ruling only takes another name with a new one",
      rules.new_names_are_new_rulings(before, after),
    )
    proved require kept_names

    kept_apart = tx.keeps_rule(
      "no term takes a name that another of the book's has",
      rules.new_names_are_free(before, after),
    )
    proved require kept_apart

    kept_revisions = tx.keeps_rule(
      "a ruled term's revision goes up just when its name or its forms change",
      rules.revisions_follow_names_and_forms(before, after),
    )
    proved require kept_revisions

    kept_acceptances = tx.keeps_rule(
      "only a book's editor accepts a near pair, as its terms stand, or takes that back",
      rules.acceptances_are_current(before, after, tx),
    )
    proved require kept_acceptances

    kept_askers = tx.keeps_rule(
      "only a book's translator asks, and what they asked is never rewritten",
      rules.questions_are_their_askers(before, after, tx),
    )
    proved require kept_askers

    kept_queries = tx.keeps_rule(
      "only its asker withdraws a query, and only until it's answered",
      rules.answered_queries_stay(before, after, tx),
    )
    proved require kept_queries

    kept_answers = tx.keeps_rule(
      "only the editor answers or refiles a query, and only while it waits",
      rules.answers_are_the_editors(before, after, tx),
    )
    proved require kept_answers

    kept_confirmations = tx.keeps_rule(
      "only its asker confirms a query, and only the ruling in force",
      rules.confirmations_are_current(before, after, tx),
    )
    proved require kept_confirmations

    kept_notes = tx.keeps_rule(
      "only its writer changes a note",
      rules.notes_are_their_writers(before, after, tx),
    )
    proved require kept_notes

    // By `sharing.only_a_new_ruling_can_clash`, a server with no clash then never comes to have
    // one. `invariants` checks for clashes as it runs, but with the code's own helpers.
    if not tx.skips_proof {
      proved require sharing.new_rulings_record_their_pairs(before, after)
    }
  }

  // These run after every change too, and a new release tests them on the rows that it starts with.
  fn invariants(before: State, after: State, edit checks: saved_state.Checks) {
    kept_words = checks.keeps_rule(
      "two terms share a word only if the editor has allowed that pair that word",
      rules.shared_words_are_allowed(before, after),
    )
    proved require kept_words

    kept_numbers = checks.keeps_rule(
      "a query's term exists, and its next ruling will reach the query",
      rules.queries_follow_their_terms(before, after),
    )
    proved require kept_numbers
  }
}
