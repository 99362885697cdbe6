// The people and the book that most scenes begin with.
import calls { Edit, ExportCall, Seen }
import server/scenarios { TestClient }
import ./account { joined, signed_in }
import ./books { Details }
import ./cards { Footing }
import ./decisions { Decision }
import ./desk
import ./glossary
import ./handover
import ./near_pairs { NearPair }
import ./notes
import ./people { id_of, invited }
import ./queries
import ./query { Question, Status }
import ./team
import ./term { Name, NoteText, Remark, Wording }
import ./terms { Dossier, GivenRuling }
import ./ticks { Tick }

// Hala edits the book, and Rami and Nour translate it.
pub data Cast { book: Text, hala: TestClient, rami: TestClient, nour: TestClient }

pub fn Cast.new() -> Cast {
  (hala, _) = invited("hala", :editor)
  (rami, nour) = (joined("rami"), joined("nour"))
  book = hala.send(Server.books.open(Details { title: "The Long Nation", author: "E. M. Hart" }))
  for name in ["rami", "nour"] { hala.send(Server.team.add(book, "{name}@example.com")) }
  Cast { book, hala, rami, nour }
}

pub fn Cast.take_off(self, name: Str) {
  translators = @hala.send(Server.team.list(@book))
  leaver = translators.first_where(it => it.name == name) else panic("not on the team")
  @hala.send(Server.team.remove(@book, leaver.id))
}

// The admin makes someone an editor, and gives them the book.
pub fn Cast.hand_over_to(self, name: Str) {
  admin = signed_in("admin")
  id = id_of(admin, name)
  admin.send(Server.people.set_role(id, :editor))
  assignment = admin.send(Server.handover.list()).first_where(it => it.book_id == @book)
  admin.send(Server.handover.give(Seen.of(assignment else panic("not listed")), id))
}

// Returns the id of the term that the server takes `name` to mean, which it adds if there's none.
pub fn Cast.add_term(self, name: Name) -> Text { @hala.send(Server.glossary.add(@book, name)) }

// The book's terms, oldest first.
pub fn Cast.names(self) -> List<Text> { @hala.send(Server.glossary.list(@book)).map(it => it.name) }

// This and the lookups below add nothing, and take a term's name exactly as it's saved.
pub fn Cast.term_id(self, name: Name) -> Text {
  entry = @hala.send(Server.glossary.list(@book)).first_where(it => it.name == name)
  entry?.id else panic("the book has no term of that name")
}

pub fn Cast.dossier(self, name: Name) -> Dossier {
  @hala.send(Server.terms.one(@book, @term_id(name)))
}

pub fn Cast.term_path(self, name: Name) -> Text { "/books/{@book}/terms/{@term_id(name)}" }

// The number of the ruling in force, its forms and its guidance.
pub fn Cast.in_force(self, name: Name) -> (Int, List<Text>, Text) {
  given = @dossier(name).rulings[0]
  (given.number, spellings_of(given), given.guidance)
}

pub fn spellings_of(given: GivenRuling) -> List<Text> { [given.wording] + given.extra_forms }

// Of the queries about the term, oldest first.
pub fn Cast.statuses(self, name: Name) -> List<Status> {
  @dossier(name).queries.map(it => it.status)
}

// Each term that a proposal would be flagged against, with the forms that it lands on.
pub fn Cast.flags(self, name: Str, proposal: Str) -> List<Text> {
  @rami.send(Server.terms.rivals(@book, name, [proposal])).clashes
    .map(it => "{it.name}: {it.forms.join(" ")}")
}

// Ticks each of the terms for all of these forms. A name that isn't in the glossary is left out.
pub fn Cast.ticks(self, names: [Name], forms: List<Text>) -> List<Tick> {
  if names.is_empty() { return [] }
  entries = @hala.send(Server.glossary.list(@book)).filter(it => names.any(name => name == it.name))
  entries.map(it => Tick { id: it.id, name: it.name, forms })
}

// Adds the term if it's new, and returns the call that would rule on it as it stands now. `allowed`
// has other terms' names.
pub fn Cast.ruling(
  self,
  name: Name,
  wording: Wording,
  allowed: List<Name> = [],
  guidance: Remark = "",
  extra: List<Text> = [],
) -> ExportCall<()> {
  decision = Decision {
    wording,
    extra_forms: extra.join("\n"),
    guidance,
    allowed: @ticks(allowed, [Text(wording)] + extra),
  }

  matter = @hala.send(Server.terms.one(@book, @add_term(name))).matter
  Server.terms.rule(@book, Seen.of(matter), decision)
}

pub fn Cast.rule(
  self,
  name: Name,
  wording: Wording,
  allowed: List<Name> = [],
  guidance: Remark = "",
  extra: List<Text> = [],
) {
  @hala.send(@ruling(name, wording, allowed, guidance, extra))
}

// The call that would respell the term as it stands now.
pub fn Cast.respelling(
  self,
  name: Name,
  new_name: Name,
  allowed: List<Name> = [],
) -> ExportCall<Name> {
  Dossier { matter, stakes, rulings, .. } = @dossier(name)
  Server.glossary.respell(
    @book,
    matter.id,
    Seen.of(stakes),
    Edit.of(name, new_name),
    @ticks(allowed, rulings.first_items(1).flat_map(spellings_of)),
  )
}

pub fn Cast.respell(self, name: Name, new_name: Name, allowed: List<Name> = []) {
  _ = @hala.send(@respelling(name, new_name, allowed))
}

// The call that would restore a ruling of the term as it stands now.
pub fn Cast.restoring(self, name: Name, number: Int, allowed: List<Name> = []) -> ExportCall<()> {
  Dossier { version, rulings, .. } = @dossier(name)
  forms = rulings.filter(it => it.number == number).flat_map(spellings_of)
  Server.terms.restore(@book, Seen.of(version), number, @ticks(allowed, forms))
}

pub fn Cast.restore(self, name: Name, number: Int, allowed: List<Name> = []) {
  @hala.send(@restoring(name, number, allowed))
}

pub fn Cast.asking(self, name: Name, proposal: Wording) -> ExportCall<Text> {
  question = Question { sentence: "The {name} endures.", place: "p. 12", proposal, comment: "" }
  Server.queries.ask(@book, name, question)
}

pub fn Cast.ask(self, translator: TestClient, name: Name, proposal: Wording) {
  _ = translator.send(@asking(name, proposal))
}

// The translator's latest query about the term, as it stands now.
pub fn Cast.seen(self, translator: TestClient, name: Name) -> Seen<Footing> {
  shown = translator.send(Server.terms.one(@book, @term_id(name))).queries
  Seen.of((shown.last_where(it => it.is_own) else panic("they haven't asked")).footing)
}

pub fn Cast.confirming(self, translator: TestClient, name: Name) -> ExportCall<()> {
  Server.queries.confirm(@book, @seen(translator, name))
}

pub fn Cast.confirm(self, translator: TestClient, name: Name) {
  translator.send(@confirming(translator, name))
}

// The call that would uphold the ruling for the translator's latest query about the term.
pub fn Cast.upholding(self, asker: TestClient, name: Name, reply: Remark = "") -> ExportCall<()> {
  Server.queries.uphold(@book, @seen(asker, name), reply)
}

pub fn Cast.uphold(self, asker: TestClient, name: Name, reply: Remark = "") {
  @hala.send(@upholding(asker, name, reply))
}

// The first page of the editor's list.
pub fn Cast.near_pairs(self) -> List<NearPair> {
  @hala.send(Server.desk.open(@book, :near_pairs, 1)).pairs
}

// The call that would accept the first pair on the list, as it stands now.
pub fn Cast.accepting(self) -> ExportCall<()> {
  Server.near_pairs.accept(@book, Seen.of(@near_pairs()[0].pairing))
}

// The call that would take back the term's first acceptance.
pub fn Cast.taking_back(self, name: Name) -> ExportCall<()> {
  Server.near_pairs.take_back(@book, Seen.of(@dossier(name).accepted[0].pairing))
}

// Adds the term if it's new, and returns the call that would write a first note on it.
pub fn Cast.noting(self, name: Name, text: NoteText) -> ExportCall<NoteText> {
  Server.notes.save(@book, @add_term(name), Edit.of("", text))
}
