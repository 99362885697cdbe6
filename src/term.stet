// A term of a book, and the rulings that its editor has given on it.
import ../share/arabic
import ../share/blanks { looks_blank }
import ../share/nearness
import ./near_rule
import ./sharing

// A name as it's saved. One from an earlier release may have nothing but invisible marks.
pub type Name = Text
  where not it.is_blank() and it.char_count() <= 80, "Enter a term of up to 80 characters."

// A name that someone enters.
pub type NewName = Name where not looks_blank(it), "Enter a term of up to 80 characters."

// It's kept just as it was typed, with its vowel marks and stretching.
pub type Wording = Text
  where arabic.has_letter(it) and it.char_count() <= 120,
    "Enter Arabic wording, of up to 120 characters."

pub type Remark = Text where it.char_count() <= 1_000, "Keep this to 1,000 characters."

// One of a ruling's spellings. `shares_with` has the ids of the terms that already had its word,
// each of which the editor allowed to share it.
pub data Form { spelling: Wording, shares_with: List<Text> }

pub const max_extra_forms = 5

pub data Ruling {
  wording: Wording,
  guidance: Remark,
  shares_with: List<Text>,  // for the wording, as a Form has it
  editor_id: Text,
  given_at: Moment,
  // The term's name until then, if this ruling was given by respelling it.
  respelled_from: Name? = none,
  extra_forms: List<Form> = [],
  // The number of the earlier ruling, if this one was given by restoring it.
  restored_from: Int? = none,
}

// The wording is the first form.
pub fn Ruling.forms(self) -> List<Form> {
  [Form { spelling: @wording, shares_with: @shares_with }] + @extra_forms
}

pub fn Ruling.extra_spellings(self) -> List<Text> { @extra_forms.map(it => Text(it.spelling)) }

// The rulings are numbered from 1, oldest first, and the last one is in force. `revision` goes up
// with each ruling that changes the term's name or forms, and so tells if they changed and came
// back.
pub data Term { name: Name, rulings: List<Ruling> = [], revision: Int = 0 }

pub fn Term.ruling(self) -> Ruling? { @rulings.last() }

// This is 0 until the first ruling.
pub fn Term.ruling_number(self) -> Size { @rulings.size }

// The forms in force, of which there are none until the first ruling.
pub fn Term.forms(self) -> List<Form> { @rulings.last()?.forms() else [] }

pub fn Term.spellings(self) -> List<Text> { @forms().map(it => Text(it.spelling)) }

// Whether the forms in force are those of `given`, mark for mark and in the same order.
pub fn Term.has_forms_in_force(self, given: Ruling) -> Bool {
  @rulings.last() is some(current)
    and current.wording == given.wording
    and current.extra_forms.map(it => it.spelling) == given.extra_forms.map(it => it.spelling)
}

// Whether its guidance is too, so that giving it would change nothing.
pub fn Term.has_in_force(self, given: Ruling) -> Bool {
  @has_forms_in_force(given) and @rulings.last()?.guidance == given.guidance
}

// The words that the term lands on, as they're compared.
pub fn Term.words(self) -> List<Text> {
  claim every word: Text { result.has(word) == sharing.is_on(self, word) }

  @forms().map(it => arabic.bare(it.spelling))
}

pub fn Term.outlines(self) -> List<Text> {
  claim every outline: Text { result.has(outline) == near_rule.has_outline(self, outline) }

  @words().map(it => nearness.outline(it))
}

pub fn Term.forms_on(self, word: Str) -> List<Form> {
  claim (result.size > 0) == sharing.is_on(self, word)
  claim every id: Text {
    sharing.records(self, id, word) == any form in result { form.shares_with.has(id) }
  }

  @forms().filter(it => arabic.bare(it.spelling) == word)
}

// What the term was called under the ruling that has this number.
pub fn Term.name_under(self, number: Size) -> Name {
  @rulings[number..].first_where(it => it.respelled_from is not none)?.respelled_from else @name
}

pub fn Term.name_at(self, moment: Moment) -> Name {
  @name_under(@rulings.count(it => it.given_at <= moment))
}

// The editor's word that two terms may be near. It counts while they're at these revisions, so a
// change to either ends it without touching it, and can't miss it.
pub data Acceptance { first_revision: Int, second_revision: Int }

pub type NoteText = Text where it.char_count() <= 5_000, "Keep the note to 5,000 characters."

// What an editor has written about a term, for their own eyes.
pub data Note { text: NoteText, saved_at: Moment }
