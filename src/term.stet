// A term of a book, and the rulings that its editor has given on it.
import ../share/arabic
import ../share/blanks { looks_blank }

// A name as it's saved. One from an earlier release may have nothing but invisible marks.
pub type Name = Text
  where not it.is_blank() and it.char_count() <= 80, "Enter a term of up to 80 characters."

// A name that someone enters.
pub type NewName = Name where not looks_blank(it), "Enter a term of up to 80 characters."

// It's kept just as it was typed, with its vowel marks and stretching.
pub type Wording = Text
  where arabic.has_letter(it) and it.char_count() <= 120,
    "Enter Arabic wording, of up to 120 characters."

pub type Remark = Text where it.char_count() <= 1_000, "Keep this to 1,000 characters."

pub data Ruling {
  wording: Wording,
  guidance: Remark,
  // The ids of the terms that already had this word, each of which the editor allowed to share it.
  shares_with: List<Text>,
  editor_id: Text,
  given_at: Moment,
  // The term's name until then, if this ruling was given by respelling it.
  respelled_from: Name? = none,
}

// The rulings are numbered from 1, oldest first, and the last one is in force.
pub data Term { name: Name, rulings: List<Ruling> = [] }

pub fn Term.ruling(self) -> Ruling? { @rulings.last() }

// This is 0 until the first ruling.
pub fn Term.ruling_number(self) -> Size { @rulings.size }

// The word that the term lands on, as it's compared.
pub fn Term.word(self) -> Text? { arabic.bare((try @rulings.last()).wording) }

pub fn Term.may_share_with(self, other_id: Str) -> Bool {
  @rulings.last() is some(current) and current.shares_with.has(other_id)
}

// What the term was called under the ruling that has this number.
pub fn Term.name_under(self, number: Size) -> Name {
  @rulings[number..].first_where(it => it.respelled_from is not none)?.respelled_from else @name
}

pub fn Term.name_at(self, moment: Moment) -> Name {
  @name_under(@rulings.count(it => it.given_at <= moment))
}

pub type NoteText = Text where it.char_count() <= 5_000, "Keep the note to 5,000 characters."

// What an editor has written about a term, for their own eyes.
pub data Note { text: NoteText, saved_at: Moment }
