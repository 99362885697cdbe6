// A book that's being translated, as it's saved.

// A form shows the message that follows each `where`.
pub type Title = Text
  where not it.is_blank() and it.char_count() <= 160, "Enter a title of up to 160 characters."

pub type Author = Text where it.char_count() <= 120, "Keep the author's name to 120 characters."

pub data Book { title: Title, author: Author, editor_id: Text }

// A translator's place on a book's team.
pub data Seat { since: Moment }
