// Refusing text that looks blank. The saved types can't do that, since an earlier release may have
// saved some.
import calls
import json { Json }
import ../share/blanks { looks_blank }
import ./book { Title }
import ./query { Sentence }
import ./term { Name }

// Each is refused at its form's field, in the words that its saved type has for an empty one.
pub table Required | field: Str | refusal: Text {
  term_name        | "name"     | refusal_of_empty<Name>()
  title            | "title"    | refusal_of_empty<Title>()
  sentence         | "sentence" | refusal_of_empty<Sentence>()
}

pub fn check_shows(required: Required, text: Str) {
  if looks_blank(text) { fail calls.invalid(required.refusal, field: required.field) }
}

// Reading a value is the only way to get at the message that follows its type's `where`.
fn refusal_of_empty<T: Json + Owned>() -> Text {
  _ = json.decode<T>(`""`) catch e { return Text(e.reason) }
  panic("the type takes an empty text")
}
