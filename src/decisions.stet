// A ruling as the editor typed it, and the checks on its forms.
import calls
import ../share/form_lists
import ./term { Remark, Ruling, Wording, max_extra_forms }
import ./ticks { Tick }

// `extra_forms` has one to a line. It has no default, so that a page that doesn't know of it can't
// drop them.
pub data Decision { wording: Wording, extra_forms: Text, guidance: Remark, allowed: List<Tick> }

pub spec fn has_the_forms_of(given: Ruling, decision: Decision) -> Bool {
  lines = form_lists.in_lines(decision.extra_forms)
  given.wording == decision.wording
    and given.extra_forms.size == lines.size
    and every i, form in given.extra_forms { form.spelling == lines[i] }
}

// There are at most five extra forms, each is a wording, and no form is repeated.
pub spec fn has_valid_forms(decision: Decision) -> Bool {
  lines = form_lists.in_lines(decision.extra_forms)
  lines.size <= 5 and every i, line in lines {
    Wording.of(line) is not none and line != decision.wording and not lines[..i].has(line)
  }
}

pub fn checked_extra_forms(decision: Decision) -> List<Wording> {
  claim if succeeds { result == form_lists.in_lines(decision.extra_forms) }
  claim succeeds == has_valid_forms(decision)

  lines = form_lists.in_lines(decision.extra_forms)
  if lines.size > max_extra_forms {
    fail calls.invalid(
      "A ruling can have up to {max_extra_forms} extra forms.",
      field: "extra_forms",
    )
  }

  for i, line in lines {
    if line == decision.wording or lines[..i].has(line) {
      fail calls.invalid("The ruling has the same form twice.", field: "extra_forms")
    }
  }

  lines.map(
    line => Wording.of(line) else fail calls.invalid(
      "Enter Arabic wording on each line, of up to 120 characters.",
      field: "extra_forms",
    )
  )
}
